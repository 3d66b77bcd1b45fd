// A browser that's killed loses its latest texts, and keeps its files. test/crash.mjs kills a real
// one.
import test_tabs { BrowserTab, css, open_blank_tab, open_tab, wait }
import ./playing { go_to_roll, inked, my_games, play_moves, play_seed, remove_seed }
import ./samples { game_a }

with test_tabs

type Texts = Map<Text, Text?>

fn texts_of(tab: BrowserTab) -> Texts {
  Map.of(tab.stored_keys(:local), key => (key, tab.stored(:local, key)))
}

// Gives a blank tab, in a browser that was killed when it had only these texts on its disk.
fn crash(tab: BrowserTab, on_disk: Texts) -> BrowserTab {
  wait(5s)
  tab.close()
  next = open_blank_tab()
  for key in next.stored_keys(:local) { next.store(:local, key, none) }

  for key, text in on_disk { next.store(:local, key, text) }

  next
}

// Every way to change what's saved, in an order in which they can be done.
type Deed = write | finish | play_on | finish_again | restart | write_elsewhere | remove

fn Deed.carry_out(self, tab: BrowserTab) {
  match self {
    :write => play_moves(tab, game_a[..1])
    :finish | :finish_again => play_moves(tab, game_a[1..])
    :play_on => {
      tab.click("Go over it")
      go_to_roll(tab, 2)
      tab.click("Play on from here")
    }
    :restart => tab.click("Same dice again")
    :write_elsewhere => {
      play_seed(tab, "owner")
      play_moves(tab, [:write(13, 1)])
      play_seed(tab, "fern")
    }
    :remove => remove_seed(tab, "fern")
  }
}

fn games_in(tab: BrowserTab) -> (Text, List<Text>, Text?) {
  (inked(tab), my_games(tab), tab.stored(:local, "wriggle-journal"))
}

test "whatever was last done, and however much a crash takes, the games come back as they were" {
  set_time_limit(120s)
  done = each(1..=Deed.all.size)
  kept = each(0..=done)
  var tab = open_tab("/?seed=fern")
  for deed in Deed.all[..kept] { deed.carry_out(tab) }

  on_disk = texts_of(tab)
  for deed in Deed.all[kept..done] { deed.carry_out(tab) }

  games = games_in(tab)

  // The second crash takes what was put back after the first.
  for _ in 0..2 {
    tab = crash(tab, on_disk)
    tab.visit("/?seed=fern")
    expect games_in(tab) == games and tab.count(css(".alert")) == 0
  }
}
