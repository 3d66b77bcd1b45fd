// A browser that's killed loses its latest texts, and keeps its files. test/crash.mjs kills a real
// one.
import test_tabs { BrowserTab, css, open_blank_tab, open_tab, wait }
import ./page_steps {
  best_shown, inked, my_games, play_moves, play_on_from, play_seed, remove_seed, save_of,
  saved_text, set_saved_text, view_best,
}
import ./samples { game_a, game_b }

with test_tabs

type Texts = Map<Text, Text?>

fn texts_of(tab: BrowserTab) -> Texts {
  Map.of(tab.stored_keys(:local), key => (key, tab.stored(:local, key)))
}

// Gives a blank tab, in a browser that was killed when it had only these texts on its disk.
fn crash(tab: BrowserTab, on_disk: Texts) -> BrowserTab {
  wait(5s)
  tab.close()
  next = open_blank_tab()
  for key in next.stored_keys(:local) { next.store(:local, key, none) }

  for key, text in on_disk { next.store(:local, key, text) }

  next
}

// Every way to change what's saved, in an order in which they can be done.
type Deed = write | finish | play_on | finish_again | restart | write_elsewhere | remove

fn Deed.carry_out(self, tab: BrowserTab) {
  match self {
    :write => play_moves(tab, game_a[..1])
    :finish | :finish_again => play_moves(tab, game_a[1..])
    :play_on => {
      tab.click("Go over it")
      play_on_from(tab, 2)
    }
    :restart => tab.click("Same dice again")
    :write_elsewhere => {
      play_seed(tab, "owner")
      play_moves(tab, [:write(13, 1)])
      play_seed(tab, "fern")
    }
    :remove => remove_seed(tab, "fern")
  }
}

fn games_in(tab: BrowserTab) -> (Text, List<Text>, Text?) {
  (inked(tab), my_games(tab), saved_text(tab))
}

test "whatever was last done, and however much a crash takes, the games come back as they were" {
  set_time_limit(120s)
  done = each(1..=Deed.all.size)
  kept = each(0..=done)
  var tab = open_tab("/?seed=fern")
  for deed in Deed.all[..kept] { deed.carry_out(tab) }

  on_disk = texts_of(tab)
  for deed in Deed.all[kept..done] { deed.carry_out(tab) }

  games = games_in(tab)

  // The second crash takes what was put back after the first.
  for _ in 0..2 {
    tab = crash(tab, on_disk)
    tab.visit("/?seed=fern")
    expect games_in(tab) == games and tab.count(css(".alert")) == 0
  }
}

// Plays A, and crashes with none of it on disk.
fn crash_after_a() -> BrowserTab {
  tab = open_tab("/?seed=fern")
  play_moves(tab, game_a)
  crash(tab, Texts())
}

test "if there's no room to put a game back, the page says so, and a later one still can" {
  tab = crash_after_a()
  tab.set_storage_full(true)
  tab.visit("/?seed=fern")
  expect inked(tab) == "54 66" and tab.has_text(css("main"), "aren't saved")
  tab.set_storage_full(false)
  tab.reload()
  expect inked(tab) == "54 66" and tab.count(css(".alert")) == 0
}

test "putting games back leaves a seed that an older release has saved since the crash" {
  tab = crash_after_a()
  set_saved_text(tab, save_of("owner", "13b"))
  tab.visit("/?seed=fern")
  expect my_games(tab) == ["owner unfinished", "fern 2"]
}

test "with no crash, nothing is put back over what an older release has saved" {
  tab = open_tab("/?seed=fern")
  play_moves(tab, game_a[..1])
  set_saved_text(tab, save_of("fern", "54a66b"))
  tab.reload()
  expect inked(tab) == "54 66"
}

test "the latest moves of two tabs both outlast a crash" {
  (first, second) = (open_tab("/?seed=fern"), open_tab("/?seed=owner"))
  play_moves(first, game_a[..1])
  play_moves(second, [:write(13, 1)])
  on_disk = texts_of(first)
  play_moves(second, [:write(25, 7)])
  play_moves(first, game_a[1..])
  second.close()
  tab = crash(first, on_disk)
  tab.visit("/?seed=owner")
  expect inked(tab) == "13 25" and my_games(tab) == ["fern 2", "owner unfinished"]
}

test "a removed seed's moves aren't left in the spare" {
  tab = open_tab("/?seed=fern")
  play_moves(tab, game_a)
  expect tab.stored_file("wriggle-spare")?.text().contains("54a66b") == true
  remove_seed(tab, "fern")
  expect tab.stored_file("wriggle-spare")?.text().contains("54a66b") == false
}

test "a game that was played on comes back beside its best game, under a friend's link" {
  var tab = open_tab("/?seed=owner")
  play_moves(tab, [:write(13, 1)])
  on_disk = texts_of(tab)
  tab.visit("/?seed=fern")
  play_moves(tab, game_b)
  tab.click("Go over it")
  play_on_from(tab, 3)
  tab = crash(tab, on_disk)
  tab.visit("/?seed=fern&friend=54a66b&try=first")
  expect tab.is_visible("Roll 3") and inked(tab) == "54 66"
  expect tab.texts(css(".friend .kind")) == ["first try"]
  expect my_games(tab) == ["fern 4", "owner unfinished"]
  view_best(tab, "fern")
  expect best_shown(tab).starts_with("4 points on fern 54 61 65 66 This was a first try")
}
