import random { Rng }
import test_tabs { BrowserTab, css, open_tab, role }
import ./game { Move }
import ./paper { drawn_moves, drawn_seed, paper_after }
import ./page_steps {
  best_shown, close_best, inked, my_games, open_saved, play_and_go_over, play_moves, play_on_from,
  play_seed, remove_row, remove_seed, rows_shown, said_of_try, save_of, set_saved_text,
  unsaved_notice, view_best,
}
import ./samples { game_a, game_b, short_game }

with test_tabs

fn play_while_full(tab: BrowserTab, moves: [Move]) {
  tab.set_storage_full(true)
  play_moves(tab, moves)
  expect tab.has_text(css("#notices"), "Your changes couldn't be saved on this device.")
  tab.click("Dismiss")
  tab.set_storage_full(false)
}

test "the game can be played when nothing can be saved" {
  tab = open_tab("/?seed=fern")
  tab.set_storage_full(true)
  play_moves(tab, short_game[..3])
  expect inked(tab) == "54 61 64"
}

test "once there's room, the next move saves the game beside another tab's" {
  (first, second) = (open_tab("/?seed=fern"), open_tab("/?seed=owner"))
  play_while_full(first, game_b[..1])
  play_moves(second, [:write(13, 1)])
  play_moves(first, game_b[1..])
  for tab in [first, second] { tab.reload() }

  expect inked(first) == "54 61 65 66" and first.is_visible("This was a first try.")
  expect inked(second) == "13" and my_games(second) == ["fern 4", "owner unfinished"]
}

test "a tab whose save has failed sees a removal, and doesn't undo it" {
  second = open_tab("/?seed=fern")
  play_moves(second, game_b)
  first = open_tab("/?seed=owner")
  play_while_full(first, [:write(13, 1)])
  remove_seed(second, "fern")
  expect my_games(first) == ["owner unfinished"] and inked(first) == "13"
  play_moves(first, [:write(25, 7)])
  first.reload()
  expect my_games(first) == ["owner unfinished"] and inked(first) == "13 25"
}

test "if another tab has played or removed the same seed meanwhile, what it saved stands" {
  (first, second) = (open_tab("/?seed=fern"), open_tab("/?seed=fern"))
  play_moves(first, game_b[..1])
  play_while_full(first, game_b[1..3])
  is_removed = each(false, true)
  if is_removed { remove_seed(second, "fern") } else { play_moves(second, game_a[1..]) }
  expect inked(first) == if is_removed { "" } else { "54 66" }
  play_seed(first, "owner")
  play_moves(first, [:write(13, 1)])
  expect my_games(second).join(", ")
    == if is_removed { "owner unfinished" } else { "owner unfinished, fern 2" }
}

test "a tab whose save has failed erases nothing that it hasn't heard of" {
  (seed, worm, listed) = each(("newt", "54 66", 2), ("fern", "", 1))
  tab = open_tab("/?seed=fern")
  play_while_full(tab, game_b[..1])
  set_saved_text(tab, save_of(seed, ""), is_heard: false)
  play_moves(tab, game_b[1..2])
  expect inked(tab) == worm
  tab.reload()
  expect inked(tab) == worm and my_games(tab).size == listed
}

test "an unsaved game can be removed, and leaves its seed as it was" {
  tab = open_tab("/?seed=fern")
  play_moves(tab, game_b[..1])
  remove_seed(tab, "fern")
  play_while_full(tab, game_b[..1])
  remove_seed(tab, "fern")
  expect inked(tab) == "" and tab.count(role(:alert)) == 0
}

test "a tab that couldn't save over an unreadable save follows the tab that does" {
  first = open_saved("fern", "not json")
  play_while_full(first, game_a[..1])
  expect first.has_text(css("main"), "couldn't be read")
  play_moves(open_tab("/?seed=owner"), [:write(13, 1)])
  expect first.texts(role(:alert)) == [unsaved_notice]
  play_moves(first, game_a[1..])
  first.reload()
  expect my_games(first) == ["fern 2", "owner unfinished"] and first.count(css(".kind")) == 0
}

test "a game that's played on while storage is full is saved later, as a replay" {
  tab = play_and_go_over(game_b)
  tab.set_storage_full(true)
  play_on_from(tab, 3)
  expect inked(tab) == "54 66" and tab.texts(css("main .alert")) == [unsaved_notice]
  tab.set_storage_full(false)
  play_moves(tab, game_b[2..3])
  expect tab.count(css("main .alert")) == 0
  tab.reload()
  expect inked(tab) == "54 61 66"
  view_best(tab, "fern")
  expect best_shown(tab).starts_with("4 points on fern 54 61 65 66 This was a first try")
  close_best(tab)
  play_moves(tab, game_b[3..])
  expect said_of_try(tab) == "This was a replay."
}

test "a removal that can't be saved shows with a warning, and a reload undoes it" {
  tab = open_tab("/?seed=fern")
  play_moves(tab, game_a[..1])
  tab.set_storage_full(true)
  tab.click("My games")
  remove_row(tab, "fern")
  expect rows_shown(tab).is_empty() and tab.texts(css("dialog .alert")) == [unsaved_notice]
  expect inked(tab) == ""
  tab.reload()
  expect inked(tab) == "54" and my_games(tab) == ["fern unfinished"]
  expect tab.count(role(:alert)) == 0
}

// With two tabs and two seeds, visits often meet.
type Pick = Int where 0 <= it < 2
type Deed = play | play_then_reload | remove_or_play
data Visit { tab: Pick, seed: Pick, deed: Deed, is_full: Bool }

fn Visit.drawn(edit rng: Rng) -> Visit {
  (tab, seed, deed) = (rng.below(2), rng.below(2), Deed.all[rng.below(Deed.all.size)])
  Visit { tab, seed, deed, is_full: rng.below(2) == 0 }
}

// A seed's game is its first few drawn moves. It has none once it has been removed.
data Progress { made: Size = 0, was_removed: Bool = false }

data Model { saved: List<Progress>, unsaved: List<List<Progress?>> }

fn Model.shown(self, tab: Pick, seed: Pick) -> Progress { @unsaved[tab][seed] else @saved[seed] }

fn Model.change(edit self, visit: Visit, now: Progress) {
  @unsaved[visit.tab][visit.seed] = if now == @saved[visit.seed] { none } else { now }
  if visit.is_full { return }
  for seed in 0..2 {
    @saved[seed] = @unsaved[visit.tab][seed] else continue
    for tab in 0..2 { @unsaved[tab][seed] = none }
  }
}

test "however storage fills and frees, each tab shows what's saved, or warns of what isn't" {
  set_time_limit(120s)
  var rng = random.new(each(0..16))
  seeds = [drawn_seed(0), drawn_seed(1)]
  games = seeds.map(seed => drawn_moves(seed, :careful, 0))
  tabs = seeds.map(seed => open_tab("/?seed={seed.name}"))
  var on_seed: List<Pick> = [0, 1]
  var model = Model { saved: [Progress {}, Progress {}], unsaved: [[none, none], [none, none]] }
  for _ in 0..10 {
    visit = Visit.drawn(edit rng)
    tab = tabs[visit.tab]
    tab.set_storage_full(visit.is_full)
    play_seed(tab, seeds[visit.seed].name)
    on_seed[visit.tab] = visit.seed
    was = copy model.shown(visit.tab, visit.seed)
    if visit.deed == :remove_or_play and was.made > 0 {
      remove_seed(tab, seeds[visit.seed].name)
      model.change(visit, Progress { was_removed: true })
    } else {
      play_moves(tab, [games[visit.seed][was.made]])
      model.change(visit, Progress { ..was, made: was.made + 1 })
    }

    // Dismissing one warning mustn't leave a later change with none.
    if tab.is_visible("Dismiss") { tab.click("Dismiss") }
    if visit.deed == :play_then_reload {
      tab.reload()
      model.unsaved[visit.tab] = [none, none]
    }

    for at in 0..2 {
      moves = games[on_seed[at]][..model.shown(at, on_seed[at]).made]
      expect inked(tabs[at]) == paper_after(moves).written().map(number => "{number}").join(" ")
      listed = [0, 1].filter(seed => model.shown(at, seed).made > 0)
      expect my_games(tabs[at]).sorted() == listed.map(seed => "{seeds[seed].name} unfinished")
      expect (tabs[at].count(role(:alert)) > 0) == model.unsaved[at].any(it => it is not none)
    }
  }
}
