import test_tabs { BrowserTab, css, open_tab, role }
import ./game { Move }
import ./paper { drawn_moves, drawn_seed, paper_after }
import ./playing { inked, my_games, play_moves, play_seed, remove_seed }
import ./samples { game_b }

with test_tabs

fn play_while_full(tab: BrowserTab, moves: [Move]) {
  tab.set_storage_full(true)
  play_moves(tab, moves)
  expect tab.has_text(css("#notices"), "Your changes couldn't be saved on this device.")
  tab.click("Dismiss")
  tab.set_storage_full(false)
}

test "once there's room, the next move saves the game beside another tab's" {
  (first, second) = (open_tab("/?seed=fern"), open_tab("/?seed=owner"))
  play_while_full(first, game_b[..1])
  play_moves(second, [:write(13, 1)])
  play_moves(first, game_b[1..])
  for tab in [first, second] { tab.reload() }

  expect inked(first) == "54 61 65 66" and first.is_visible("This was a first try.")
  expect inked(second) == "13" and my_games(second) == ["fern 4", "owner unfinished"]
}

test "a tab whose save has failed sees a removal, and doesn't undo it" {
  second = open_tab("/?seed=fern")
  play_moves(second, game_b)
  first = open_tab("/?seed=owner")
  play_while_full(first, [:write(13, 1)])
  remove_seed(second, "fern")
  expect my_games(first) == ["owner unfinished"] and inked(first) == "13"
  play_moves(first, [:write(25, 7)])
  first.reload()
  expect my_games(first) == ["owner unfinished"] and inked(first) == "13 25"
}

// With two tabs and two seeds, visits often meet.
type Pick = Int where 0 <= it < 2
type Deed = play | play_then_reload | remove_or_play
data Visit { tab: Pick, seed: Pick, deed: Deed, is_full: Bool }
type Visits = List<Visit> where it.size <= 10

// A seed's game is its first few drawn moves. It has none once it has been removed.
data Progress { made: Size = 0, was_removed: Bool = false }

data Model { saved: List<Progress>, unsaved: List<List<Progress?>> }

fn Model.shown(self, tab: Pick, seed: Pick) -> Progress { @unsaved[tab][seed] else @saved[seed] }

fn Model.change(edit self, visit: Visit, now: Progress) {
  @unsaved[visit.tab][visit.seed] = if now == @saved[visit.seed] { none } else { now }
  if visit.is_full { return }
  for seed in 0..2 {
    @saved[seed] = @unsaved[visit.tab][seed] else continue
    for tab in 0..2 { @unsaved[tab][seed] = none }
  }
}

test "however storage fills and frees, each tab shows what's saved, or warns of what isn't" (
  visits: Visits,
) {
  set_time_limit(120s)
  seeds = [drawn_seed(0), drawn_seed(1)]
  games = seeds.map(seed => drawn_moves(seed, :careful, 0))
  tabs = seeds.map(seed => open_tab("/?seed={seed.name}"))
  var on_seed: List<Pick> = [0, 1]
  var model = Model { saved: [Progress {}, Progress {}], unsaved: [[none, none], [none, none]] }
  for visit in visits {
    tab = tabs[visit.tab]
    tab.set_storage_full(visit.is_full)
    play_seed(tab, seeds[visit.seed].name)
    on_seed[visit.tab] = visit.seed
    was = copy model.shown(visit.tab, visit.seed)
    if visit.deed == :remove_or_play and was.made > 0 {
      remove_seed(tab, seeds[visit.seed].name)
      model.change(visit, Progress { was_removed: true })
    } else {
      play_moves(tab, [games[visit.seed][was.made]])
      model.change(visit, Progress { ..was, made: was.made + 1 })
    }

    // Dismissing one warning mustn't leave a later change with none.
    if tab.is_visible("Dismiss") { tab.click("Dismiss") }
    if visit.deed == :play_then_reload {
      tab.reload()
      model.unsaved[visit.tab] = [none, none]
    }

    for at in 0..2 {
      moves = games[on_seed[at]][..model.shown(at, on_seed[at]).made]
      expect inked(tabs[at]) == paper_after(moves).written().map(number => "{number}").join(" ")
      listed = [0, 1].filter(seed => model.shown(at, seed).made > 0)
      expect my_games(tabs[at]).sorted() == listed.map(seed => "{seeds[seed].name} unfinished")
      expect (tabs[at].count(role(:alert)) > 0) == model.unsaved[at].any(it => it is not none)
    }
  }
}
