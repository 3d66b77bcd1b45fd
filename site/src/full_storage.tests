import test_tabs { BrowserTab, css, open_tab }
import ./game { Move }
import ./playing { inked, my_games, play_moves, remove_seed }
import ./samples { game_b }

with test_tabs

fn play_while_full(tab: BrowserTab, moves: [Move]) {
  tab.set_storage_full(true)
  play_moves(tab, moves)
  expect tab.has_text(css("#notices"), "Your changes couldn't be saved on this device.")
  tab.click("Dismiss")
  tab.set_storage_full(false)
}

test "once there's room, the next move saves the game beside another tab's" {
  (first, second) = (open_tab("/?seed=fern"), open_tab("/?seed=owner"))
  play_while_full(first, game_b[..1])
  play_moves(second, [:write(13, 1)])
  play_moves(first, game_b[1..])
  for tab in [first, second] { tab.reload() }

  expect inked(first) == "54 61 65 66" and first.is_visible("This was a first try.")
  expect inked(second) == "13" and my_games(second) == ["fern 4", "owner unfinished"]
}

test "a tab whose save has failed sees a removal, and doesn't undo it" {
  second = open_tab("/?seed=fern")
  play_moves(second, game_b)
  first = open_tab("/?seed=owner")
  play_while_full(first, [:write(13, 1)])
  remove_seed(second, "fern")
  expect my_games(first) == ["owner unfinished"] and inked(first) == "13"
  play_moves(first, [:write(25, 7)])
  first.reload()
  expect my_games(first) == ["owner unfinished"] and inked(first) == "13 25"
}
