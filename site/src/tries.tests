import test_tabs { open_tab }
import ./page_steps { play_moves, said_of_try, saved_text, set_saved_text }
import ./samples { game_a, game_b }

with test_tabs

test "a first try is still one after a reload or a visit elsewhere, and the next is a replay" {
  tab = open_tab("/?seed=fern")
  play_moves(tab, game_b[..2])
  tab.reload()
  tab.visit("/?seed=newt")
  tab.visit("/?seed=fern")
  play_moves(tab, game_b[2..])
  expect said_of_try(tab) == "This was a first try."
  tab.click("Same dice again")
  tab.reload()
  play_moves(tab, game_a)
  expect said_of_try(tab) == "This was a replay."
}

test "a tab that missed the whole of the first try plays a replay" {
  tab = open_tab("/?seed=fern")
  other = open_tab("/?seed=fern", browser: "other")
  play_moves(other, game_b)
  other.click("Same dice again")
  set_saved_text(tab, saved_text(other), is_heard: false)
  play_moves(tab, game_a)
  expect said_of_try(tab) == "This was a replay."
}
