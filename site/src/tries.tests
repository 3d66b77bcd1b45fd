import test_tabs { css, open_tab }
import ./page_steps {
  open_saved, play_moves, said_of_try, save_of, saved_text, set_saved_text, write_any_number,
}
import ./samples { game_a, game_b }

with test_tabs

test "a first try is still one after a reload or a visit elsewhere, and the next is a replay" {
  tab = open_tab("/?seed=fern")
  play_moves(tab, game_b[..2])
  tab.reload()
  tab.visit("/?seed=newt")
  tab.visit("/?seed=fern")
  play_moves(tab, game_b[2..])
  expect said_of_try(tab) == "This was a first try."
  tab.click("Same dice again")
  tab.reload()
  play_moves(tab, game_a)
  expect said_of_try(tab) == "This was a replay."
}

test "a game from an old save says neither, even if it's finished now, and the next is a replay" {
  turns = each(0..=2)
  tab = open_saved("fern", save_of("fern", "54a66b"[..3 * turns]))
  play_moves(tab, game_a[turns..])
  expect tab.is_visible("No squares left to fill") and said_of_try(tab) == ""
  tab.click("Same dice again")
  play_moves(tab, game_a)
  expect said_of_try(tab) == "This was a replay."
}

test "a tab that missed the whole of the first try plays a replay" {
  tab = open_tab("/?seed=fern")
  other = open_tab("/?seed=fern", browser: "other")
  play_moves(other, game_b)
  other.click("Same dice again")
  set_saved_text(tab, saved_text(other), is_heard: false)
  play_moves(tab, game_a)
  expect said_of_try(tab) == "This was a replay."
}

test "a game that's begun when the saves can't be read says neither, and the next is a replay" {
  tab = open_saved("fern", each("not json", `{"entries":[{"seed":"fern","moves":"54a66b","best":4`))
  play_moves(tab, game_a)
  tab.reload()
  expect tab.is_visible("No squares left to fill") and said_of_try(tab) == ""
  tab.click("Same dice again")
  play_moves(tab, game_a)
  expect said_of_try(tab) == "This was a replay."
}

test "once an unreadable save is saved over, only a seed that it didn't name has a first try" {
  (named, said) = each(("fern", ""), ("ferns", "This was a first try."))
  tab = open_saved("newt", save_of(named, "").replace("]", ""))
  write_any_number(tab)
  tab.visit("/?seed=fern")
  play_moves(tab, game_a)
  expect tab.is_visible("No squares left to fill") and said_of_try(tab) == said
}

test "a tab that missed a game, and the damage to its save, doesn't call the next a first try" {
  tab = open_tab("/?seed=fern")
  set_saved_text(tab, save_of("fern", "54a66b").replace("]", ""), is_heard: false)
  play_moves(tab, game_a)
  expect tab.is_visible("No squares left to fill") and said_of_try(tab) == ""
}

test "a save whose list is misnamed can't be read, and its seeds have no first try" {
  tab = open_saved("owner", `{"entrees":[{"seed":"fern","moves":"54a66b","best":2}]}`)
  expect tab.texts(css(".alert")) == ["Your saved games couldn't be read, but you can still play."]
  play_moves(tab, [:write(13, 1)])
  tab.visit("/?seed=fern")
  play_moves(tab, game_a)
  expect tab.is_visible("No squares left to fill") and said_of_try(tab) == ""
}
