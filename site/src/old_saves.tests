// Saves that earlier releases wrote still open. journal.tests has the same rules without a page.
import test_tabs { css }
import ./page_steps {
  answer, best_shown, inked, my_games, open_saved, play_moves, play_on_from, question, remove_row,
  rows_shown, said_of_try, save_of, saved_text, view_best,
}
import ./samples { game_a, game_c }

with test_tabs

test "an old best score has no worm to offer until a game equals it" {
  tab = open_saved("fern", `{"entries":[{"seed":"fern","moves":"54a66b","best":4}]}`)
  expect tab.texts(css(".total, .ending .kind")) == ["2 points"]
  tab.click("My games")
  expect tab.texts(css("tbody tr > *")) == ["fern", "4", "Remove"]
  tab.click("Close")
  tab.click("Same dice again")
  play_moves(tab, game_c)
  view_best(tab, "fern")
  expect best_shown(tab) == "4 points on fern 54 61 63 64 This was a replay, and the link says so."
}

test "an old save's best game says neither, and outlasts another try" {
  tab = open_saved("fern", `{"entries":[{"seed":"fern","moves":"54a66b","best":2}]}`)
  if each(false, true) { tab.click("Same dice again") }
  view_best(tab, "fern")
  expect best_shown(tab) == "2 points on fern 54 66"
  expect tab.value("Link").ends_with("/?seed=fern&friend=54a66b")
}

test "a game from an old save says neither, even if it's finished now, and the next is a replay" {
  turns = each(0..=2)
  tab = open_saved("fern", save_of("fern", "54a66b"[..3 * turns]))
  play_moves(tab, game_a[turns..])
  expect tab.is_visible("No squares left to fill") and said_of_try(tab) == ""
  tab.click("Same dice again")
  play_moves(tab, game_a)
  expect said_of_try(tab) == "This was a replay."
}

test "a reply to a friend's first try has the player's own kind, or none from an old save" {
  tab = open_saved("fern&friend=53a66b&try=first", save_of("fern", "54a66b"))
  tab.click("Share")
  expect tab.value("Link").ends_with("&friend=54a66b") and tab.count(css("dialog .kind")) == 0
  tab.click("Close")
  tab.click("Same dice again")
  play_moves(tab, game_a)
  tab.click("Challenge a friend")
  expect tab.value("Link").ends_with("&friend=54a66b&try=replay")
}

test "a seed from an old save is removed, and the other keeps its score and its game" {
  tab = open_saved(
    "owner",
    `{"entries":[{"seed":"owner","moves":"13b"},{"seed":"fern","moves":"54a66b","best":4}]}`,
  )
  tab.click("My games")
  remove_row(tab, "owner")
  expect tab.texts(css("tbody tr > *")) == ["fern", "4", "Remove"] and tab.count(css(".alert")) == 0
  tab.visit("/?seed=fern")
  expect inked(tab) == "54 66" and tab.texts(css(".total")) == ["2 points"]
  expect tab.count(css(".alert")) == 0
}

test "a save from before there was a spare has its games, marks and removals" {
  removed = `{"seed":"owner","moves":"","kind":"replay","is_removed":true}`
  best = `"best":4,"earlier_best":{"moves":"54a66y61b65c","kind":"first"}`
  fern = `{"seed":"fern","moves":"54a","kind":"replay",` + best + `}`
  tab = open_saved("fern", `{"entries":[` + removed + "," + fern + `]}`)
  expect tab.count(css(".alert")) == 0 and tab.texts(css("#square-0")) == ["54"]
  expect my_games(tab) == ["fern 4"]
  view_best(tab, "fern")
  expect tab.value("Link").ends_with("/?seed=fern&friend=54a66y61b65c&try=first")
  tab.visit("/?seed=owner")
  play_moves(tab, [:write(13, 1)])
  tab.reload()
  expect my_games(tab) == ["owner unfinished", "fern 4"]
  expect saved_text(tab)
    == `{"entries":[{"seed":"owner","moves":"13b","kind":"replay"},` + fern + `]}`
}

test "a game under an old spelling is listed and removed by itself, and doesn't stop playing on" {
  old_spelling = `{"seed":"Fern","moves":"54a"}`
  fern = `{"seed":"fern","moves":"54a66b","kind":"first","best":2}`
  tab = open_saved("fern", `{"entries":[` + old_spelling + "," + fern + `]}`)
  expect inked(tab) == "54 66" and tab.count(css(".alert")) == 0
  expect my_games(tab) == ["Fern unfinished", "fern 2"]
  tab.click("Go over it")
  play_on_from(tab, 2)
  expect inked(tab) == "54" and tab.count(css("dialog")) == 0
  play_moves(tab, game_a[1..])
  tab.click("My games")
  tab.click("Remove Fern")
  expect question(tab).contains("Your unfinished game on this seed will go for good.")
  answer(tab, "Remove")
  expect rows_shown(tab) == ["fern 2"] and inked(tab) == "54 66"
}
