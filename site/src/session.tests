import json
import test_tabs { css, open_blank_tab, open_tab, role, wait }
import ./journal { Entry, Journal }
import ./page_steps { click_square, inked, play_moves, saved_text, set_saved_text }
import ./samples { short_game }

with test_tabs

test "a reload goes on from the same roll" {
  tab = open_tab("/?seed=fern")
  play_moves(tab, short_game[..6])
  tab.reload()
  expect inked(tab) == "54 61 63 64 66" and tab.count(css(".miss.taken")) == 1
  expect tab.is_visible("Roll 7")
}

test "two tabs share a game, and one's move rubs out the other's pencil" {
  first = open_tab("/?seed=fern")
  second = open_tab("/?seed=fern")
  second.click("43")
  click_square(second, 12)
  play_moves(first, short_game[..1])
  expect inked(second) == "54" and second.count(css(".picked")) == 0
  play_moves(second, short_game[1..2])
  expect inked(first) == "54 64"
}

test "a move with another seed leaves this tab's pencil alone" {
  first = open_tab("/?seed=fern")
  second = open_tab("/?seed=newt")
  click_square(second, 12)
  play_moves(first, short_game[..1])
  expect inked(second) == "" and second.count(css(".picked")) == 1
}

test "trying again starts the same dice on a clean worm, and ends on the player's own" {
  tab = open_tab("/?seed=fern")
  play_moves(tab, short_game)
  tab.click(role(:tab, "Early bird"))
  tab.click("Same dice again")
  expect inked(tab) == "" and tab.is_visible("Roll 1")
  play_moves(tab, [:write(54, 0), :write(66, 1)])
  expect inked(tab) == "54 66"
}

// A tab that's frozen in the background doesn't hear what the others save.
test "trying again in a tab that's out of date shows the newer try, and doesn't erase it" {
  (moves, numbers) = each(("54a64h61d", "54 61 64"), ("53a66b", "53 66"))
  tab = open_tab("/?seed=fern")
  play_moves(tab, short_game)
  newer = json.encode(Journal { entries: [Entry { seed: "fern", moves, best: 10 }] })
  set_saved_text(tab, newer, is_heard: false)
  tab.click("Same dice again")
  expect inked(tab) == numbers and saved_text(tab) == newer
}

test "with no seed, it's the player's own date that's played, and midnight doesn't interrupt" {
  (zone, offset) = each(("Pacific/Kiritimati", 14h), ("Pacific/Pago_Pago", -11h))
  tab = open_blank_tab()
  tab.set_time_zone(zone)
  tab.visit("/")
  today = "{time.date(Clock.now() + offset)}"
  expect tab.texts(css(".seed b")) == [today]
  wait(24h)
  expect tab.texts(css(".seed b")) == [today]
  tab.reload()
  expect tab.texts(css(".seed b")) == ["{time.date(Clock.now() + offset)}"]
}
