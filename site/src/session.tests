import json
import test_tabs { css, open_blank_tab, open_tab, role, wait }
import ./journal { Entry, Journal }
import ./page_steps {
  click_square, inked, open_saved, play_moves, save_of, saved_text, set_saved_text,
}
import ./samples { short_game }

with test_tabs

test "a reload goes on from the same roll" {
  tab = open_tab("/?seed=fern")
  play_moves(tab, short_game[..6])
  tab.reload()
  expect inked(tab) == "54 61 63 64 66" and tab.count(css(".miss.taken")) == 1
  expect tab.is_visible("Roll 7")
}

test "two tabs share a game, and one's move rubs out the other's pencil" {
  first = open_tab("/?seed=fern")
  second = open_tab("/?seed=fern")
  second.click("43")
  click_square(second, 12)
  play_moves(first, short_game[..1])
  expect inked(second) == "54" and second.count(css(".picked")) == 0
  play_moves(second, short_game[1..2])
  expect inked(first) == "54 64"
}

test "a move with another seed leaves this tab's pencil alone" {
  first = open_tab("/?seed=fern")
  second = open_tab("/?seed=newt")
  click_square(second, 12)
  play_moves(first, short_game[..1])
  expect inked(second) == "" and second.count(css(".picked")) == 1
}

test "the game can be played when nothing can be saved" {
  tab = open_tab("/?seed=fern")
  tab.set_storage_full(true)
  play_moves(tab, short_game[..3])
  expect inked(tab) == "54 61 64"
}

test "trying again starts the same dice on a clean worm, and ends on the player's own" {
  tab = open_tab("/?seed=fern")
  play_moves(tab, short_game)
  tab.click(role(:tab, "Early bird"))
  tab.click("Same dice again")
  expect inked(tab) == "" and tab.is_visible("Roll 1")
  play_moves(tab, [:write(54, 0), :write(66, 1)])
  expect inked(tab) == "54 66"
}

// A tab that's frozen in the background doesn't hear what the others save.
test "trying again in a tab that's out of date shows the newer try, and doesn't erase it" {
  (moves, numbers) = each(("54a64h61d", "54 61 64"), ("53a66b", "53 66"))
  tab = open_tab("/?seed=fern")
  play_moves(tab, short_game)
  newer = json.encode(Journal { entries: [Entry { seed: "fern", moves, best: 10 }] })
  set_saved_text(tab, newer, is_heard: false)
  tab.click("Same dice again")
  expect inked(tab) == numbers and saved_text(tab) == newer
}

test "with no seed, it's the player's own date that's played, and midnight doesn't interrupt" {
  (zone, offset) = each(("Pacific/Kiritimati", 14h), ("Pacific/Pago_Pago", -11h))
  tab = open_blank_tab()
  tab.set_time_zone(zone)
  tab.visit("/")
  today = "{time.date(Clock.now() + offset)}"
  expect tab.texts(css(".seed b")) == [today]
  wait(24h)
  expect tab.texts(css(".seed b")) == [today]
}

test "a journal that can't be read leaves a game that can be played" {
  tab = open_tab("/?seed=fern")
  set_saved_text(tab, "not json")
  tab.reload()
  play_moves(tab, short_game[..1])
  expect inked(tab) == "54"
}

test "saved games that were cut short are reported, and a new game is played and kept" {
  tab = open_saved("fern", `{"entries":[{"seed":"fern","moves":"54a66b","best":4`)
  notice = "Your saved games couldn't be read, but you can still play."
  expect tab.texts(role(:alert)) == [notice]
  tab.click("My games")
  expect tab.texts(css("dialog p")) == [notice]
  tab.click("Close")
  play_moves(tab, [:write(54, 0), :write(66, 1)])
  tab.reload()
  expect inked(tab) == "54 66" and tab.count(css(".alert")) == 0
}

test "someone who has nothing saved gets no notice" {
  tab = open_tab("/?seed=fern")
  tab.click("My games")
  expect tab.count(css(".alert")) == 0
}

// Each byte of the save in turn is the last one kept, or is spoiled. A spoiled name is another
// seed's.
test "wherever a save is cut short, or spoiled outside its seed's name, the page says so" {
  set_time_limit(120s)
  saved = save_of("fern", "54a64h61d")
  name_at = saved.find_bytes("fern") else panic("the save names its seed")
  tab = open_tab("/?seed=fern")
  for at in 0..saved.size {
    var damaged: List<Text> = [saved[..at]]
    if not (name_at <= at < name_at + "fern".size) {
      damaged.push("{saved[..at]}~{saved[at + 1..]}")
    }

    for text in damaged {
      set_saved_text(tab, text)
      expect tab.has_text(css(".garden"), "couldn't be read") and tab.is_visible("Roll 1")
    }
  }

  set_saved_text(tab, saved)
  expect inked(tab) == "54 61 64" and tab.count(css(".alert")) == 0
}

test "JSON that has no list of entries can't be read, and an empty list can" {
  saved = each("\{}", "[]", "null", `{"entries":null}`, `{"entries":{}}`, `{"entries":[]}`)
  tab = open_saved("fern", saved)
  expect tab.has_text(css("main"), "couldn't be read") == (saved != `{"entries":[]}`)
}

test "a tab that was open when the save was spoiled still has its games, and saves them again" {
  tab = open_saved("fern", save_of("fern", "54a"))
  set_saved_text(tab, "not json")
  tab.click("My games")
  expect tab.count(css("dialog .alert")) == 1 and tab.texts(css("tbody a")) == ["fern"]
  tab.click("Close")
  play_moves(tab, short_game[1..2])
  tab.reload()
  expect inked(tab) == "54 64"
}
