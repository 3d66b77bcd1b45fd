// What the page says and does when a save has been damaged.
import test_tabs { css, open_tab, role }
import ./page_steps {
  inked, open_saved, play_moves, said_of_try, save_of, set_saved_text, unsaved_notice,
  write_any_number,
}
import ./samples { game_a, short_game }

with test_tabs

test "a journal that can't be read leaves a game that can be played" {
  tab = open_tab("/?seed=fern")
  set_saved_text(tab, "not json")
  tab.reload()
  play_moves(tab, short_game[..1])
  expect inked(tab) == "54"
}

test "saved games that were cut short are reported, and a new game is played and kept" {
  tab = open_saved("fern", `{"entries":[{"seed":"fern","moves":"54a66b","best":4`)
  notice = "Your saved games couldn't be read, but you can still play."
  expect tab.texts(role(:alert)) == [notice]
  tab.click("My games")
  expect tab.texts(css("dialog p")) == [notice]
  tab.click("Close")
  play_moves(tab, [:write(54, 0), :write(66, 1)])
  tab.reload()
  expect inked(tab) == "54 66" and tab.count(css(".alert")) == 0
}

test "someone who has nothing saved gets no notice" {
  tab = open_tab("/?seed=fern")
  tab.click("My games")
  expect tab.count(css(".alert")) == 0
}

// Each byte of the save in turn is the last one kept, or is spoiled. A spoiled name is another
// seed's.
test "wherever a save is cut short, or spoiled outside its seed's name, the page says so" {
  set_time_limit(120s)
  saved = save_of("fern", "54a64h61d")
  name_at = saved.find_bytes("fern") else panic("the save names its seed")
  tab = open_tab("/?seed=fern")
  for at in 0..saved.size {
    var damaged: List<Text> = [saved[..at]]
    if not (name_at <= at < name_at + "fern".size) {
      damaged.push("{saved[..at]}~{saved[at + 1..]}")
    }

    for text in damaged {
      set_saved_text(tab, text)
      expect tab.has_text(css(".garden"), "couldn't be read") and tab.is_visible("Roll 1")
    }
  }

  set_saved_text(tab, saved)
  expect inked(tab) == "54 61 64" and tab.count(css(".alert")) == 0
}

test "JSON that has no list of entries can't be read, and an empty list can" {
  saved = each("\{}", "[]", "null", `{"entries":null}`, `{"entries":{}}`, `{"entries":[]}`)
  tab = open_saved("fern", saved)
  expect tab.has_text(css("main"), "couldn't be read") == (saved != `{"entries":[]}`)
}

test "a tab that was open when the save was spoiled still has its games, and saves them again" {
  tab = open_saved("fern", save_of("fern", "54a"))
  set_saved_text(tab, "not json")
  tab.click("My games")
  expect tab.count(css("dialog .alert")) == 1 and tab.texts(css("tbody a")) == ["fern"]
  tab.click("Close")
  play_moves(tab, short_game[1..2])
  tab.reload()
  expect inked(tab) == "54 64"
}

test "a game that's begun when the saves can't be read says neither, and the next is a replay" {
  tab = open_saved("fern", each("not json", `{"entries":[{"seed":"fern","moves":"54a66b","best":4`))
  play_moves(tab, game_a)
  tab.reload()
  expect tab.is_visible("No squares left to fill") and said_of_try(tab) == ""
  tab.click("Same dice again")
  play_moves(tab, game_a)
  expect said_of_try(tab) == "This was a replay."
}

test "once an unreadable save is saved over, only a seed that it didn't name has a first try" {
  (named, said) = each(("fern", ""), ("ferns", "This was a first try."))
  tab = open_saved("newt", save_of(named, "").replace("]", ""))
  write_any_number(tab)
  tab.visit("/?seed=fern")
  play_moves(tab, game_a)
  expect tab.is_visible("No squares left to fill") and said_of_try(tab) == said
}

test "a tab that missed a game, and the damage to its save, doesn't call the next a first try" {
  tab = open_tab("/?seed=fern")
  set_saved_text(tab, save_of("fern", "54a66b").replace("]", ""), is_heard: false)
  play_moves(tab, game_a)
  expect tab.is_visible("No squares left to fill") and said_of_try(tab) == ""
}

test "a save whose list is misnamed can't be read, and its seeds have no first try" {
  tab = open_saved("owner", `{"entrees":[{"seed":"fern","moves":"54a66b","best":2}]}`)
  expect tab.texts(css(".alert")) == ["Your saved games couldn't be read, but you can still play."]
  play_moves(tab, [:write(13, 1)])
  tab.visit("/?seed=fern")
  play_moves(tab, game_a)
  expect tab.is_visible("No squares left to fill") and said_of_try(tab) == ""
}

test "a damaged game is reported on its own seed, and again if its replacement wasn't saved" {
  notice = "Your saved game on this seed couldn't be read, but you can still play."
  whole = `{"seed":"owner","moves":"13b","kind":"first"}`
  damaged = `{"seed":"fern","moves":"11a","kind":"first"}`
  tab = open_saved("owner", `{"entries":[` + whole + "," + damaged + `]}`)
  expect tab.texts(css("#square-1 .inked")) == ["13"] and tab.count(css(".alert")) == 0
  tab.visit("/?seed=fern")
  expect inked(tab) == "" and tab.texts(css("main .alert")) == [notice]
  tab.set_storage_full(true)
  play_moves(tab, game_a)
  expect tab.texts(css("main .alert")) == [unsaved_notice]
  expect said_of_try(tab) == "This was a replay."
  tab.reload()
  expect inked(tab) == "" and tab.texts(css("main .alert")) == [notice]
}
