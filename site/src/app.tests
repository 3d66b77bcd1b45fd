import test_tabs { BrowserTab, css, open_tab }
import ./game { Move }
import ./paper { drawn_moves, drawn_seed }
import ./page_steps {
  Screen, click_square, dice_shown, is_in_view, open_saved, phone, play_moves, play_seed,
  remove_seed, resize_to, save_of,
}

with test_tabs

test "the worm follows the seed's line, and each bridge shows what it's worth" {
  tab = open_tab("/?seed=fern")
  course = tab.attribute(css(".belly"), "points") else ""
  expect course.starts_with("250 250, 350 250, 450 250, 450 350, ")
  expect course.ends_with(", 350 150, 450 150, 450 50")
  expect tab.count(css(".segment")) == 25

  // These are 1-6 3-6 0-7 5-8 7-12 9-12 0-13 11-14 13-18 15-18 0-19 17-20 1-22 19-22 2-23 21-24.
  expect tab.texts(css(".bridge")).join(" ") == "2 2 3 2 2 2 5 2 2 2 5 2 5 2 5 2"
  expect tab.attribute(css(".bridge", text: "3"), "transform") == "translate(250 300)"
}

test "the first screen has the rules in brief, and a button gives the rest" {
  tab = open_tab("/")
  expect tab.count(css(".primer li")) == 3
  tab.click("How to play")
  expect tab.is_visible("Bridge the bends.")
  expect tab.is_visible("Go over it") and tab.is_visible("Play on from here")
  expect tab.is_visible("Remove")
  tab.click("Close")
  expect not tab.is_visible("Bridge the bends.")
}

test "the short game in README.md goes as it's shown" {
  tab = open_tab("/")
  play_seed(tab, "fern")
  expect tab.texts(css("#square-0, #square-24")) == ["low", "high"]
  turns = [
    ([4, 3, 5], Move.write(54, 0), 1),
    ([6, 4, 6], Move.write(66, 24), 2),
    ([1, 6, 4], Move.write(64, 19), 8),
    ([5, 6, 6], Move.write(56, 18), 9),
    ([1, 3, 6], Move.miss, 9),
    ([5, 1, 3], Move.miss, 9),
    ([4, 3, 2], Move.miss, 9),
  ]
  for (dice, move, score) in turns {
    expect dice_shown(tab, ".tray") == dice
    play_moves(tab, [move])
    expect tab.texts(css(".you .points")) == ["{score}"]
  }

  expect tab.texts(css(".total, .verdict"))
    == ["9 points", "You were 28 points behind the early bird."]
}

test "on a phone, the board and the whole turn fit without scrolling" {
  tab = open_tab("/?seed=fern")
  resize_to(tab, phone)
  expect not tab.overflows_horizontally(css("html"))
  button = tab.bounding_box("Write")
  expect button.y + button.height <= F64(phone.height)
}

test "on a phone, the score and the misses are in view during play" {
  tab = open_tab("/?seed=fern")
  resize_to(tab, phone)
  play_moves(tab, [:write(53, 18), :write(64, 22), :write(14, 1), :write(66, 24)])
  expect tab.texts(css("#score")) == ["9"]
  for box in tab.bounding_boxes(css("#score, .misses")) {
    expect box.y + box.height <= F64(phone.height)
  }
}

fn expect_turn_in_view(tab: BrowserTab, screen: Screen) {
  for part in ["header", ".board", ".dice", ".offers", ".go", "#score", ".misses"] {
    expect is_in_view(tab, part, screen)
  }
}

test "on a phone, all that a turn needs stays in view through a drawn game" {
  set_time_limit(120s)
  screen = each(phone, Screen { width: 360, height: 740 }, Screen { width: 414, height: 736 })
  seed = drawn_seed(screen.width)
  tab = open_tab("/?seed={seed.name}")
  resize_to(tab, screen)
  for move in drawn_moves(seed, :careless, screen.width) {
    if move is :write(number, step) {
      click_square(tab, step)
      expect_turn_in_view(tab, screen)
      tab.click(css(".offer", text: "{number}"))
    }

    expect_turn_in_view(tab, screen)
    tab.click(css(".go"))
  }
}

// Opens B's result on a phone, and scrolls down to its last buttons.
fn scroll_to_end_of_result() -> BrowserTab {
  tab = open_saved("fern", save_of("fern", "54a66y61b65c"))
  resize_to(tab, phone)
  tab.scroll_by(css(".total"), 0.0, 400.0)
  expect is_in_view(tab, ".ending .pair", phone) and not is_in_view(tab, ".board", phone)
  tab
}

test "on a phone, Same dice again begins with the whole worm and the roll in view" {
  set_time_limit(120s)
  tab = scroll_to_end_of_result()
  tab.click("Same dice again")
  expect_turn_in_view(tab, phone)
}

type Beginning = other_worm | playing_on | other_tab_restarts | other_tab_removes

test "on a phone, however else a game takes the result's place, its turn is in view" {
  set_time_limit(120s)
  beginning = each(Beginning.all)
  tab = scroll_to_end_of_result()
  match beginning {
    :other_worm => tab.click("Another worm")
    :playing_on => for label in ["Go over it", "Play on from here"] { tab.click(label) }
    :other_tab_restarts => open_tab("/?seed=fern").click("Same dice again")
    :other_tab_removes => remove_seed(open_tab("/"), "fern")
  }

  expect tab.is_visible("Roll 1")
  expect_turn_in_view(tab, phone)
}

test "on a phone, the notice of an unreadable save is in view with the turn" {
  tab = open_saved("fern", each("not json", save_of("fern", "11a")))
  resize_to(tab, phone)
  expect is_in_view(tab, ".alert", phone)
  expect_turn_in_view(tab, phone)
}

test "on a phone, the notice of an unsaved game is in view with the turn" {
  tab = open_tab("/?seed=fern")
  resize_to(tab, phone)
  tab.set_storage_full(true)
  play_moves(tab, [:write(54, 0)])
  expect is_in_view(tab, ".alert", phone)
  expect_turn_in_view(tab, phone)
}

test "nothing that's done at random breaks the page" {
  set_time_limit(120s)
  open_tab("/?seed=fern&friend=53a66b").run_random_steps(80)
}

test "nothing that's done at random breaks going over a game" {
  set_time_limit(120s)
  tab = open_saved("fern", save_of("fern", "54a66y61b65c"))
  tab.click("Go over it")
  tab.run_random_steps(40)
}
