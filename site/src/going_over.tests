import test_tabs { BrowserTab, css, open_tab }
import ./page_steps {
  dice_shown, go_to_roll, is_in_view, marked_in_review, open_saved, past_worm, phone,
  play_and_go_over, play_moves, resize_to, said, save_of, saved_text, set_saved_text, show_worm,
}
import ./samples { friends_link, game_b, game_d }

with test_tabs

fn heading(tab: BrowserTab) -> Text { tab.texts(css(".stepper h3")).join("") }

test "it opens on roll 1, and shows each roll's moves and the worm as it then stood" {
  tab = play_and_go_over(game_d)
  expect tab.texts(css(".wasteful")) == ["2", "3", "4", "6", "9", "10"]
  expect tab.name_of(css(".wasteful", text: "2")) == "Roll 2, wasted 6 squares"
  expect heading(tab) == "Roll 1 of 20" and dice_shown(tab, "dialog") == [4, 3, 5]
  expect said(tab, "bird")
    == "Early bird wrote 35 in square 12, which scored 1 point and wasted no squares. Score 1, 0 misses."

  tab.click("Next roll")
  expect said(tab, "you")
    == "You wrote 64 in square 17, which scored 1 point and wasted 6 squares. Score 2, 0 misses."
  expect said(tab, "bird").starts_with("Early bird wrote 46 in square 17, ")
  tab.click("Next roll")
  expect past_worm(tab) == "16 34 64" and marked_in_review(tab, "dead").is_empty()
  expect marked_in_review(tab, "played") == [9] and tab.count(css(".square:enabled")) == 0
  tab.click("Next roll")
  expect marked_in_review(tab, "dead") == [18, 19, 20, 21, 22, 23, 24]
  tab.click("Previous roll")
  expect heading(tab) == "Roll 3 of 20" and tab.texts(css(".rolls [aria-current=true]")) == ["3"]
  for (key, roll) in [("end", 20), ("home", 1)] {
    tab.press(key)
    expect heading(tab) == "Roll {roll} of 20"
  }
}

test "the advice is for my worm, and is marked on it alone" {
  tab = play_and_go_over(game_d)
  expect said(tab, "tip")
    == "Advice: the bird would write 35 in square 12, which scores 1 point and wastes no squares."

  tab.click("Next roll")
  advice =
    "Advice: the bird would write 66 in square 25, which scores 1 point and wastes no squares."
  expect said(tab, "tip") == advice and marked_in_review(tab, "advised") == [24]
  expect tab.texts(css("#past-square-24")) == ["66"] and past_worm(tab) == "34 64"
  show_worm(tab, "Early bird")
  expect said(tab, "tip") == advice and marked_in_review(tab, "advised").is_empty()
  show_worm(tab, "You")
  for roll in [8, 13] {
    go_to_roll(tab, roll)
    expect said(tab, "tip") == "" and marked_in_review(tab, "advised").is_empty()
  }
}

test "the advice says when it's my own move, and a screen reader gets it with every move" {
  tab = play_and_go_over(game_b, address: friends_link)
  tab.click("Next roll")
  expect said(tab, "tip").starts_with("Advice: your own move, 66 in square 25, ")
  expect marked_in_review(tab, "advised") == [24] and marked_in_review(tab, "played") == [24]
  tab.click("Next roll")
  expect said(tab, "tip")
    == "Advice: the bird would write 64 in square 20, which scores 6 points and wastes no squares."

  expect tab.texts(css("dialog [role=status] p")) == [
    "Roll 3 was 1, 6, 4.",
    said(tab, "you"),
    said(tab, "tip"),
    said(tab, "friend"),
    said(tab, "bird"),
  ]
}

test "a miss and a finished game are shown as such, and nothing is saved" {
  tab = open_tab("/?seed=fern")
  play_moves(tab, game_d)
  saved = saved_text(tab)
  tab.click("Go over it")
  go_to_roll(tab, 8)
  expect said(tab, "you") == "You missed, for no points and no waste. Score 7, 1 miss."
  expect said(tab, "bird")
    == "Early bird wrote 45 in square 15, which scored 3 points and wasted 1 square. Score 10, 0 misses."
  expect marked_in_review(tab, "played").is_empty()
  go_to_roll(tab, 12)
  expect said(tab, "you") == "You missed, for no points and no waste. Score 9, 3 misses."
  go_to_roll(tab, 13)
  expect said(tab, "you") == "You finished earlier. Score 9, 3 misses."
  expect past_worm(tab) == "13 14 16 31 32 34 42 64 66"
  go_to_roll(tab, 20)
  tab.click("Close")
  expect saved_text(tab) == saved and tab.count(css("dialog")) == 0
}

test "a friend's game is gone over too, and their worm stays chosen" {
  tab = play_and_go_over(game_b, address: friends_link)
  show_worm(tab, "Friend")
  tab.press("right")
  tab.press("right")
  expect said(tab, "you")
    == "You wrote 61 in square 2, which scored 1 point and wasted 2 squares. Score 3, 0 misses."
  expect said(tab, "friend")
    == "Friend wrote 14 in square 2, which scored 6 points and wasted no squares. Score 8, 0 misses."
  expect past_worm(tab) == "14 53 64" and marked_in_review(tab, "played") == [1]
  go_to_roll(tab, 21)
  expect heading(tab) == "Roll 21 of 25" and said(tab, "friend").contains("Score 46,")
  expect said(tab, "bird") == "Early bird finished earlier. Score 37, 3 misses."
  show_worm(tab, "Early bird")
  expect past_worm(tab) == "13 14 15 21 31 32 34 35 42 45 46 51 53 61 63 64 66"
}

fn expect_roll_in_view(tab: BrowserTab) {
  for part in [".board", ".dice", ".said.you", ".stepper button"] {
    expect tab.count(css(".going-over {part}")) > 0
  }

  expect is_in_view(tab, ".going-over :is(.board, .dice, .you, .tip, .stepper button)", phone)
  expect not tab.overflows_horizontally(css("dialog"))
}

test "on a phone, by keys alone, all that a roll needs is in view, and the arrows stop at the ends" {
  set_time_limit(120s)
  tab = open_tab(friends_link)
  resize_to(tab, phone)
  play_moves(tab, game_d)
  for key in ["tab", "tab", "enter", "left"] { tab.press(key) }

  for roll in 1..=25 {
    expect heading(tab) == "Roll {roll} of 25"
    expect_roll_in_view(tab)
    tab.press("right")
  }

  expect heading(tab) == "Roll 25 of 25"
  tab.press("escape")
  expect tab.texts(css(".total")) == ["9 points"] and tab.is_focused("Go over it")
}

// The squares are disabled buttons, which can't take the focus.
test "after a press on the worm, the arrows still step, and no key reaches the game behind" {
  set_time_limit(120s)
  tab = play_and_go_over(game_d)
  set_saved_text(tab, save_of("fern", "43a46y"))
  board = tab.bounding_box(css("dialog .board"))
  tab.point_at(css("dialog .board"), board.width / 2.0, board.height / 2.0)
  tab.pointer_down()
  tab.pointer_up()
  for key in ["m", "right", "alt+right"] { tab.press(key) }

  expect heading(tab) == "Roll 2 of 20"
  expect saved_text(tab) == save_of("fern", "43a46y")
}

test "an unfinished game can't be gone over" {
  tab = open_saved("fern", save_of("fern", "54a"))
  expect not tab.is_visible("Go over it")
  play_moves(tab, [:write(66, 1)])
  expect tab.is_visible("Go over it")
}

test "it stays on its game when another tab begins the next, and its keys don't reach that" {
  tab = play_and_go_over(game_d)
  other = open_tab("/?seed=fern")
  other.click("Same dice again")
  play_moves(other, [:write(43, 0), :write(46, 24)])
  saved = saved_text(tab)
  for key in ["right", "m", "down", "right"] { tab.press(key) }

  expect past_worm(tab) == "16 34 64"
  tab.press("escape")
  expect tab.is_visible("Take the miss") and tab.count(css("dialog, .picked")) == 0
  expect saved_text(tab) == saved
}
