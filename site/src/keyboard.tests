import test_tabs { BrowserTab, css, open_tab }
import ./paper { paper_after }
import ./playing { inked, play_moves, steps_marked }
import ./samples { fern, short_game }

with test_tabs

fn press_all(tab: BrowserTab, keys: Str) {
  for key in keys.split(' ') { tab.press(key) }
}

test "turns can be played by keys alone, and the pencil stops at the edge" {
  tab = open_tab("/?seed=fern")
  press_all(tab, "3 4 left left left left")
  expect steps_marked(tab, "picked") == [14]
  press_all(tab, "enter up up right down 6 4")
  expect inked(tab) == "34" and steps_marked(tab, "picked") == [18]
  tab.press("enter")
  expect inked(tab) == "34 64"
}

test "a number that wasn't rolled can't be typed, and Escape rubs the pencil out" {
  tab = open_tab("/?seed=fern")
  press_all(tab, "4 3 1 1 down")
  expect tab.is_visible("Write 43")
  tab.press("escape")
  expect tab.count(css(".picked, [aria-pressed=true]")) == 0
}

test "M takes a miss only when the roll is one" {
  tab = open_tab("/?seed=fern")
  tab.press("m")
  expect tab.is_visible("Roll 1")
  play_moves(tab, short_game[..5])
  tab.press("m")
  expect tab.is_visible("Roll 7")
}

test "keys in a dialog don't reach the game" {
  tab = open_tab("/?seed=fern")
  play_moves(tab, short_game[..5])
  tab.click("New game")
  press_all(tab, "m escape")
  expect tab.is_visible("Roll 6")
}

// The second roll offers 46, 64 and 66, and 46 has no place.
test "a number that's typed after one that was refused is the one that's picked" {
  tab = open_tab("/?seed=fern")
  play_moves(tab, short_game[..1])
  press_all(tab, "4 6 6 4")
  expect tab.texts(css("[aria-pressed=true]")) == ["64"]
}

type Digit = Int where 0 <= it <= 9
type Typing = List<(Digit, Digit)> where it.size <= 8

test "the pencil has the last number typed that could be written" (typing: Typing, turn: Digit) {
  set_time_limit(120s)
  earlier = short_game[..turn % 3]
  writable =
    paper_after(earlier).choices(fern().roll(earlier.size)).map(((number, _)) => "{number}")
  tab = open_tab("/?seed=fern")
  play_moves(tab, earlier)
  var picked = List<Text>()
  for (tens, units) in typing {
    press_all(tab, "{tens} {units}")
    if writable.has("{tens}{units}") { picked = ["{tens}{units}"] }
    expect tab.texts(css("[aria-pressed=true]")) == picked
  }
}
