import random
import test_tabs { BrowserTab, css, open_tab, wait }
import ./paper { paper_after }
import ./page_steps {
  click_square, inked, open_saved, play_moves, save_of, saved_text, steps_marked, view_best,
}
import ./samples { fern, short_game }

with test_tabs

fn press_all(tab: BrowserTab, keys: Str) {
  for key in keys.split(' ') { tab.press(key) }
}

test "turns can be played by keys alone, and the pencil stops at the edge" {
  tab = open_tab("/?seed=fern")
  press_all(tab, "3 4 left left left left")
  expect steps_marked(tab, "picked") == [14]
  press_all(tab, "enter up up right down 6 4")
  expect inked(tab) == "34" and steps_marked(tab, "picked") == [18]
  tab.press("enter")
  expect inked(tab) == "34 64"
}

test "a number that wasn't rolled can't be typed, and Escape rubs the pencil out" {
  tab = open_tab("/?seed=fern")
  press_all(tab, "4 3 1 1 down")
  expect tab.is_visible("Write 43")
  tab.press("escape")
  expect tab.count(css(".picked, [aria-pressed=true]")) == 0
}

test "M takes a miss only when the roll is one" {
  tab = open_tab("/?seed=fern")
  tab.press("m")
  expect tab.is_visible("Roll 1")
  play_moves(tab, short_game[..5])
  tab.press("m")
  expect tab.is_visible("Roll 7")
}

test "keys in a dialog don't reach the game" {
  tab = open_tab("/?seed=fern")
  play_moves(tab, short_game[..5])
  tab.click("New game")
  press_all(tab, "m escape")
  expect tab.is_visible("Roll 6")
}

// The second roll offers 46, 64 and 66, and 46 has no place.
test "a number that's typed after one that was refused is the one that's picked" {
  tab = open_tab("/?seed=fern")
  play_moves(tab, short_game[..1])
  press_all(tab, "4 6 6 4")
  expect tab.texts(css("[aria-pressed=true]")) == ["64"]
}

test "the pencil has the last number typed that could be written" {
  set_time_limit(120s)
  earlier = short_game[..each(0..3)]
  choices = paper_after(earlier).choices(fern().roll(earlier.size))
  tab = open_tab("/?seed=fern")
  play_moves(tab, earlier)
  var rng = random.new(earlier.size), picked = List<Text>()
  for _ in 0..200 {
    typed = rng.below(100)
    press_all(tab, "{typed / 10} {typed % 10}")
    if choices.any(((number, _)) => number == typed) { picked = ["{typed}"] }
    expect tab.texts(css("[aria-pressed=true]")) == picked
  }
}

test "a stray digit doesn't swallow the next key, and is forgotten after it or after a pause" {
  tab = open_tab("/?seed=fern")
  press_all(tab, "1 down 4 5")
  expect tab.is_visible("Write 45")
  tab.press("3")
  wait(2s)
  press_all(tab, "5 4")
  expect tab.is_visible("Write 54")
}

fn hold(tab: BrowserTab, key: Str) {
  tab.key_down(key)
  for _ in 0..10 { tab.key_repeat(key) }

  tab.key_up(key)
}

// After 43 and 46, the next three rolls all miss.
test "holding M takes one miss, and each new press takes another" {
  tab = open_tab("/?seed=fern")
  play_moves(tab, [:write(43, 0), :write(46, 24)])
  hold(tab, "m")
  expect tab.count(css(".miss.taken")) == 1 and tab.is_visible("Roll 4")
  press_all(tab, "m m")
  expect tab.texts(css(".ending h2, .total")) == ["That's three misses", "2 points"]
}

// Misses come next in both games: at once, or as soon as 46 is written in the last square.
test "a key that's held makes just the moves that a short press would, wherever the focus is" {
  set_time_limit(120s)
  (moves, focus) = each(("43a46y", ".go"), ("43a", ".go"), ("43a", "#square-24"))
  key = each("m", "enter", "space")
  saves = [false, true].map(is_held => {
    tab = open_saved("fern", save_of("fern", moves), browser: "{is_held}")
    press_all(tab, "4 6")
    if focus == ".go" { click_square(tab, 24) }
    tab.focus(css(focus))
    if is_held { hold(tab, key) } else { tab.press(key) }
    saved_text(tab)
  })

  expect saves[1] == saves[0]
}

test "an arrow that's held goes on steering" {
  tab = open_tab("/?seed=fern")
  hold(tab, "left")
  expect steps_marked(tab, "picked") == [14]
}

test "an Escape that's held on from going over a game doesn't rub out the pencil" {
  best = `"best":2,"earlier_best":{"moves":"54a66b"}`
  tab = open_saved("fern", `{"entries":[{"seed":"fern","moves":"",` + best + `}]}`)
  click_square(tab, 5)
  view_best(tab, "fern")
  tab.click("Go over it")
  hold(tab, "escape")
  expect not tab.is_visible("Going over it") and steps_marked(tab, "picked") == [5]
}
