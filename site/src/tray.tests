import test_tabs { css, open_tab }
import ./page_steps { inked, play_moves }
import ./samples { short_game }

with test_tabs

test "the dice show the roll, and its numbers are on offer" {
  tab = open_tab("/?seed=fern")
  expect [1, 2, 3].map(n => tab.count(css(".die:nth-child({n}) circle"))) == [4, 3, 5]
  expect tab.texts(css(".offer")) == ["34", "35", "43", "45", "53", "54"]
  play_moves(tab, short_game[..1])
  expect tab.is_visible("Roll 2") and tab.texts(css(".offer")) == ["46", "64", "66"]
  expect inked(tab) == "54"
}

test "a new turn starts with nothing picked, and a number with no place can't be picked" {
  tab = open_tab("/?seed=fern")
  play_moves(tab, short_game[..1])
  expect tab.is_disabled("Write") and tab.count(css(".picked")) == 0
  expect tab.texts(css(".offer:disabled")) == ["46"]
}

test "a miss is offered only when nothing fits" {
  tab = open_tab("/?seed=fern")
  play_moves(tab, short_game[..4])
  expect tab.texts(css(".offer:enabled")) == ["63"] and not tab.is_visible("Take the miss")
  play_moves(tab, short_game[4..5])
  expect tab.count(css(".offer:enabled")) == 0 and tab.is_visible("Take the miss")
}

test "a double click takes one miss, though the next roll misses too" {
  tab = open_tab("/?seed=fern")
  play_moves(tab, short_game[..5])
  tab.double_click("Take the miss")
  expect tab.is_visible("Roll 7")
}
