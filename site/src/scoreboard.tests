import test_tabs { css, open_tab }
import ./page_steps { click_square, play_moves }
import ./samples { short_game }

with test_tabs

test "the score, the misses and the bird all keep pace with the game" {
  tab = open_tab("/?seed=fern")
  expect tab.texts(css(".lane .points")) == ["0", "0 of 37"]
  play_moves(tab, short_game[..8])
  expect tab.texts(css("#score")) == ["9"] and tab.count(css(".miss.taken")) == 2

  // By now the bird has written eight numbers, and bridged 35 and 45 for two more.
  expect tab.texts(css(".lane .points")) == ["9", "10 of 37"]
  expect (tab.attribute(css(".bird .so-far"), "style") else "").contains("27%")
}

test "the miss risk follows the pencil" {
  tab = open_tab("/?seed=fern")
  play_moves(tab, short_game[..8])

  // Only 56, 62 and 65 fit, and 54 of the 216 rolls offer one. Without 62, that's 30.
  expect tab.texts(css("#risk")) == ["75%"]
  tab.click("62")
  click_square(tab, 4)
  expect tab.texts(css("#risk")) == ["86%"] and tab.texts(css("#score")) == ["9"]
}
