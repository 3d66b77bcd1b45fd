import test_tabs { css, open_tab }
import ./page_steps { click_square, inked, phone, play_moves, resize_to, steps_marked }
import ./samples { short_game }

with test_tabs

test "a number is pencilled in by one click, can be moved, and is written by a second" {
  tab = open_tab("/?seed=fern")
  tab.click("43")
  click_square(tab, 12)
  click_square(tab, 13)
  expect inked(tab) == "" and tab.texts(css("#square-13")) == ["43"]
  click_square(tab, 13)
  expect tab.attribute(css("#square-13"), "aria-label") == "Square 14, has 43"
}

test "the square can be picked before the number" {
  tab = open_tab("/?seed=fern")
  play_moves(tab, [:write(54, 17)])
  click_square(tab, 20)
  expect tab.texts(css(".unsuited")) == ["46"]
  tab.click("64")
  tab.click("Write 64")
  expect inked(tab) == "54 64"
}

test "a number that would break the order is refused, with the reason" {
  tab = open_tab("/?seed=fern")
  play_moves(tab, [:write(54, 17)])
  tab.click("64")
  tab.double_click(css("#square-3"))
  expect tab.texts(css(".guidance")) == ["64 can't go there. That square takes 11–53."]
  expect inked(tab) == "54" and tab.is_disabled("Write")
}

test "the squares that a number fits are lit, or dashed if it would waste some" {
  tab = open_tab("/?seed=fern")
  play_moves(tab, [:write(54, 17)])
  tab.click("64")
  expect steps_marked(tab, "roomy") == [22, 23]
  expect steps_marked(tab, "tight") == [18, 19, 20, 21, 24]
}

test "squares aren't shaded as dead until the number that kills them is written" {
  tab = open_tab("/?seed=fern")
  play_moves(tab, [:write(45, 10)])
  tab.click("46")
  click_square(tab, 13)
  expect steps_marked(tab, "doomed") == [11, 12] and steps_marked(tab, "dead") == []
  tab.click("Write 46")
  expect steps_marked(tab, "doomed") == [] and steps_marked(tab, "dead") == [11, 12]
}

test "each square and bridge shows what it has, or can still get" {
  tab = open_tab("/?seed=fern")
  play_moves(tab, short_game[..5])
  shown = tab.texts(css(".square"))
  expect shown[..11]
    == ["54", "55–56", "55–56", "61", "only 62", "63", "", "64", "only 65", "66", ""]
  expect steps_marked(tab, "dead") == all_steps().filter(step => step == 6 or step >= 10)
  expect tab.texts(css(".bridge.matched")) == ["3"] and tab.count(css(".bridge.lost")) == 15
}

test "a square that would complete bridges shows their bonus" {
  tab = open_tab("/?seed=fern")
  play_moves(tab, [:write(34, 7), :write(64, 19)])
  tab.click("14")
  expect tab.texts(css("#square-0 .bonus")) == ["+8"] and tab.count(css(".bonus")) == 1
  tab.click("16")
  expect tab.count(css(".bonus")) == 0
}

test "a bridge lights up under the pencil, and goes out if the pencil moves" {
  tab = open_tab("/?seed=fern")
  play_moves(tab, short_game[..1])
  tab.click("64")
  click_square(tab, 7)
  expect tab.texts(css(".bridge.matched")) == ["3"]
  click_square(tab, 8)
  expect tab.count(css(".bridge.matched")) == 0
}

test "a square that takes just one number says so, inside its own outline" {
  tab = open_tab("/?seed=fern")
  resize_to(tab, phone)
  play_moves(tab, [:write(53, 18), :write(64, 22), :write(14, 1), :write(66, 24)])
  expect tab.texts(css("#square-23")) == ["only 65"]
  expect not tab.overflows_horizontally(css(".spot"))
}
