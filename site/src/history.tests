import test_tabs { css, open_tab, role }
import ./playing { inked, play_moves }
import ./samples { short_game }

with test_tabs

test "the list says so when it's empty" {
  tab = open_tab("/")
  tab.click("My games")
  expect tab.is_visible("Once you write a number, your game will be kept here.")
}

test "games are listed newest first, and each one's link goes back to it" {
  tab = open_tab("/?seed=fern")
  play_moves(tab, short_game)
  tab.visit("/?seed=newt")
  tab.click(css(".offer:first-child"))
  tab.double_click(css("#square-5"))
  tab.click("My games")
  expect tab.texts(css("tbody td, tbody th")) == ["newt", "unfinished", "fern", "10"]
  tab.click(role(:link, "fern"))
  expect inked(tab) == "54 55 61 62 63 64 66" and tab.count(css("dialog")) == 0
}
