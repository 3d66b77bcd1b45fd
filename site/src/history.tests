import json
import test_tabs { css, open_tab, role }
import ./journal { Entry, Journal }
import ./page_steps {
  inked, is_in_view, open_saved, phone, play_moves, resize_to, write_any_number,
}
import ./samples { short_game }

with test_tabs

test "the list says so when it's empty" {
  tab = open_tab("/")
  tab.click("My games")
  expect tab.is_visible("Once you write a number, your game will be kept here.")
}

test "games are listed newest first, and each one's link goes back to it" {
  tab = open_tab("/?seed=fern")
  play_moves(tab, short_game)
  tab.visit("/?seed=newt")
  write_any_number(tab)
  tab.click("My games")
  expect tab.texts(css("tbody td, tbody th"))
    == ["newt", "unfinished", "Remove", "fern", "10", "View Remove"]
  tab.click(role(:link, "fern"))
  expect inked(tab) == "54 55 61 62 63 64 66" and tab.count(css("dialog")) == 0
}

test "on a phone, long seeds leave the scores in view" {
  set_time_limit(120s)
  tab = open_tab("/?seed=fern")
  resize_to(tab, phone)
  play_moves(tab, [:write(54, 0), :write(66, 1)])
  for seed in [
    "the-long-and-winding-worm-that-lives-under-our-compost-heap",
    "donaudampfschifffahrtsgesellschaftskapitaenswitwe",
  ] {
    tab.visit("/?seed={seed}")
    write_any_number(tab)
  }

  tab.click("My games")
  expect tab.texts(css("tbody tr > :nth-child(2)")) == ["unfinished", "unfinished", "2"]
  expect is_in_view(tab, "tbody tr > *", phone)
}

test "no seed makes the page or its list of games scroll sideways" {
  set_time_limit(120s)
  seed = "{each("w", "worm-", "虫", "🪱").repeat(each(12, 300))}1"
  entries = [Entry { seed, moves: "" }, Entry { seed: "fern", moves: "54a66b", best: 2 }]
  tab = open_saved(seed.percent_encode(), json.encode(Journal { entries }))
  tab.click("My games")
  expect tab.is_visible("View the best game on fern")
  for width in [320, phone.width, 1280] {
    tab.resize(width, phone.height)
    expect not tab.overflows_horizontally(css("html, dialog, div:has(> table)"))
  }
}

test "at any width, a row's buttons are whole, inside their cell" {
  set_time_limit(120s)
  tab = open_saved("newt", `{"entries":[{"seed":"fern","moves":"54a66b","best":2}]}`)
  tab.click("My games")
  for width in [320, phone.width, 480, 481, 1280] {
    tab.resize(width, phone.height)
    cell = tab.bounding_box(css("tbody tr > :last-child"))
    boxes = tab.bounding_boxes(css("tbody button"))
    expect boxes.size == 2 and boxes.all(box => cell.x <= box.x <= cell.x + cell.width - box.width)
  }
}
