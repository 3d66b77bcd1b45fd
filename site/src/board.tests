import test_tabs { css, open_tab }
import ./page_steps { play_moves }
import ./samples { short_game }

with test_tabs

test "each square lies on the drawn line, at its own place along it" {
  tab = open_tab("/?seed=fern")
  board = tab.bounding_box(css(".board"))
  centers = List.filled_by(25, step => {
    square = tab.bounding_box(css("#square-{step}"))
    x = (square.x + square.width / 2.0 - board.x) * 500.0 / board.width
    y = (square.y + square.height / 2.0 - board.y) * 500.0 / board.height
    "{x.to_fixed(0)} {y.to_fixed(0)}"
  })

  expect tab.attribute(css(".belly"), "points") == centers.join(", ")
}

test "the arrows lead from the tail to the head" {
  tab = open_tab("/?seed=fern")
  expect tab.texts(css("#square-0, #square-24")) == ["low", "high"]
  expect tab.count(css(".arrow[transform='translate(300 250) rotate(0)']")) == 1
  expect tab.count(css(".arrow[transform='translate(450 100) rotate(270)']")) == 1
  expect tab.count(css("[transform='translate(450 50)'] .eye")) == 2
}

test "the worm frowns at a miss, and is uneasy with only one to go" {
  tab = open_tab("/?seed=fern")
  expect tab.attribute(css(".mouth"), "d") == Mood.happy.mouth
  play_moves(tab, short_game[..5])
  expect tab.attribute(css(".mouth"), "d") == Mood.glum.mouth
  play_moves(tab, short_game[5..7])
  expect tab.attribute(css(".mouth"), "d") == Mood.uneasy.mouth
}
