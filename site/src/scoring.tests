import random
import ./samples { sheet_with }

// A zigzag's steps are laid out like this.
//   0 1 2 3 4
//   9 8 7 6 5
//   10 …

test "a zigzag has a bridge between rows wherever it doesn't turn" {
  from_top_row = bridges_of(Line.zigzag()).filter(bridge => bridge.earlier < 5)
  expect from_top_row.map(it => "{it.earlier}-{it.later}: {it.points()}")
    == ["3-6: 2", "2-7: 2", "1-8: 3", "0-9: 3"]
}

// The grid has 40 inner edges, and the line crosses 24 of them.
test "every line has 16 bridges" {
  var rng = random.new(each(0..10))
  expect bridges_of(Line.winding(edit rng)).size == 16
}

expect [3, 5, 7, 11, 13, 23].map(points_for_span) == [2, 2, 3, 3, 5, 5]

test "only last digits that match across a bridge earn a bonus" {
  // 0-9 and 3-6 match. 2-7 doesn't, and 6 and 7 follow each other on the line.
  sheet = sheet_with([(0, 12), (2, 31), (3, 34), (6, 44), (7, 54), (9, 62)])
  expect score_of(sheet, bridges_of(Line.zigzag())) == Score { numbers: 6, bridges: 5 }
}

test "matching first digits earn nothing" {
  expect score_of(sheet_with([(3, 31), (6, 35)]), bridges_of(Line.zigzag())).total() == 2
}

test "a bridge is lost once no two numbers could match across it" {
  bridge = Bridge { earlier: 3, later: 6 }
  expect bridge.state(sheet_with([(3, 31), (6, 41)])) == :matched
  expect bridge.state(sheet_with([(3, 31), (7, 42)])) == :open
  expect bridge.state(sheet_with([(3, 31), (7, 41)])) == :lost
  expect bridge.state(sheet_with([(2, 31), (7, 43)])) == :open
  expect bridge.state(sheet_with([(2, 31), (7, 42)])) == :lost
}
