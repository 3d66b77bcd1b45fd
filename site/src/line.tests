fn line_for(seed: Int) -> Line {
  var rng = random.new(seed)
  Line.winding(edit rng)
}

test "a zigzag turns round at the end of each row" {
  line = Line.zigzag()
  expect line.squares[4] == Square { row: 0, column: 4 }
  expect line.squares[5] == Square { row: 1, column: 4 }
  expect line.bend_count() == 8
}

test "a square is beside the four that share an edge with it" {
  middle = Square { row: 2, column: 2 }
  beside = Line.zigzag().squares.filter(square => are_side_by_side(middle, square))
  expect beside.map(square => "{square.row},{square.column}") == ["1,2", "2,1", "2,3", "3,2"]
}

test "a winding line bends in more than half of its squares" {
  expect line_for(each(0..40)).bend_count() > 12
}

test "seeds seldom share a line" {
  expect Set.of(List.filled_by(40, seed => line_for(seed).squares)).size >= 30
}
