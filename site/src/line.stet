// The grid, and the line that winds through it.
import random { Rng }

pub const side = 5
pub const square_count = side * side

// How many changes a new line goes through. Altering this alters every seed's line.
const wriggle_count = 400

pub type Coordinate = Int where 0 <= it < side
pub data Square { row: Coordinate, column: Coordinate }

// A place along the line, from 0 at the tail to 24 at the head.
pub type Step = Int where 0 <= it < square_count

pub fn are_side_by_side(a: Square, b: Square) -> Bool {
  // They share an edge, so they're next to each other in one row or in one column.
  spec in_a_row = a.row == b.row and (a.column == b.column + 1 or b.column == a.column + 1)
  spec in_a_column = a.column == b.column and (a.row == b.row + 1 or b.row == a.row + 1)
  claim result == (in_a_row or in_a_column)

  (a.row - b.row).abs() + (a.column - b.column).abs() == 1
}

pub type Line { pub readonly squares: List<Square> }
  claim @squares.size == square_count
  // The line visits every square exactly once.
  claim every square: Square { @squares.has(square) }
  claim every later in 0..square_count {
    every earlier in 0..later { @squares[earlier] != @squares[later] }
  }
  // It never jumps, and never cuts a corner.
  claim every step in 1..square_count { are_side_by_side(@squares[step - 1], @squares[step]) }

// The line that runs along the top row, back along the second, and so on.
pub fn Line.zigzag() -> Line {
  Line { squares: List.filled_by(square_count, step => zigzag_square(step)) }
}

fn zigzag_square(step: Step) -> Square {
  (row, along) = (step / side, step % side)
  Square { row, column: if row % 2 == 0 { along } else { side - 1 - along } }
}

// Lets a zigzag wriggle at random, and keeps the twistiest shape that it passes through.
pub fn Line.winding(edit rng: Rng) -> Line {
  var line = Line.zigzag(), twistiest = Line.zigzag()
  for _ in 0..wriggle_count {
    if rng.below(2) == 0 { line.reverse_before(square_count) }
    line.wriggle(edit rng)
    if line.bend_count() >= twistiest.bend_count() { twistiest = line }
  }

  twistiest
}

// Joins the tail to a square beside it, and cuts the loop that this makes to get a new tail.
fn Line.wriggle(edit self, edit rng: Rng) {
  beside_tail = all_steps().filter(step => are_side_by_side(@squares[0], @squares[step]))
  if rng.choice(beside_tail) is some(step) { @reverse_before(step) }
}

fn Line.reverse_before(edit self, end: Int) {
  proved require 0 <= end <= square_count
  proved require end == square_count or are_side_by_side(@squares[0], @squares[end])

  @squares[..end].reverse()
}

fn Line.bend_count(self) -> Int {
  var bends = 0
  for step in 2..square_count {
    (before, after) = (@squares[step - 2], @squares[step])
    if before.row != after.row and before.column != after.column { bends += 1 }
  }

  bends
}

// The step that's this far from another on the grid, or none if that's over the edge.
pub fn Line.step_beside(self, step: Step, down: Int, across: Int) -> Step? {
  row = try Coordinate.of(@squares[step].row + down)
  column = try Coordinate.of(@squares[step].column + across)
  Step.of(try @squares.find(Square { row, column }))
}

pub fn all_steps() -> List<Step> {
  claim every step: Step { result.has(step) }

  List.filled_by(square_count, step => step)
}
