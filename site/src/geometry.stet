// Where things go in the board's drawing, in which each square is 100 units wide.
import ./line { Line, Step, square_count }

pub data Point { x: Int, y: Int }

pub fn Point.text(self) -> Text { "{@x} {@y}" }

fn Point.toward(self, other: Point, percent: Int) -> Point {
  Point { x: @x + (other.x - @x) * percent / 100, y: @y + (other.y - @y) * percent / 100 }
}

pub fn center(line: Line, step: Step) -> Point {
  square = line.squares[step]
  Point { x: square.column * 100 + 50, y: square.row * 100 + 50 }
}

pub fn halfway(line: Line, from: Step, to: Step) -> Point {
  center(line, from).toward(center(line, to), 50)
}

// The direction from a square to one beside it, in degrees clockwise from the right.
pub fn heading(line: Line, from: Step, to: Step) -> Int {
  (a, b) = (center(line, from), center(line, to))
  if b.x > a.x { 0 } else if b.y > a.y { 90 } else if b.x < a.x { 180 } else { 270 }
}

// The SVG path of the part of the line that's inside one square.
pub fn segment_path(line: Line, step: Step) -> Text {
  enter = halfway(line, max(step - 1, 0), step)
  middle = center(line, step)
  leave = halfway(line, step, min(step + 1, square_count - 1))
  corner = "M{enter.text()} L{middle.text()} L{leave.text()}"

  // In a bend this curve is a quarter of a circle, which rounds off the inside.
  handles = "{enter.toward(middle, 55).text()} {leave.toward(middle, 55).text()}"
  "{corner} M{enter.text()} C{handles} {leave.text()}"
}
