// A sheet scores for each number on it, and for each bridge whose last digits match.
import ./dice { Number }
import ./line { Line, Step, are_side_by_side, square_count }
import ./sheet { Sheet }

// Two squares that are side by side on the grid, but don't follow each other on the line.
pub data Bridge { earlier: Step, later: Step }

pub data Score { numbers: Int, bridges: Int }

pub fn Score.total(self) -> Int { @numbers + @bridges }

spec fn is_bridge(line: Line, pair: Bridge) -> Bool {
  (a, b) = (line.squares[pair.earlier], line.squares[pair.later])
  pair.later > pair.earlier + 1 and are_side_by_side(a, b)
}

pub fn bridges_of(line: Line) -> List<Bridge> {
  claim every pair: Bridge { result.has(pair) == is_bridge(line, pair) }
  claim result.all_distinct(bridge => bridge)

  var bridges = List<Bridge>()
  for later, square in line.squares {
    for earlier in 0..later {
      invariant bridges.all_distinct(bridge => bridge)
      invariant every pair: Bridge {
        is_passed = pair.later < later or (pair.later == later and pair.earlier < earlier)
        bridges.has(pair) == (is_bridge(line, pair) and is_passed)
      }

      if later - earlier > 1 and are_side_by_side(line.squares[earlier], square) {
        bridges.push(Bridge { earlier, later })
      }
    }
  }

  bridges
}

fn Bridge.span(self) -> Int { @later - @earlier }

pub fn Bridge.points(self) -> Int { points_for_span(@span()) }

table points_for_span(span: Int) -> Int {
  0..=5  => 2
  6..=11 => 3
  else   => 5
}

pub fn last_digit(number: Number) -> Int { number % 10 }

pub fn Bridge.is_matched(self, sheet: Sheet) -> Bool {
  low = sheet.numbers[@earlier] else return false
  high = sheet.numbers[@later] else return false
  last_digit(low) == last_digit(high)
}

pub type BridgeState = open | matched | lost

// A bridge is open for as long as some pair of numbers could still match across it.
pub fn Bridge.state(self, sheet: Sheet) -> BridgeState {
  if @is_matched(sheet) { return :matched }
  (lows, highs) = (possible_at(sheet, @earlier), possible_at(sheet, @later))
  can_match = lows.any(low => highs.any(high => low < high and last_digit(low) == last_digit(high)))
  if can_match { :open } else { :lost }
}

fn possible_at(sheet: Sheet, step: Step) -> List<Number> {
  if sheet.numbers[step] is some(number) { [number] } else { sheet.candidates(step) }
}

pub fn score_of(sheet: Sheet, bridges: [Bridge]) -> Score {
  matched = bridges.filter(bridge => bridge.is_matched(sheet))
  Score { numbers: sheet.written_count(), bridges: matched.sum(bridge => bridge.points()) }
}
