// A sheet scores for each number on it, and for each bridge whose last digits match.
import ./dice { Number }
import ./line { Line, Step, are_side_by_side, square_count }
import ./sheet { Sheet, could_become }

// Two squares that are side by side on the grid, but don't follow each other on the line.
pub data Bridge { earlier: Step, later: Step } where earlier < later

pub data Score { numbers: Int, bridges: Int }

pub fn Score.total(self) -> Int { @numbers + @bridges }

spec fn is_bridge(line: Line, pair: Bridge) -> Bool {
  (a, b) = (line.squares[pair.earlier], line.squares[pair.later])
  pair.later > pair.earlier + 1 and are_side_by_side(a, b)
}

// The rule for scoring.
pub spec fn is_score_due(score: Score, line: Line, sheet: Sheet) -> Bool {
  (written, bonus) = (sheet.numbers.count(entry => entry is not none), bonus_due(line, sheet))
  score.numbers == written and score.bridges == bonus and score.total() == written + bonus
}

// This goes over each pair of squares once, and uses no list of bridges.
spec fn bonus_due(line: Line, sheet: Sheet) -> Int {
  range_list(0, square_count).sum(later => bonus_back_from(line, sheet, later))
}

spec fn bonus_back_from(line: Line, sheet: Sheet, later: Int) -> Int {
  range_list(0, later).sum(earlier => bonus_between(line, sheet, earlier, later))
}

spec fn bonus_between(line: Line, sheet: Sheet, earlier: Int, later: Int) -> Int {
  if not (0 <= earlier and earlier + 1 < later < square_count) { return 0 }
  if not are_side_by_side(line.squares[earlier], line.squares[later]) { return 0 }
  earned_by(Bridge { earlier, later }, sheet)
}

spec fn earned_by(bridge: Bridge, sheet: Sheet) -> Int {
  low = sheet.numbers[bridge.earlier] else return 0
  high = sheet.numbers[bridge.later] else return 0
  if low % 10 != high % 10 { return 0 }
  steps_apart = bridge.later - bridge.earlier
  if steps_apart <= 5 { 2 } else if steps_apart <= 11 { 3 } else { 5 }
}

pub fn bridges_of(line: Line) -> List<Bridge> {
  claim every pair: Bridge { result.has(pair) == is_bridge(line, pair) }
  claim result.all_distinct(bridge => bridge)
  claim every sheet: Sheet {
    result.sum(it => earned_by(it, sheet)) == bonus_due(line, sheet)
  }

  var bridges = List<Bridge>()
  for later, square in line.squares {
    invariant every sheet: Sheet {
      bridges.sum(it => earned_by(it, sheet))
        == range_list(0, later).sum(it => bonus_back_from(line, sheet, it))
    }

    for earlier in 0..later {
      // This shows that the call returns, which a game's claims rely on.
      invariant bridges.size <= later * square_count + earlier
      invariant every sheet: Sheet {
        bridges.sum(it => earned_by(it, sheet))
          == range_list(0, later).sum(it => bonus_back_from(line, sheet, it))
            + range_list(0, earlier).sum(it => bonus_between(line, sheet, it, later))
      }

      invariant bridges.all_distinct(bridge => bridge)
      invariant every pair: Bridge {
        is_passed = pair.later < later or (pair.later == later and pair.earlier < earlier)
        bridges.has(pair) == (is_bridge(line, pair) and is_passed)
      }

      if later - earlier > 1 and are_side_by_side(line.squares[earlier], square) {
        bridges.push(Bridge { earlier, later })
      }
    }
  }

  bridges
}

fn Bridge.span(self) -> Int { @later - @earlier }

pub fn Bridge.points(self) -> Int { points_for_span(@span()) }

table points_for_span(span: Int) -> Int {
  0..=5  => 2
  6..=11 => 3
  else   => 5
}

pub fn last_digit(number: Number) -> Int { number % 10 }

pub fn Bridge.is_matched(self, sheet: Sheet) -> Bool {
  low = sheet.numbers[@earlier] else return false
  high = sheet.numbers[@later] else return false
  last_digit(low) == last_digit(high)
}

pub type BridgeState = open | matched | lost

// A bridge is open for as long as some pair of numbers could still match across it.
pub fn Bridge.state(self, sheet: Sheet) -> BridgeState {
  claim (result == :matched) == (earned_by(self, sheet) > 0)

  // It's lost exactly when it would earn nothing, whatever else was written.
  claim (result == :lost) == not could_earn(self, sheet)

  if @is_matched(sheet) { return :matched }
  (lows, highs) = (possible_at(sheet, @earlier), possible_at(sheet, @later))
  can_match = lows.any(low => highs.any(high => low < high and last_digit(low) == last_digit(high)))
  prove every low in lows {
    every high in highs {
      if low < high and low % 10 == high % 10 { could_earn(self, sheet) }
    }
  } by {
    both_ends_can_be_written(self, sheet, low, high)
  }

  if can_match { :open } else { :lost }
}

spec fn could_earn(bridge: Bridge, sheet: Sheet) -> Bool {
  any other: Sheet { could_become(sheet, other) and earned_by(bridge, other) > 0 }
}

spec fn could_hold(sheet: Sheet, number: Number, step: Step) -> Bool {
  sheet.numbers[step] == number or sheet.fits(number, step)
}

proof fn both_ends_can_be_written(bridge: Bridge, sheet: Sheet, low: Number, high: Number) {
  require could_hold(sheet, low, bridge.earlier) and could_hold(sheet, high, bridge.later)
  require low < high and low % 10 == high % 10
  claim could_earn(bridge, sheet)

  with_low = if sheet.fits(low, bridge.earlier) { sheet.after(low, bridge.earlier) } else { sheet }
  with_both = if with_low.fits(high, bridge.later) {
    with_low.after(high, bridge.later)
  } else {
    with_low
  }

  prove could_become(sheet, with_both) and earned_by(bridge, with_both) > 0
}

fn possible_at(sheet: Sheet, step: Step) -> List<Number> {
  claim every number: Number { result.has(number) == could_hold(sheet, number, step) }

  if sheet.numbers[step] is some(number) { [number] } else { sheet.candidates(step) }
}

pub fn score_of(sheet: Sheet, bridges: [Bridge]) -> Score {
  claim result.numbers == sheet.numbers.count(entry => entry is not none)
  claim result.bridges == bridges.sum(bridge => earned_by(bridge, sheet))
  claim if sheet.numbers.all(entry => entry is none) { result == Score { numbers: 0, bridges: 0 } }

  matched = bridges.filter(bridge => bridge.is_matched(sheet))
  Score { numbers: sheet.written_count(), bridges: matched.sum(bridge => bridge.points()) }
}

// Nobody loses by writing a number: it gains a point, and takes no bonus away.
pub proof fn writing_always_gains(sheet: Sheet, bridges: [Bridge], number: Number, step: Step) {
  require sheet.fits(number, step)

  spec written = sheet.after(number, step)
  claim score_of(written, bridges).numbers == score_of(sheet, bridges).numbers + 1
  claim score_of(written, bridges).bridges >= score_of(sheet, bridges).bridges
}
