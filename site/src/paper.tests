// The game as it would be played on paper: a slow model, written from the README's rules. It calls
// none of the rules' code, and finds most answers by trying everything.
import random
import ./dice { Number, Roll }
import ./game { Move }
import ./line { Line, Step }
import ./seed { Seed }

pub const steps: List<Step> = List.filled_by(25, step => step)
const rollable: List<Number> = List.filled_by(100, it => it).filter_map(it => Number.of(it))

pub data Paper { entries: List<Number?> = List.filled(25, none) }

pub fn spelled_by(roll: Roll) -> List<Number> {
  (a, b, c) = (roll.first, roll.second, roll.third)
  pairs = [(a, b), (b, a), (a, c), (c, a), (b, c), (c, b)]
  rollable.filter(number => pairs.any(((tens, units)) => number == 10 * tens + units))
}

pub fn paper_after(moves: [Move]) -> Paper {
  var paper = Paper {}
  for move in moves {
    if move is :write(number, step) { paper.entries[step] = number }
  }

  paper
}

pub fn Paper.plus(self, number: Number, step: Step) -> Paper {
  var paper = self
  paper.entries[step] = number
  paper
}

pub fn Paper.written(self) -> List<Number> { @entries.filter_map(entry => entry) }

pub fn Paper.takes(self, number: Number, step: Step) -> Bool {
  if @entries[step] is not none { return false }
  written = @plus(number, step).written()
  for at in 1..written.size {
    if written[at - 1] >= written[at] { return false }
  }

  true
}

pub fn Paper.choices(self, roll: Roll) -> List<(Number, Step)> {
  spelled_by(roll).flat_map(number => {
    steps.filter(step => @takes(number, step)).map(step => (number, step))
  })
}

pub fn Paper.could_hold(self, step: Step) -> List<Number> {
  rollable.filter(number => @entries[step] == number or @takes(number, step))
}

pub fn Paper.dead(self) -> List<Step> { steps.filter(step => @could_hold(step).is_empty()) }

// Goes from tail to head, keeping the most squares that can be filled with each last number.
pub fn Paper.wasted(self) -> Int {
  var most = List.filled(67, -99)
  most[0] = 0
  for entry in @entries {
    var next = if entry is none { copy most } else { List.filled(67, -99) }
    for number in rollable.filter(it => entry is none or entry == it) {
      for lower in 0..number { next[number] = max(next[number], most[lower] + 1) }
    }

    most = next
  }

  25 - (most.max() else panic("the list isn't empty"))
}

// How many of the 216 rolls would miss.
pub fn Paper.missing_rolls(self) -> Int {
  placeable = rollable.filter(number => steps.any(step => @takes(number, step)))
  var count = 0
  for first in 1..=6 {
    for second in 1..=6 {
      for third in 1..=6 {
        if not spelled_by(Roll { first, second, third }).any(it => placeable.has(it)) { count += 1 }
      }
    }
  }

  count
}

// Each bridge's two steps, in the order that the board draws them.
pub fn crossings(line: Line) -> List<(Step, Step)> {
  steps.flat_map(later => {
    steps
      .filter(earlier => {
        (a, b) = (line.squares[earlier], line.squares[later])
        later - earlier > 1 and (a.row - b.row).pow(2) + (a.column - b.column).pow(2) == 1
      })
      .map(earlier => (earlier, later))
  })
}

fn Paper.matches(self, earlier: Step, later: Step) -> Bool {
  @entries[earlier] is some(low) and @entries[later] is some(high) and (high - low) % 10 == 0
}

pub fn Paper.bridge_state(self, earlier: Step, later: Step) -> Text {
  if @matches(earlier, later) { return "matched" }
  for low in @could_hold(earlier) {
    half = @plus(low, earlier)
    if half.could_hold(later).any(high => half.plus(high, later).matches(earlier, later)) {
      return "open"
    }
  }

  "lost"
}

pub fn Paper.score(self, line: Line) -> Int {
  matched = crossings(line).filter(((earlier, later)) => @matches(earlier, later))
  @written().size + matched.sum(((earlier, later)) => match later - earlier {
    3 | 5 => 2
    7 | 9 | 11 => 3
    13 | 15 | 17 | 19 | 21 | 23 => 5
    else => panic("squares that touch are an odd number of steps apart")
  })
}

// Careless games are short and have many dead squares, and careful ones fill most of the sheet.
pub table Style | slips_in_ten: Int {
  careful       | 0
  uneven        | 2
  careless      | 10
}

pub fn drawn_seed(luck: Int) -> Seed { Seed.read("drawn {luck}") else panic("that is a seed") }

// The moves of a whole game.
pub fn drawn_moves(seed: Seed, style: Style, luck: Int) -> List<Move> {
  var rng = random.new(luck), moves = List<Move>()
  while moves.count(move => move is :miss) < 3 {
    paper = paper_after(moves)
    if paper.written().size + paper.dead().size == 25 { break }
    choices = paper.choices(seed.roll(moves.size))
    chosen: (Number, Step)? = if rng.below(10) < style.slips_in_ten {
      rng.choice(choices)
    } else {
      choices.min_by(((number, step)) => ((number - 11) * 24 - step * 55).abs())
    }

    moves.push(if chosen is some((number, step)) { :write(number, step) } else { :miss })
  }

  moves
}

test "the model gives the answers that were worked out by hand" {
  paper = paper_after([:write(15, 0), :write(22, 4), :write(23, 7), :write(63, 8)])
  expect paper.dead() == [5, 6] and paper.wasted() == 1 + 2 + 13
  expect [9, 4, 1].map(later => paper.bridge_state(0, later)) == ["open", "lost", "lost"]
  expect paper_after([:write(65, 0)]).missing_rolls() == 200
}
