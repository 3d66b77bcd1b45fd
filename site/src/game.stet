// One game, from its first roll to its end.
import ./dice { Number, Roll, offers, roll_offering }
import ./line { Line, Step }
import ./scoring { Bridge, Score, bridges_of, is_score_due, score_of }
import ./seed { Seed }
import ./sheet { Sheet }

pub const miss_limit = 3

pub type Move = write(number: Number, step: Step) | miss

pub type Game {
  pub readonly seed: Seed,
  pub readonly line: Line,
  pub readonly bridges: List<Bridge>,
  pub readonly sheet: Sheet,
  pub readonly moves: List<Move>,
}
  claim @moves.count(move => move is :miss) <= 3
  // The line is the seed's, and the bridges are that line's.
  claim @line == @seed.line()
  claim @bridges == bridges_of(@line)
  // The sheet is what the moves wrote, and nothing else.
  claim is_written_by(@sheet, @moves)
  // Every move kept the rules, with its own turn's dice.
  claim every turn, move in @moves { keeps_the_rules(move, @seed.roll(turn), @moves[..turn]) }
  // No move came after the end.
  claim every turn in 0..@moves.size { not have_ended(@moves[..turn]) }

// What these moves leave in a square that began empty.
spec fn written_at(moves: [Move], step: Step) -> Number? {
  last = moves.last() else return none
  if last is :write(number, target) and target == step { return number }
  written_at(moves[..moves.size - 1], step)
}

pub spec fn is_written_by(sheet: Sheet, moves: [Move]) -> Bool {
  every step: Step { sheet.numbers[step] == written_at(moves, step) }
}

spec fn fits_after(moves: [Move], number: Number, step: Step) -> Bool {
  every other: Step {
    if written_at(moves, other) is some(written) {
      (other < step and written < number) or (other > step and written > number)
    }
  }
}

spec fn keeps_the_rules(move: Move, roll: Roll, earlier: [Move]) -> Bool {
  match move {
    :write(number, step) => offers(roll, number) and fits_after(earlier, number, step)
    :miss => every number: Number {
      every step: Step {
        not (offers(roll, number) and fits_after(earlier, number, step))
      }
    }
  }
}

spec fn have_ended(moves: [Move]) -> Bool {
  moves.count(move => move is :miss) == 3 or every number: Number {
    every step: Step { not fits_after(moves, number, step) }
  }
}

pub fn Game.new(seed: Seed) -> Game {
  claim result.seed == seed and result.line == seed.line() and result.moves.is_empty()
  claim every step: Step { result.sheet.numbers[step] is none }

  line = seed.line()
  Game { seed, bridges: bridges_of(line), line, sheet: Sheet(), moves: [] }
}

pub fn Game.roll(self) -> Roll { @seed.roll(@moves.size) }

pub fn Game.misses(self) -> Int { @moves.count(move => move is :miss) }

pub fn Game.score(self) -> Score {
  claim is_score_due(result, @line, @sheet)

  score_of(@sheet, @bridges)
}

// The sheet as it stood after this many rolls.
pub fn Game.sheet_after(self, turns: Size) -> Sheet {
  claim is_written_by(result, @moves[..min(turns, @moves.size)])
  claim if turns >= @moves.size { result == @sheet }
  claim never panics

  var sheet = Sheet()
  for turn, move in @moves[..min(turns, @moves.size)] {
    invariant is_written_by(sheet, @moves[..turn])

    // The move kept the rules, so its number fits.
    prove keeps_the_rules(@moves[turn], @seed.roll(turn), @moves[..turn])
    if move is :write(number, step) { sheet.write(number, step) }
  }

  sheet
}

// The whole game as it stood after this many rolls.
pub fn Game.after(self, turns: Size) -> Game {
  claim result.seed == @seed and result.moves == @moves[..min(turns, @moves.size)]
  claim if turns < @moves.size { not result.is_over() and result.allows(@moves[turns]) }

  Game { ..self, sheet: @sheet_after(turns), moves: @moves[..min(turns, @moves.size)] }
}

pub fn Game.score_after(self, turns: Size) -> Score {
  claim is_score_due(result, @line, @sheet_after(turns))
  claim if turns == 0 { result.total() == 0 }
  claim if turns >= @moves.size { result == @score() }

  score_of(@sheet_after(turns), @bridges)
}

// On a finished sheet every roll would miss, so nobody is made to sit through them.
pub fn Game.is_over(self) -> Bool {
  claim result == (@misses() == 3 or @sheet.is_finished())
  claim result == have_ended(@moves)

  prove every number: Number {
    every step: Step {
      fits_after(@moves, number, step)
        == (offers(roll_offering(number), number) and @sheet.fits(number, step))
    }
  }

  @misses() >= miss_limit or @sheet.is_finished()
}

pub fn Game.is_under_way(self) -> Bool { not @is_over() and not @moves.is_empty() }

pub fn Game.allows(self, move: Move) -> Bool {
  claim result == (not @is_over() and keeps_the_rules(move, @roll(), @moves))

  prove every number: Number {
    every step: Step {
      fits_after(@moves, number, step) == @sheet.fits(number, step)
    }
  }

  if @is_over() { return false }
  match move {
    :write(number, step) => @roll().numbers().has(number) and @sheet.fits(number, step)
    :miss => @sheet.is_miss(@roll())
  }
}

spec fn can_write(game: Game, number: Number, step: Step) -> Bool {
  offers(game.roll(), number) and game.sheet.fits(number, step)
}

spec fn is_stuck(game: Game) -> Bool {
  every number: Number {
    every step: Step { not can_write(game, number, step) }
  }
}

// Returns false, and changes nothing, if the rules don't allow the move.
pub fn Game.play(edit self, move: Move) -> Bool {
  claim result
    == (not (old self).is_over() and match move {
      :write(number, step) => can_write(old self, number, step)
      :miss => is_stuck(old self)
    })

  claim if result { @moves == old @moves + [move] } else { identical(self, old self) }
  claim if result and move is :write(number, step) { @sheet.numbers[step] == number }

  claim every step: Step {
    is_target = move is :write(_, target) and target == step
    is_target or @sheet.numbers[step] == (old @sheet).numbers[step]
  }

  // No move rubs out a number, or changes the line or the seed.
  claim every step: Step {
    (old @sheet).numbers[step] is none or @sheet.numbers[step] == (old @sheet).numbers[step]
  }

  claim @seed == old @seed and @line == old @line

  if not @allows(move) { return false }
  if move is :write(number, step) { @sheet.write(number, step) }
  @moves.push(move)
  true
}

// Two people who share a seed get the same dice on each turn, however they have played.
pub proof fn friends_roll_alike(mine: Game, theirs: Game) {
  require mine.seed == theirs.seed and mine.moves.size == theirs.moves.size
  claim mine.roll() == theirs.roll()
}

pub proof fn moves_decide_the_game(mine: Game, theirs: Game) {
  claim if mine.seed == theirs.seed and mine.moves == theirs.moves { mine == theirs }
}
