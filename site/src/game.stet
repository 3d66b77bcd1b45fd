// One game, from its first roll to its end.
import ./dice { Number, Roll, offers }
import ./line { Line, Step }
import ./scoring { Bridge, Score, bridges_of, score_of }
import ./seed { Seed }
import ./sheet { Sheet }

pub const miss_limit = 3

pub type Move = write(number: Number, step: Step) | miss

pub type Game {
  pub readonly seed: Seed,
  pub readonly line: Line,
  pub readonly bridges: List<Bridge>,
  pub readonly sheet: Sheet,
  pub readonly moves: List<Move>,
}
  claim @moves.count(move => move is :miss) <= 3

pub fn Game.new(seed: Seed) -> Game {
  claim result.seed == seed and result.line == seed.line() and result.moves.is_empty()

  line = seed.line()
  Game { seed, bridges: bridges_of(line), line, sheet: Sheet(), moves: [] }
}

pub fn Game.roll(self) -> Roll { @seed.roll(@moves.size) }

pub fn Game.misses(self) -> Int { @moves.count(move => move is :miss) }

pub fn Game.score(self) -> Score { score_of(@sheet, @bridges) }

// The score as it stood after this many rolls.
pub fn Game.score_after(self, turns: Size) -> Score {
  var sheet = Sheet()
  for move in @moves[..min(turns, @moves.size)] {
    if move is :write(number, step) { sheet.write(number, step) }
  }

  score_of(sheet, @bridges)
}

// On a finished sheet every roll would miss, so nobody is made to sit through them.
pub fn Game.is_over(self) -> Bool {
  claim result == (@misses() == 3 or @sheet.is_finished())

  @misses() >= miss_limit or @sheet.is_finished()
}

pub fn Game.allows(self, move: Move) -> Bool {
  if @is_over() { return false }
  match move {
    :write(number, step) => @roll().numbers().has(number) and @sheet.fits(number, step)
    :miss => @sheet.is_miss(@roll())
  }
}

spec fn can_write(game: Game, number: Number, step: Step) -> Bool {
  offers(game.roll(), number) and game.sheet.fits(number, step)
}

spec fn is_stuck(game: Game) -> Bool {
  every number: Number {
    every step: Step { not can_write(game, number, step) }
  }
}

// Returns false, and changes nothing, if the rules don't allow the move.
pub fn Game.play(edit self, move: Move) -> Bool {
  claim result
    == (not (old self).is_over() and match move {
      :write(number, step) => can_write(old self, number, step)
      :miss => is_stuck(old self)
    })

  claim if result { @moves == old @moves + [move] } else { identical(self, old self) }
  claim if result and move is :write(number, step) { @sheet.numbers[step] == number }

  claim every step: Step {
    is_target = move is :write(_, target) and target == step
    is_target or @sheet.numbers[step] == (old @sheet).numbers[step]
  }

  // No move rubs out a number, or changes the line or the seed.
  claim every step: Step {
    (old @sheet).numbers[step] is none or @sheet.numbers[step] == (old @sheet).numbers[step]
  }

  claim @seed == old @seed and @line == old @line

  if not @allows(move) { return false }
  if move is :write(number, step) { @sheet.write(number, step) }
  @moves.push(move)
  true
}

// Two people who share a seed get the same dice on each turn, however they have played.
pub proof fn friends_roll_alike(mine: Game, theirs: Game) {
  require mine.seed == theirs.seed and mine.moves.size == theirs.moves.size
  claim mine.roll() == theirs.roll()
}
