// The early bird is a rival who plays the same dice. It never looks at a roll ahead of its turn.
import ./dice { Roll, offers }
import ./game { Game, Move, is_written_by }
import ./line { all_steps }
import ./outlook { Gap, gaps_of }
import ./scoring { Bridge, score_of }
import ./seed { Seed }
import ./sheet { Sheet }

// These are in hundredths of a point, and were tuned by playing a few hundred seeds.
const square_worth = 200
const open_bridge_worth = 20

pub fn birds_game(seed: Seed) -> Game {
  claim result.seed == seed and result.is_over()
  claim is_played_turn_by_turn(result)

  var game = Game(seed)
  while take_turn(edit game) {}

  game
}

// Returns false once the game is over.
fn take_turn(edit game: Game) -> Bool {
  proved require is_played_turn_by_turn(game)
  claim game.seed == old game.seed and is_played_turn_by_turn(game)
  claim result or game.is_over()

  spec before = game
  move = best_move(game.sheet, game.bridges, game.roll())
  if not game.play(move) { return false }
  prove every turn in 0..=before.moves.size { identical(game.moves[..turn], before.moves[..turn]) }
  prove identical(game.moves[..before.moves.size], before.moves)
  prove every sheet: Sheet {
    if is_written_by(sheet, before.moves) { identical(sheet, before.sheet) }
  }

  true
}

// Each move was chosen from the sheet as it then stood, and from that turn's roll.
spec fn is_played_turn_by_turn(game: Game) -> Bool {
  every turn, move in game.moves {
    every sheet: Sheet {
      if is_written_by(sheet, game.moves[..turn]) {
        move == best_move(sheet, game.bridges, game.seed.roll(turn))
      }
    }
  }
}

// The bird doesn't peek. Given one line and the same first rolls, it makes the same first moves,
// whatever the dice go on to do.
pub proof fn later_rolls_make_no_difference(one: Seed, other: Seed, turns: Size) {
  require one.line() == other.line()
  require every turn in 0..turns { one.roll(turn) == other.roll(turn) }
  claim every turn in 0..turns {
    birds_game(one).moves.get(turn) == birds_game(other).moves.get(turn)
  }

  games_begin_alike(birds_game(one), birds_game(other), turns)
}

proof fn games_begin_alike(one: Game, other: Game, turns: Size) {
  require is_played_turn_by_turn(one) and is_played_turn_by_turn(other)
  require one.is_over() and other.is_over() and one.line == other.line
  require every turn in 0..turns { one.seed.roll(turn) == other.seed.roll(turn) }
  claim every turn in 0..turns { one.moves.get(turn) == other.moves.get(turn) }

  if turns > 0 {
    last = turns - 1
    games_begin_alike(one, other, last)
    if last <= one.moves.size and last <= other.moves.size {
      prove one.moves[..last] == other.moves[..last]
      prove one.sheet_after(last) == other.sheet_after(last)
      prove one.bridges == other.bridges
      prove (last == one.moves.size) == (last == other.moves.size)
    }
  }
}

// This isn't given the game, since its seed would tell every roll that's to come.
pub fn best_move(sheet: Sheet, bridges: [Bridge], roll: Roll) -> Move {
  claim match result {
    :write(number, step) => offers(roll, number) and sheet.fits(number, step)
    :miss => sheet.is_miss(roll)
  }

  choices = roll.numbers().flat_map(number => {
    all_steps().filter(step => sheet.fits(number, step)).map(step => (number, step))
  })

  best = choices.max_by(((number, step)) => promise(sheet.after(number, step), bridges))
  if best is some((number, step)) { :write(number, step) } else { :miss }
}

// A guess at the sheet's final score, in hundredths of a point.
fn promise(sheet: Sheet, bridges: [Bridge]) -> Int {
  hopes = gaps_of(sheet).sum(gap_promise) + bridges.sum(bridge => bridge_promise(sheet, bridge))
  100 * score_of(sheet, bridges).total() + hopes
}

// This expects to fill nearly all of a gap that has numbers to spare, and two thirds of one that
// has just enough.
fn gap_promise(gap: Gap) -> Int {
  (product, sum) = (gap.squares * gap.numbers, gap.squares + gap.numbers)
  square_worth * product * sum / (sum * sum - product)
}

fn bridge_promise(sheet: Sheet, bridge: Bridge) -> Int {
  if bridge.state(sheet) == :open { open_bridge_worth * bridge.points() } else { 0 }
}
