// The early bird is a rival who plays the same dice. It never looks at a roll ahead of its turn.
import ./game { Game, Move }
import ./line { all_steps }
import ./outlook { Gap, gaps_of }
import ./scoring { Bridge, score_of }
import ./seed { Seed }
import ./sheet { Sheet }

// These are in hundredths of a point, and were tuned by playing a few hundred seeds.
const square_worth = 200
const open_bridge_worth = 20

pub fn birds_game(seed: Seed) -> Game {
  var game = Game(seed)
  while game.play(best_move(game)) {}

  game
}

fn best_move(game: Game) -> Move {
  choices = game.roll().numbers().flat_map(number => {
    all_steps().filter(step => game.sheet.fits(number, step)).map(step => (number, step))
  })

  best = choices.max_by(((number, step)) => promise(game.sheet.after(number, step), game.bridges))
  if best is some((number, step)) { :write(number, step) } else { :miss }
}

// A guess at the sheet's final score, in hundredths of a point.
fn promise(sheet: Sheet, bridges: [Bridge]) -> Int {
  hopes = gaps_of(sheet).sum(gap_promise) + bridges.sum(bridge => bridge_promise(sheet, bridge))
  100 * score_of(sheet, bridges).total() + hopes
}

// This expects to fill nearly all of a gap that has numbers to spare, and two thirds of one that
// has just enough.
fn gap_promise(gap: Gap) -> Int {
  (product, sum) = (gap.squares * gap.numbers, gap.squares + gap.numbers)
  square_worth * product * sum / (sum * sum - product)
}

fn bridge_promise(sheet: Sheet, bridge: Bridge) -> Int {
  if bridge.state(sheet) == :open { open_bridge_worth * bridge.points() } else { 0 }
}
