// Values that several files' tests start from.
import ./dice { Number }
import ./game { Game, Move }
import ./line { Step }
import ./seed { Seed }
import ./sheet { Sheet }

pub fn sheet_with(entries: [(Step, Number)]) -> Sheet {
  var sheet = Sheet()
  for (step, number) in entries { sheet.write(number, step) }

  sheet
}

// This seed rolls 435 646 164 566 136 513 432 554 326 164, and lays its steps out like this.
//   16 17 20 21 24
//   15 18 19 22 23
//   14 13  0  1  2
//   11 12  7  6  3
//   10  9  8  5  4
pub fn fern() -> Seed { Seed.read("fern") else panic("that is a seed") }

// A whole game of fern. It scores 10, for seven numbers and the bridge from 54 to 64.
pub const short_game: List<Move> = [
  :write(54, 0), :write(64, 7), :write(61, 3), :write(66, 9), :write(63, 5),
  :miss, :miss, :write(55, 1), :write(62, 4), :miss,
]

// Three more, which end with no square left to fill. A scores 2, and B and C both score 4.
pub const game_a: List<Move> = [:write(54, 0), :write(66, 1)]
pub const game_b: List<Move> = [:write(54, 0), :write(66, 24), :write(61, 1), :write(65, 2)]
pub const game_c: List<Move> = [:write(54, 0), :write(64, 24), :write(61, 1), :miss, :write(63, 2)]

pub fn fern_after(moves: [Move]) -> Game {
  var game = Game(fern())
  for move in moves {
    if not game.play(move) { panic("the sample has a move that isn't allowed") }
  }

  game
}
