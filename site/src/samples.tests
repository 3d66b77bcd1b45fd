// Values that several files' tests start from.
import ./dice { Number }
import ./game { Game, Move }
import ./line { Step }
import ./seed { Seed }
import ./sheet { Sheet }

pub fn sheet_with(entries: [(Step, Number)]) -> Sheet {
  var sheet = Sheet()
  for (step, number) in entries { sheet.write(number, step) }

  sheet
}

// This seed rolls 435 646 164 566 136 513 432 554 326 164, and lays its steps out like this.
//   16 17 20 21 24
//   15 18 19 22 23
//   14 13  0  1  2
//   11 12  7  6  3
//   10  9  8  5  4
pub fn fern() -> Seed { Seed.read("fern") else panic("that is a seed") }

// A whole game of fern. It scores 10, for seven numbers and the bridge from 54 to 64.
pub const short_game: List<Move> = [
  :write(54, 0), :write(64, 7), :write(61, 3), :write(66, 9), :write(63, 5),
  :miss, :miss, :write(55, 1), :write(62, 4), :miss,
]

// Three more, which end with no square left to fill. A scores 2, and B and C both score 4.
pub const game_a: List<Move> = [:write(54, 0), :write(66, 1)]
pub const game_b: List<Move> = [:write(54, 0), :write(66, 24), :write(61, 1), :write(65, 2)]
pub const game_c: List<Move> = [:write(54, 0), :write(64, 24), :write(61, 1), :miss, :write(63, 2)]

// This one scores 9 in 12 rolls, and wastes squares on six of them.
pub const game_d: List<Move> = [
  :write(34, 14), :write(64, 16), :write(16, 9), :write(66, 17), :write(13, 6), :write(31, 10),
  :write(42, 15), :miss, :write(32, 13), :write(14, 8), :miss, :miss,
]

// A friend's game of fern, which scores 47 in 25 rolls.
pub const friends_moves = "53s64w14b66y31i51q24g54t32j41n56v52r35l65x55u36m43p21f15c33k11a16dzzz"
pub const friends_link: Text = "/?seed=fern&friend={friends_moves}&try=first"

pub fn fern_after(moves: [Move]) -> Game {
  var game = Game(fern())
  for move in moves {
    if not game.play(move) { panic("the sample has a move that isn't allowed") }
  }

  game
}
