// A game's moves as a short text, for links and for saving. In "54a64hz", 54 went in the first
// square and 64 in the eighth, and then there was a miss.
import ./dice { Number }
import ./game { Game, Move }
import ./line { Step }
import ./seed { Seed }

const miss_mark = "z"

pub fn write(game: Game) -> Text { game.moves.map(move_text).join("") }

fn move_text(move: Move) -> Text {
  match move {
    :write(number, step) => "{number}{Char('a' + u8(step))}"
    :miss => miss_mark
  }
}

// The moves are played again by the rules, so a text that's damaged or made up gives none, unless
// it's a game that could really have happened.
pub fn read(seed: Seed, text: Str) -> Game? {
  claim if result is some(game) { game.seed == seed }

  var game = Game(seed), rest = text.bytes
  while not rest.is_empty() {
    (move, length) = try first_move(rest)
    if not game.play(move) { return none }
    rest = rest[length..]
  }

  game
}

fn first_move(text: [u8]) -> (Move, Int)? {
  if text.starts_with(miss_mark) { return (Move.miss, 1) }
  [tens, units, letter, ..] = text else return none
  number = try Number.of(10 * Int(try tens.to_digit(10)) + Int(try units.to_digit(10)))
  step = try Step.of(Int(letter) - Int('a'))
  (Move.write(number, step), 3)
}
