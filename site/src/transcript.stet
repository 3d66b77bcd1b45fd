// A game's moves as a short text, for links and for saving. In "54a64hz", 54 went in the first
// square and 64 in the eighth, and then there was a miss.
import ./dice { Number }
import ./game { Game, Move, moves_decide_the_game }
import ./line { Step }
import ./seed { Seed }

part proofs/transcript

const miss_mark = "z"

spec fn spelling(move: Move) -> [u8] {
  :write(number, step) = move else return ['z']
  [u8(48 + number / 10), u8(48 + number % 10), u8(97 + step)]
}

spec fn spelled(moves: [Move]) -> [u8] { moves.flat_map(spelling) }

pub fn write(game: Game) -> Text {
  claim result.bytes == spelled(game.moves)

  var text = ""
  for move in game.moves { text.add(move_text(move)) }

  text
}

fn move_text(move: Move) -> Text {
  claim result.bytes == spelling(move)

  match move {
    :write(number, step) => "{number}{Char('a' + u8(step))}"
    :miss => miss_mark
  }
}

// The moves are played again by the rules, so a text that's damaged or made up gives none, unless
// it's a game that could really have happened.
pub fn read(seed: Seed, text: Str) -> Game? {
  claim if result is some(game) { game.seed == seed }
  claim if text.is_empty() { result == Game(seed) }
  claim every whole: Game {
    if spells(text.bytes, seed, whole) { result == whole }
  }

  var game = Game(seed), rest = text.bytes
  while not rest.is_empty() {
    invariant every whole: Game {
      if spells(text.bytes, seed, whole) { leads_to(game, rest, whole) }
    }

    prove every whole: Game {
      if leads_to(game, rest, whole) { goes_on_to(game, rest, whole) }
    } by {
      the_next_move_comes_first(game, rest, whole)
    }

    (move, length) = try first_move(rest)
    if not game.play(move) { return none }
    rest = rest[length..]
  }

  prove every whole: Game {
    if leads_to(game, rest, whole) { whole == game }
  } by {
    nothing_is_left_to_play(game, rest, whole)
  }

  game
}

// A link or a save gives back the very game that it was made from.
pub proof fn reads_back(game: Game) {
  claim if read(game.seed, write(game)) returns found { found == game }
}

fn first_move(text: [u8]) -> (Move, Int)? {
  claim every move: Move {
    if text.starts_with(spelling(move)) { result == (move, spelling(move).size) }
  }

  if text.starts_with(miss_mark) { return (Move.miss, 1) }
  [tens, units, letter, ..] = text else return none
  number = try Number.of(10 * Int(try tens.to_digit(10)) + Int(try units.to_digit(10)))
  step = try Step.of(Int(letter) - Int('a'))
  (Move.write(number, step), 3)
}
