import ./bird { birds_game }
import ./paper { Style, drawn_moves, drawn_seed }
import ./samples { fern, fern_after, short_game }

expect write(fern_after(short_game)) == "54a64h61d66j63fzz55b62ez"
expect read(fern(), "") == Game(fern())

test "a whole game reads back as it was" {
  seed = Seed.read("seed {each(0..8)}") else panic("that is a seed")
  game = birds_game(seed)
  expect read(seed, write(game)) == game
}

test "a drawn game reads back, wherever it's broken off" (luck: Int, style: Style, turns: u8) {
  var game = Game(drawn_seed(luck))
  moves = drawn_moves(game.seed, style, luck)
  for move in moves[..Int(turns) % (moves.size + 1)] { expect game.play(move) }

  expect read(game.seed, write(game)) == game
}

test "a damaged transcript is refused" {
  expect read(fern(), each("54", "54A", "54z", "57a", "5 a", "54a6", "é54a")) is none
}

// These have a number that wasn't rolled, one out of order, a false miss and a move after the end.
test "a transcript that cheats is refused" {
  expect read(fern(), each("11a", "54b64a", "z", "54a64h61d66j63fzz55b62ez56c")) is none
}

test "no text makes the reader panic" (text: Text) {
  if read(fern(), text) is some(game) { expect write(game) == text }
}
