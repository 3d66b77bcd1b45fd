import ./samples { fern_after }

test "the bird takes a good bridge when it's offered one" {
  game = fern_after([:write(34, 1)])
  expect best_move(game.sheet, game.bridges, game.roll()) == :write(64, 22)
}

test "the bird finishes its games, and plays well enough to be worth beating" {
  seeds = List.filled_by(20, i => "seed {i}").filter_map(name => Seed.read(name))
  games = seeds.map(birds_game)
  expect games.all(game => game.is_over())
  expect games.sum(game => game.score().total()) >= 20 * 35
}

// The claims are about calls that return, so this looks for one that doesn't.
test "the bird gets to the end with any seed" (name: Text) {
  expect birds_game(Seed.read(name) else return).moves.size <= 25 + 2
}
