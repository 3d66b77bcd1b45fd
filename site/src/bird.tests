import ./samples { fern_after }

test "the bird takes a good bridge when it's offered one" {
  expect best_move(fern_after([:write(34, 1)])) == :write(64, 22)
}

test "the bird finishes its games, and plays well enough to be worth beating" {
  seeds = List.filled_by(20, i => "seed {i}").filter_map(name => Seed.read(name))
  games = seeds.map(birds_game)
  expect games.all(game => game.is_over())
  expect games.sum(game => game.score().total()) >= 20 * 35
}
