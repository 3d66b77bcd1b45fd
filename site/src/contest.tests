import ./samples { fern_after, short_game }

test "a verdict says who won, and by how much" {
  bird = Entrant { player: :bird, game: fern_after(short_game) }
  expect verdict(11, bird) == "You beat the early bird by 1 point!"
  expect verdict(10, bird) == "You tied with the early bird."
  expect verdict(7, bird) == "You were 3 points behind the early bird."
}
