import ./samples { fern_after, short_game }

test "a preview has the pencilled number only if it may go there" {
  game = fern_after([:write(54, 5)])
  expect Pencil { number: 64, step: 7 }.preview(game).numbers[7] == 64
  expect Pencil { number: 64, step: 3 }.preview(game) == game.sheet
  expect Pencil { number: 65, step: 7 }.preview(game) == game.sheet
  expect Pencil { number: 64 }.preview(game) == game.sheet
}

// Fifteen numbers are below 34, and twenty are above it.
test "a fit is roomy if both sides have a number for each square" {
  expect [3, 4, 15, 16].map(step => fit_of(Sheet(), 34, step)) == [:tight, :roomy, :roomy, :tight]
}

test "a forecast counts bridges, and only the waste that's new" {
  game = fern_after([:write(34, 0)])

  // Four squares are wasted already. After 64, eleven squares would share two numbers.
  expect Pencil { number: 64, step: 13 }.guidance(game)
    == "64 here scores 6 points and wastes 5 squares."
  expect Pencil { number: 46, step: 9 }.guidance(game)
    == "46 here scores 1 point and wastes no squares."
}

test "the guidance says why a square won't do" {
  game = fern_after(short_game[..4])
  expect Pencil { number: 63, step: 3 }.guidance(game) == "That square already has 61."
  expect Pencil { step: 12 }.guidance(game) == "That square is dead. No roll could ever fill it."
  expect Pencil { number: 63, step: 1 }.guidance(game)
    == "63 can't go there. That square takes 55–56."
  expect Pencil { step: 8 }.guidance(game) == "That square takes only 65."
}

test "the guidance warns of the last miss" {
  expect Pencil {}.guidance(fern_after(short_game[..6])).ends_with("That's a miss.")
  expect Pencil {}.guidance(fern_after(short_game[..9])).ends_with("That's your last miss.")
}
