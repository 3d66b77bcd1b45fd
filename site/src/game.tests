import ./outlook { wasted_squares }
import ./paper { Style, crossings, drawn_moves, drawn_seed, paper_after }
import ./samples { fern_after, short_game }

test "only a number that the dice offer can be written" {
  var game = fern_after([])
  expect not game.play(:write(44, 10))
  expect game.play(:write(43, 10))
  expect game.roll() == Roll { first: 6, second: 4, third: 6 }
}

test "a roll can't be passed up while one of its numbers fits" {
  var game = fern_after(short_game[..7])
  expect not game.play(:miss)
}

test "the third miss ends the game, even with numbers written since the second" {
  var game = fern_after(short_game[..9])
  expect game.misses() == 2 and not game.is_over()
  expect game.play(:miss)
  expect game.is_over() and game.score() == Score { numbers: 7, bridges: 3 }

  // The next roll would have offered 56.
  expect not game.play(:write(56, 2))
}

test "the game also ends when no square is left to fill" {
  game = fern_after([:write(54, 0), :write(66, 1)])
  expect game.is_over() and game.misses() == 0
}

test "a running score starts from nothing, stands still at a miss, and stays at the final score" {
  game = fern_after(short_game)
  expect List.filled_by(12, turns => game.score_after(turns).total())
    == [0, 1, 5, 6, 7, 8, 8, 8, 9, 10, 10, 10]
}

test "a game as it stood after some rolls is the game of just those moves" {
  turns = each(0..=12)
  expect fern_after(short_game).after(turns) == fern_after(short_game[..min(turns, 10)])
}

test "a drawn game agrees with one on paper, after every move" (luck: Int, style: Style) {
  set_time_limit(120s)
  var game = Game(drawn_seed(luck))
  for move in drawn_moves(game.seed, style, luck) {
    expect game.play(move)
    paper = paper_after(game.moves)
    expect game.sheet.numbers == paper.entries
    expect game.score().total() == paper.score(game.line)
    expect wasted_squares(game.sheet) == paper.wasted()
    expect game.bridges.map(bridge => "{bridge.state(game.sheet).name}")
      == crossings(game.line).map(((earlier, later)) => paper.bridge_state(earlier, later))
  }

  expect game.is_over()
}
