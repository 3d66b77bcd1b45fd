import ./contest { friend_from }
import ./paper { Style, drawn_moves, drawn_seed, paper_after }
import ./samples { fern, fern_after, friends_moves, game_b, game_d }

test "a friend is a player only on their own seed, and the longest game gives the last roll" {
  friend = friend_from(fern(), friends_moves, "")
  review = Review(fern_after(game_b), friend)
  expect review.entrants().map(it => it.player) == [Player.you, Player.friend, Player.bird]
  expect review.roll_count() == 25 and Review(fern_after(game_b), none).roll_count() == 20
  expect Review(birds_game(drawn_seed(0)), friend).entrants().size == 2
}

test "the player's own game can be the longest" {
  friend = friend_from(fern(), friends_moves, "") else panic("that game is finished")
  expect Review(friend.game, friend_from(fern(), "54a66b", "")).roll_count() == 25
}

test "a roll wastes only the squares that weren't wasted already" {
  review = Review(fern_after(game_d), none)
  expect List.filled_by(13, turn => review.wasted_at(turn))
    == [0, 6, 4, 1, 0, 1, 0, 0, 1, 1, 0, 0, 0]
}

test "the advice is for the player's own worm, and there's none for a miss or after the end" {
  game = fern_after(game_d)
  expect birds_game(fern()).moves[1] == :write(46, 16)
  expect advice_at(game, 1) == Effect { move: :write(66, 24), points: 1, wasted: 0 }
  expect advice_at(game, 7) is none and advice_at(game, 12) is none
}

test "each roll of a drawn game agrees with one on paper" (luck: Int, style: Style, at: u8) {
  set_time_limit(120s)
  var game = Game(drawn_seed(luck))
  for move in drawn_moves(game.seed, style, luck) { expect game.play(move) }

  turn = Int(at) % (game.moves.size + 2)
  standing = standing_of(Entrant { player: :you, game }, turn)
  if game.moves.get(turn) is some(move) {
    (before, after) = (paper_after(game.moves[..turn]), paper_after(game.moves[..turn + 1]))
    points = after.score(game.line) - before.score(game.line)
    expect standing.game.sheet.numbers == after.entries
    expect standing.effect == Effect { move, points, wasted: after.wasted() - before.wasted() }
    expect (advice_at(game, turn) is none) == (move is :miss)
    if advice_at(game, turn) is some(advice) {
      :write(number, step) = advice.move else panic("the bird advised a miss")
      advised = before.plus(number, step)
      expect before.choices(game.seed.roll(turn)).has((number, step))
      expect advice.points == advised.score(game.line) - before.score(game.line)
      expect advice.wasted == advised.wasted() - before.wasted()
    }
  } else {
    expect standing.game == game and standing.effect is none
  }
}
