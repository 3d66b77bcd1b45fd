part of transcript

// Why reading a game's transcript gives that game.

spec fn spells(text: [u8], seed: Seed, whole: Game) -> Bool {
  whole.seed == seed and text == spelled(whole.moves)
}

// `game` is the start of `whole`, and `rest` spells the moves that are left.
spec fn leads_to(game: Game, rest: [u8], whole: Game) -> Bool {
  game.seed == whole.seed
    and whole.moves.starts_with(game.moves)
    and rest == spelled(whole.moves[game.moves.size..])
}

// `rest` begins with the next move of `whole`, which `game` allows.
spec fn goes_on_to(game: Game, rest: [u8], whole: Game) -> Bool {
  move = whole.moves.get(game.moves.size) else return false
  game.allows(move)
    and rest.starts_with(spelling(move))
    and rest[spelling(move).size..] == spelled(whole.moves[game.moves.size + 1..])
}

proof fn the_next_move_comes_first(game: Game, rest: [u8], whole: Game) {
  require leads_to(game, rest, whole) and not rest.is_empty()
  claim goes_on_to(game, rest, whole)

  turn = game.moves.size
  prove whole.moves[turn..] == [whole.moves[turn]] + whole.moves[turn + 1..]
  flat_map_join([whole.moves[turn]], whole.moves[turn + 1..], move => spelling(move))
}

proof fn nothing_is_left_to_play(game: Game, rest: [u8], whole: Game) {
  require leads_to(game, rest, whole) and rest.is_empty()
  claim whole == game

  prove whole.moves == game.moves

  moves_decide_the_game(whole, game)
}
