// What a journal says of a seed: its latest game, which try that is, and its best game.
part of journal

pub fn Journal.latest_try(self, seed: Seed) -> Try {
  Try { game: @game_for(seed), kind: @kind_for(seed) }
}

// A game whose transcript has been damaged starts again.
pub fn Journal.game_for(self, seed: Seed) -> Game {
  claim result.seed == seed

  transcript.read(seed, @entry_for(seed)?.moves else "") else Game(seed)
}

fn Journal.kind_for(self, seed: Seed) -> TryKind? {
  entry = @entry_for(seed) else return TryKind.first
  if transcript.read(seed, entry.moves) is none { TryKind.replay } else { entry.kind }
}

// This is the entry's own game. Under an old spelling, that isn't the one that its seed now opens.
pub fn Entry.latest_game(self) -> Game? { transcript.read(try Seed.read(@seed), @moves) }

pub fn Journal.best_try(self, seed: Seed) -> Try? {
  claim if result is some(best) {
    best.game.seed == seed
      and best.game.is_over()
      and @entry_for(seed)?.best == best.game.score().total()
  }

  @entry_for(seed)?.saved_best(seed)?.read(seed)
}

// The best game is the first to have finished with the best score. An old save may have only the
// score.
fn Entry.saved_best(self, seed: Seed) -> SavedTry? {
  if @earlier_best is some(earlier) and @has_best_score(seed, earlier.moves) { return earlier }
  if @has_best_score(seed, @moves) { SavedTry { moves: @moves, kind: @kind } } else { none }
}

fn Entry.has_best_score(self, seed: Seed, moves: Str) -> Bool {
  transcript.read(seed, moves) is some(game) and game.is_over() and @best == game.score().total()
}

fn SavedTry.read(self, seed: Seed) -> Try? {
  Try { game: try transcript.read(seed, @moves), kind: @kind }
}
