// Each way that a player changes a journal, and the rules that they all keep.
part of journal

// A best game gives way only to one that scores more.
spec fn keeps_the_best(was: Journal, now: Journal, seed: Seed) -> Bool {
  keeps_score = if was.entry_for(seed)?.best is some(score) {
    now.entry_for(seed)?.best is some(later) and later >= score
  }

  keeps_game = if was.best_try(seed) is some(best) {
    now.best_try(seed) is some(later)
      and (later == best or later.game.score().total() > best.game.score().total())
  }

  keeps_score and keeps_game
}

// A game that's a replay, or that says neither, never gives way to a first try.
spec fn makes_no_first_try(was: Journal, now: Journal, seed: Seed) -> Bool {
  if now.kind_for(seed) == :first { was.kind_for(seed) == :first }
}

// These two do nothing unless the game is still as the player saw it, since another tab may have
// moved. `is_in_doubt` says that a seed with no entry may have had one that couldn't be read.
pub fn Journal.play(edit self, seen: Game, move: Move, is_in_doubt: Bool = false) {
  claim if (old self).game_for(seen.seed) != seen { identical(self, old self) }
  claim every seed: Seed { keeps_the_best(old self, self, seed) }
  claim every seed: Seed { makes_no_first_try(old self, self, seed) }

  var game = @game_for(seen.seed)
  kind = if is_in_doubt and @entry_for(seen.seed) is none { none } else { @kind_for(seen.seed) }
  if game == seen and game.play(move) { @record(game, kind) }
}

pub fn Journal.restart(edit self, seen: Game) {
  claim if (old self).game_for(seen.seed) != seen { identical(self, old self) }
  claim every seed: Seed { keeps_the_best(old self, self, seed) }
  claim every seed: Seed { makes_no_first_try(old self, self, seed) }

  game = @game_for(seen.seed)
  if game == seen and game.is_over() { @record(Game(seen.seed), TryKind.replay) }
}

// Begins a replay with the moves that `earlier` made before this turn. Returns false if it can't.
pub fn Journal.play_on(edit self, earlier: Game, turn: Size) -> Bool {
  spec latest = (old self).game_for(earlier.seed)
  claim result == (turn < earlier.moves.size and (latest.is_over() or latest.moves.is_empty()))
  claim if not result { identical(self, old self) }
  claim if result and @latest_try(earlier.seed) returns begun {
    begun.game.moves == earlier.moves[..turn] and not begun.game.is_over() and begun.kind == :replay
  }

  // It loses no best game, and no move of an unfinished game on any seed.
  claim every seed: Seed { keeps_the_best(old self, self, seed) }
  claim every seed: Seed {
    was = (old self).game_for(seed)
    was.is_over() or @game_for(seed).moves.starts_with(was.moves)
  }

  claim every seed: Seed {
    seed == earlier.seed or @entry_for(seed) == (old self).entry_for(seed)
  }

  if turn >= earlier.moves.size or @game_for(earlier.seed).is_under_way() { return false }
  @record(earlier.after(turn), TryKind.replay)
  true
}

// Returns false, and does nothing, unless the seed's games are still as the player saw them.
pub fn Journal.remove(edit self, seen: Entry) -> Bool {
  claim result == ((old self).entry_named(seen.seed) == seen)
  claim if not result { identical(self, old self) }

  // Its row goes, and the others stay in their order.
  claim if result {
    @listed() == (old @entries).filter(entry => entry.seed != seen.seed).filter(is_listed)
  }

  // It's left with a blank worm, and no best game or score.
  claim every seed: Seed {
    if result and seed.name == seen.seed {
      @game_for(seed).moves.is_empty()
        and @best_try(seed) is none
        and @entry_for(seed)?.best is none
    }
  }

  // No other seed's games change, and no replay can pass for a first try.
  claim every seed: Seed {
    seed.name == seen.seed or @entry_for(seed) == (old self).entry_for(seed)
  }

  claim every seed: Seed { makes_no_first_try(old self, self, seed) }

  claim every seed: Seed {
    if result and seed.name == seen.seed { @kind_for(seed) == :replay }
  }

  if @entry_named(seen.seed) != seen { return false }
  @entries.retain(entry => entry.seed != seen.seed)
  @entries.insert(0, Entry { seed: seen.seed, moves: "", kind: :replay, is_removed: true })
  true
}

fn Journal.record(edit self, game: Game, kind: TryKind?) {
  // No save takes a move out of a game that's still being played.
  proved require @game_for(game.seed).is_over()
    or game.moves.starts_with(@game_for(game.seed).moves)

  // Only the rest of a first try is saved as one.
  proved require if kind == :first {
    @kind_for(game.seed) == :first and game.moves.starts_with(@game_for(game.seed).moves)
  }

  claim every seed: Seed { keeps_the_best(old self, self, seed) }

  // The game is saved as it's given, and is the best game if it ends with a new best score.
  claim if @latest_try(game.seed) returns saved { saved == Try { game, kind } }
  claim if @best_try(game.seed) returns found {
    beats_the_best =
      (old self).entry_for(game.seed)?.best is not some(best) or game.score().total() > best
    if game.is_over() and beats_the_best { found == Try { game, kind } }
  }

  // Its seed is listed, even if it had been removed.
  claim @entry_for(game.seed) is some(entry) and not entry.is_removed

  // The other seeds are left alone.
  claim every seed: Seed {
    seed == game.seed or @entry_for(seed) == (old self).entry_for(seed)
  }

  proof transcript.reads_back(game)
  earlier_best = @entry_for(game.seed)?.saved_best(game.seed)
  var best = @entry_for(game.seed)?.best
  if game.is_over() { best = max(best else 0, game.score().total()) }
  @entries.retain(entry => entry.seed != game.seed.name)
  @entries.insert(0, Entry {
    seed: game.seed.name,
    moves: transcript.write(game),
    kind,
    best,
    earlier_best,
  })
}
