// The games that someone has played, as the browser keeps them.
import json { Json }
import ./game { Game, Move }
import ./seed { Seed }
import ./transcript
import ./tries { Try, TryKind }

pub data SavedTry { moves: Text, kind: TryKind? = none }
SavedTry is Json

fn SavedTry.read(self, seed: Seed) -> Try? {
  Try { game: try transcript.read(seed, @moves), kind: @kind }
}

// `moves` and `kind` are the latest try's, and `best` is the top score of any that finished.
// `earlier_best` is the best game of those before the latest. A seed that's removed keeps a blank
// entry, since its dice have been seen, and its next game mustn't pass for a first try.
pub data Entry {
  seed: Text,
  moves: Text,
  kind: TryKind? = none,
  best: Int? = none,
  earlier_best: SavedTry? = none,
  is_removed: Bool = false,
}

Entry is Json { omits_defaults = true }

// The best game is the first to have finished with the best score. An old save may have only the
// score.
fn Entry.saved_best(self, seed: Seed) -> SavedTry? {
  if @earlier_best is some(earlier) and @has_best_score(seed, earlier.moves) { return earlier }
  if @has_best_score(seed, @moves) { SavedTry { moves: @moves, kind: @kind } } else { none }
}

fn Entry.has_best_score(self, seed: Seed, moves: Str) -> Bool {
  transcript.read(seed, moves) is some(game) and game.is_over() and @best == game.score().total()
}

// This is the entry's own game. Under an old spelling, that isn't the one that its seed now opens.
pub fn Entry.latest_game(self) -> Game? { transcript.read(try Seed.read(@seed), @moves) }

// There's one entry for each seed, and the one that was played last comes first.
pub data Journal { entries: List<Entry> = [] }
pub Journal is Json

// Every release has saved the list, even when it's empty, so a text without one has been damaged.
data Listing { entries: List<Entry> }
Listing is Json

pub fn Journal.read(saved: Str) -> Journal? {
  journal = try json.try_decode<Journal>(saved)
  if journal.entries.is_empty() and json.try_decode<Listing>(saved) is none { return none }
  journal
}

// A best game gives way only to one that scores more.
spec fn keeps_the_best(was: Journal, now: Journal, seed: Seed) -> Bool {
  keeps_score = if was.entry_for(seed)?.best is some(score) {
    now.entry_for(seed)?.best is some(later) and later >= score
  }

  keeps_game = if was.best_try(seed) is some(best) {
    now.best_try(seed) is some(later)
      and (later == best or later.game.score().total() > best.game.score().total())
  }

  keeps_score and keeps_game
}

// A game that's a replay, or that says neither, never gives way to a first try.
spec fn makes_no_first_try(was: Journal, now: Journal, seed: Seed) -> Bool {
  if now.kind_for(seed) == :first { was.kind_for(seed) == :first }
}

fn Journal.entry_for(self, seed: Seed) -> Entry? { @entry_named(seed.name) }

// An old save may spell a name in a way that no seed is spelled now.
pub fn Journal.entry_named(self, name: Str) -> Entry? {
  @entries.first_where(entry => entry.seed == name)
}

fn is_listed(entry: Entry) -> Bool { not entry.is_removed }

pub fn Journal.listed(self) -> List<Entry> { @entries.filter(is_listed) }

// A game whose transcript has been damaged starts again.
pub fn Journal.game_for(self, seed: Seed) -> Game {
  claim result.seed == seed

  transcript.read(seed, @entry_for(seed)?.moves else "") else Game(seed)
}

pub fn Journal.is_damaged(self, seed: Seed) -> Bool {
  entry = @entry_for(seed) else return false
  transcript.read(seed, entry.moves) is none
    or (entry.earlier_best is some(earlier) and earlier.read(seed) is none)
}

pub fn Journal.latest_try(self, seed: Seed) -> Try {
  Try { game: @game_for(seed), kind: @kind_for(seed) }
}

pub fn Journal.best_try(self, seed: Seed) -> Try? {
  claim if result is some(best) {
    best.game.seed == seed
      and best.game.is_over()
      and @entry_for(seed)?.best == best.game.score().total()
  }

  @entry_for(seed)?.saved_best(seed)?.read(seed)
}

fn Journal.kind_for(self, seed: Seed) -> TryKind? {
  entry = @entry_for(seed) else return TryKind.first
  if transcript.read(seed, entry.moves) is none { TryKind.replay } else { entry.kind }
}

// Whether a journal's text has an entry for this seed, even if the text can't be read as a whole.
pub fn names_seed(saved: Str, seed: Seed) -> Bool {
  saved.contains("\"seed\":{json.quote(seed.name)}")
}

// These two do nothing unless the game is still as the player saw it, since another tab may have
// moved. `is_in_doubt` says that a seed with no entry may have had one that couldn't be read.
pub fn Journal.play(edit self, seen: Game, move: Move, is_in_doubt: Bool = false) {
  claim if (old self).game_for(seen.seed) != seen { identical(self, old self) }
  claim every seed: Seed { keeps_the_best(old self, self, seed) }
  claim every seed: Seed { makes_no_first_try(old self, self, seed) }

  var game = @game_for(seen.seed)
  kind = if is_in_doubt and @entry_for(seen.seed) is none { none } else { @kind_for(seen.seed) }
  if game == seen and game.play(move) { @record(game, kind) }
}

pub fn Journal.restart(edit self, seen: Game) {
  claim if (old self).game_for(seen.seed) != seen { identical(self, old self) }
  claim every seed: Seed { keeps_the_best(old self, self, seed) }
  claim every seed: Seed { makes_no_first_try(old self, self, seed) }

  game = @game_for(seen.seed)
  if game == seen and game.is_over() { @record(Game(seen.seed), TryKind.replay) }
}

// Begins a replay with the moves that `earlier` made before this turn. Returns false if it can't.
pub fn Journal.play_on(edit self, earlier: Game, turn: Size) -> Bool {
  spec latest = (old self).game_for(earlier.seed)
  claim result == (turn < earlier.moves.size and (latest.is_over() or latest.moves.is_empty()))
  claim if not result { identical(self, old self) }
  claim if result and @latest_try(earlier.seed) returns begun {
    begun.game.moves == earlier.moves[..turn] and not begun.game.is_over() and begun.kind == :replay
  }

  // It loses no best game, and no move of an unfinished game on any seed.
  claim every seed: Seed { keeps_the_best(old self, self, seed) }
  claim every seed: Seed {
    was = (old self).game_for(seed)
    was.is_over() or @game_for(seed).moves.starts_with(was.moves)
  }

  claim every seed: Seed {
    seed == earlier.seed or @entry_for(seed) == (old self).entry_for(seed)
  }

  if turn >= earlier.moves.size or @game_for(earlier.seed).is_under_way() { return false }
  @record(earlier.after(turn), TryKind.replay)
  true
}

// Returns false, and does nothing, unless the seed's games are still as the player saw them.
pub fn Journal.remove(edit self, seen: Entry) -> Bool {
  claim result == ((old self).entry_named(seen.seed) == seen)
  claim if not result { identical(self, old self) }

  // Its row goes, and the others stay in their order.
  claim if result {
    @listed() == (old @entries).filter(entry => entry.seed != seen.seed).filter(is_listed)
  }

  // It's left with a blank worm, and no best game or score.
  claim every seed: Seed {
    if result and seed.name == seen.seed {
      @game_for(seed).moves.is_empty()
        and @best_try(seed) is none
        and @entry_for(seed)?.best is none
    }
  }

  // No other seed's games change, and no replay can pass for a first try.
  claim every seed: Seed {
    seed.name == seen.seed or @entry_for(seed) == (old self).entry_for(seed)
  }

  claim every seed: Seed { makes_no_first_try(old self, self, seed) }

  claim every seed: Seed {
    if result and seed.name == seen.seed { @kind_for(seed) == :replay }
  }

  if @entry_named(seen.seed) != seen { return false }
  @entries.retain(entry => entry.seed != seen.seed)
  @entries.insert(0, Entry { seed: seen.seed, moves: "", kind: :replay, is_removed: true })
  true
}

// The journal that's saved `now`, with the changes that this one has made to the one that was saved
// `before`. If both have changed a seed's games, what's saved stands.
pub fn Journal.merged(self, before: Journal, now: Journal) -> Journal {
  // A seed's games are taken whole, from one or the other.
  claim every name: Text {
    result.entry_named(name) == now.entry_named(name)
      or result.entry_named(name) == @entry_named(name)
  }

  // Nothing that another tab has saved is undone.
  claim every name: Text {
    if now.entry_named(name) is some(theirs) {
      if before.entry_named(name) != theirs or @entry_named(name) == before.entry_named(name) {
        result.entry_named(name) == theirs
      }
    }
  }

  // Nor is a change of this tab's lost, unless another has saved that seed meanwhile.
  claim every name: Text {
    if @entry_named(name) is some(own) and before.entry_named(name) != own {
      if now.entry_named(name) is none or now.entry_named(name) == before.entry_named(name) {
        result.entry_named(name) == own
      }
    }
  }

  (own, was, saved) = (@by_name(), before.by_name(), now.by_name())
  kept = @entries.filter(entry => keeps_own(entry.seed, own, was, saved))
  Journal {
    entries: kept + now.entries.filter(entry => not keeps_own(entry.seed, own, was, saved)),
  }
}

type EntriesByName = Map<Text, Entry>

fn keeps_own(name: Str, own: EntriesByName, was: EntriesByName, saved: EntriesByName) -> Bool {
  is_changed = own.has(name) and own.get(name) != was.get(name)
  is_changed and (not saved.has(name) or saved.get(name) == was.get(name))
}

fn Journal.by_name(self) -> EntriesByName {
  claim every name: Text { result.get(name) == @entry_named(name) }

  var found = EntriesByName()
  for at, entry in @entries {
    invariant every name: Text {
      found.get(name) == @entries[..at].first_where(it => it.seed == name)
    }

    if not found.has(entry.seed) { found[entry.seed] = entry }
  }

  found
}

fn Journal.record(edit self, game: Game, kind: TryKind?) {
  // No save takes a move out of a game that's still being played.
  proved require @game_for(game.seed).is_over()
    or game.moves.starts_with(@game_for(game.seed).moves)

  // Only the rest of a first try is saved as one.
  proved require if kind == :first {
    @kind_for(game.seed) == :first and game.moves.starts_with(@game_for(game.seed).moves)
  }

  claim every seed: Seed { keeps_the_best(old self, self, seed) }

  // The game is saved as it's given, and is the best game if it ends with a new best score.
  claim if @latest_try(game.seed) returns saved { saved == Try { game, kind } }
  claim if @best_try(game.seed) returns found {
    beats_the_best =
      (old self).entry_for(game.seed)?.best is not some(best) or game.score().total() > best
    if game.is_over() and beats_the_best { found == Try { game, kind } }
  }

  // Its seed is listed, even if it had been removed.
  claim @entry_for(game.seed) is some(entry) and not entry.is_removed

  // The other seeds are left alone.
  claim every seed: Seed {
    seed == game.seed or @entry_for(seed) == (old self).entry_for(seed)
  }

  proof transcript.reads_back(game)
  earlier_best = @entry_for(game.seed)?.saved_best(game.seed)
  var best = @entry_for(game.seed)?.best
  if game.is_over() { best = max(best else 0, game.score().total()) }
  @entries.retain(entry => entry.seed != game.seed.name)
  @entries.insert(0, Entry {
    seed: game.seed.name,
    moves: transcript.write(game),
    kind,
    best,
    earlier_best,
  })
}
