// The games that someone has played, as the browser keeps them. This file has what's stored, whose
// field names are in players' saves. The rules are in its parts.
import json { Json }
import ./game { Game, Move }
import ./seed { Seed }
import ./transcript
import ./tries { Try, TryKind }

part journal/games, journal/changes, journal/damage, journal/merge

pub data SavedTry { moves: Text, kind: TryKind? = none }
SavedTry is Json

// `moves` and `kind` are the latest try's, and `best` is the top score of any that finished.
// `earlier_best` is the best game of those before the latest. A seed that's removed keeps a blank
// entry, since its dice have been seen, and its next game mustn't pass for a first try.
pub data Entry {
  seed: Text,
  moves: Text,
  kind: TryKind? = none,
  best: Int? = none,
  earlier_best: SavedTry? = none,
  is_removed: Bool = false,
}

Entry is Json { omits_defaults = true }

// There's one entry for each seed, and the one that was played last comes first.
pub data Journal { entries: List<Entry> = [] }
pub Journal is Json

fn Journal.entry_for(self, seed: Seed) -> Entry? { @entry_named(seed.name) }

// An old save may spell a name in a way that no seed is spelled now.
pub fn Journal.entry_named(self, name: Str) -> Entry? {
  @entries.first_where(entry => entry.seed == name)
}

fn is_listed(entry: Entry) -> Bool { not entry.is_removed }

pub fn Journal.listed(self) -> List<Entry> { @entries.filter(is_listed) }
