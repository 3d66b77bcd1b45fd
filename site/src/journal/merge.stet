// Bringing together two journals that have each changed since they were the same.
part of journal

// The journal that's saved `now`, with the changes that this one has made to the one that was saved
// `before`. If both have changed a seed's games, what's saved stands.
pub fn Journal.merged(self, before: Journal, now: Journal) -> Journal {
  // A seed's games are taken whole, from one or the other.
  claim every name: Text {
    result.entry_named(name) == now.entry_named(name)
      or result.entry_named(name) == @entry_named(name)
  }

  // Nothing that another tab has saved is undone.
  claim every name: Text {
    if now.entry_named(name) is some(theirs) {
      if before.entry_named(name) != theirs or @entry_named(name) == before.entry_named(name) {
        result.entry_named(name) == theirs
      }
    }
  }

  // Nor is a change of this tab's lost, unless another has saved that seed meanwhile.
  claim every name: Text {
    if @entry_named(name) is some(own) and before.entry_named(name) != own {
      if now.entry_named(name) is none or now.entry_named(name) == before.entry_named(name) {
        result.entry_named(name) == own
      }
    }
  }

  (own, was, saved) = (@by_name(), before.by_name(), now.by_name())
  kept = @entries.filter(entry => keeps_own(entry.seed, own, was, saved))
  Journal {
    entries: kept + now.entries.filter(entry => not keeps_own(entry.seed, own, was, saved)),
  }
}

type EntriesByName = Map<Text, Entry>

fn keeps_own(name: Str, own: EntriesByName, was: EntriesByName, saved: EntriesByName) -> Bool {
  is_changed = own.has(name) and own.get(name) != was.get(name)
  is_changed and (not saved.has(name) or saved.get(name) == was.get(name))
}

fn Journal.by_name(self) -> EntriesByName {
  claim every name: Text { result.get(name) == @entry_named(name) }

  var found = EntriesByName()
  for at, entry in @entries {
    invariant every name: Text {
      found.get(name) == @entries[..at].first_where(it => it.seed == name)
    }

    if not found.has(entry.seed) { found[entry.seed] = entry }
  }

  found
}
