// Bringing together two journals that have each changed since they were the same.
part of journal

// `ours` and `theirs` have both come from `base`. This gives theirs with our changes, which are
// listed first. If both have changed a seed's games, theirs stand.
pub fn merged(base: Journal, ours: Journal, theirs: Journal) -> Journal {
  // A seed's games are taken whole, from one or the other.
  claim every name: Text {
    result.entry_named(name) == theirs.entry_named(name)
      or result.entry_named(name) == ours.entry_named(name)
  }

  // Nothing of theirs is undone.
  claim every name: Text {
    if theirs.entry_named(name) is some(entry) {
      if base.entry_named(name) != entry or ours.entry_named(name) == base.entry_named(name) {
        result.entry_named(name) == entry
      }
    }
  }

  // Nor is a change of ours lost, unless they have changed that seed too.
  claim every name: Text {
    if ours.entry_named(name) is some(entry) and base.entry_named(name) != entry {
      if theirs.entry_named(name) is none or theirs.entry_named(name) == base.entry_named(name) {
        result.entry_named(name) == entry
      }
    }
  }

  sides = Sides { base: base.by_name(), ours: ours.by_name(), theirs: theirs.by_name() }
  kept = ours.entries.filter(entry => sides.keeps_ours(entry.seed))
  Journal { entries: kept + theirs.entries.filter(entry => not sides.keeps_ours(entry.seed)) }
}

type EntriesByName = Map<Text, Entry>

// Each journal is indexed once, since it may have thousands of seeds.
data Sides { base: EntriesByName, ours: EntriesByName, theirs: EntriesByName }

fn Sides.keeps_ours(self, name: Str) -> Bool {
  is_changed = @ours.has(name) and @ours.get(name) != @base.get(name)
  is_changed and (not @theirs.has(name) or @theirs.get(name) == @base.get(name))
}

fn Journal.by_name(self) -> EntriesByName {
  claim every name: Text { result.get(name) == @entry_named(name) }

  var found = EntriesByName()
  for at, entry in @entries {
    invariant every name: Text {
      found.get(name) == @entries[..at].first_where(it => it.seed == name)
    }

    if not found.has(entry.seed) { found[entry.seed] = entry }
  }

  found
}
