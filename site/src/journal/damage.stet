// Reading a saved text, which may have been damaged.
part of journal

// Every release has saved the list, even when it's empty, so a text without one has been damaged.
data Listing { entries: List<Entry> }
Listing is Json

pub fn Journal.read(saved: Str) -> Journal? {
  journal = try json.try_decode<Journal>(saved)
  if journal.entries.is_empty() and json.try_decode<Listing>(saved) is none { return none }
  journal
}

// Whether this seed has a game that can't be read, in a journal that otherwise can.
pub fn Journal.is_damaged(self, seed: Seed) -> Bool {
  entry = @entry_for(seed) else return false
  transcript.read(seed, entry.moves) is none
    or (entry.earlier_best is some(earlier) and earlier.read(seed) is none)
}

// Whether a journal's text has an entry for this seed, even if the text can't be read as a whole.
pub fn names_seed(saved: Str, seed: Seed) -> Bool {
  saved.contains("\"seed\":{json.quote(seed.name)}")
}
