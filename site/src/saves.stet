// Keeps the journal in the browser, and the same in every tab.
import json
import storage
import ./journal { Journal, names_seed }
import ./seed { Seed }

const journal_key = "wriggle-journal"

live slot = storage.slot(journal_key, Journal {})

// A slot whose save has failed stops following other tabs. Until a save succeeds, this follows
// them in its place. `shown` is `saved` with this tab's unsaved changes.
data Backlog { saved: Journal, shown: Journal, is_unreadable: Bool }

var backlog: Backlog? = none
live other_tabs = storage.watch(journal_key, on.outside_change: catch_up())

pub live journal = @backlog?.shown else @slot.value
pub live is_unreadable = @backlog?.is_unreadable else @slot.is_unreadable
pub live has_unsaved = @backlog is some(it) and it.shown != it.saved

fn catch_up() {
  if edit @backlog is some(backlog) {
    text = Storage.get(:local, journal_key)
    found = if text is some(saved) { json.try_decode<Journal>(saved) } else { Journal {} }
    backlog.is_unreadable = found is none
    now = found else return
    backlog.shown = backlog.shown.merged(backlog.saved, now)
    backlog.saved = now
  } else {
    @slot.read_again()
  }
}

// Makes a change to the newest journal, and saves that with any changes that were left unsaved.
pub fn change<R: Owned>(make_change: fn(edit Journal) -> R) -> R {
  catch_up()
  (saved, was_unreadable) = (@backlog?.saved else @slot.value, @is_unreadable)
  var shown = @journal
  result = make_change(edit shown)
  if @backlog is none and shown == saved { return result }
  @slot.set(shown)
  @backlog = if @slot.has_failed {
    Backlog { saved, shown, is_unreadable: was_unreadable }
  } else {
    none
  }

  result
}

// A text that can't be read is moved to the second key by the next save.
pub fn may_have_played(seed: Seed) -> Bool {
  texts = [Storage.get(:local, journal_key), Storage.get(:local, "{journal_key}.unread")]
  @is_unreadable or texts.any(text => text is some(saved) and names_seed(saved, seed))
}
