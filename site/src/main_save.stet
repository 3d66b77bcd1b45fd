// The journal as the browser's local storage has it, the same in every tab. This holds any changes
// that couldn't be saved, until they can.
import browser
import storage
import ./journal { Journal, merged }

const journal_key = "wriggle-journal"

live slot = storage.slot(journal_key, Journal {}, from_text: Journal.read)

// `shown` is `saved` with any changes that this tab couldn't save.
pub data State { saved: Journal, shown: Journal, is_unreadable: Bool }

// A slot whose save has failed stops following other tabs. Until a save succeeds, this follows
// them in its place.
var backlog: State? = none
live other_tabs = storage.watch(journal_key, on.outside_change: catch_up())

pub live has_failed = @backlog is not none

pub live state = @backlog
  else State { saved: @slot.value, shown: @slot.value, is_unreadable: @slot.is_unreadable }

pub fn saved_text() -> Text? { Storage.get(:local, journal_key) }

// A text that can't be read is moved here by the next save.
pub fn unread_text() -> Text? { Storage.get(:local, "{journal_key}.unread") }

// Makes a change to the newest journal, and saves that with any changes that were left unsaved.
// Returns the change's result, and whether there was anything to save.
pub fn change<R: Owned>(make_change: fn(edit Journal) -> R) -> (R, Bool) {
  catch_up()
  var next = @state
  result = make_change(edit next.shown)
  if not @has_failed and next.shown == next.saved { return (result, false) }
  @slot.set(next.shown)
  @backlog = if @slot.has_failed { next } else { none }
  (result, true)
}

fn catch_up() {
  if edit @backlog is some(backlog) {
    found = if saved_text() is some(text) { Journal.read(text) } else { Journal {} }
    backlog.is_unreadable = found is none
    now = found else return
    backlog.shown = merged(backlog.saved, backlog.shown, now)
    backlog.saved = now
  } else {
    @slot.read_again()
  }
}
