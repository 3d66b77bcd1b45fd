// Keeps the journal in the browser, and the same in every tab.
import browser
import storage
import ./journal { Journal, merged, names_seed }
import ./seed { Seed }

const journal_key = "wriggle-journal"
const spare_key = "wriggle-spare"

live slot = storage.slot(journal_key, Journal {}, from_text: Journal.read)

// `shown` is `saved` with any changes that this tab couldn't save.
data State { saved: Journal, shown: Journal, is_unreadable: Bool }

// A slot whose save has failed stops following other tabs. Until a save succeeds, this follows
// them in its place.
var backlog: State? = none
live other_tabs = storage.watch(journal_key, on.outside_change: catch_up())

live state = @backlog
  else State { saved: @slot.value, shown: @slot.value, is_unreadable: @slot.is_unreadable }

pub live journal = @state.shown
pub live is_unreadable = @state.is_unreadable
pub live has_unsaved = @backlog is some(it) and it.shown != it.saved

fn catch_up() {
  if edit @backlog is some(backlog) {
    text = Storage.get(:local, journal_key)
    found = if text is some(saved) { Journal.read(saved) } else { Journal {} }
    backlog.is_unreadable = found is none
    now = found else return
    backlog.shown = merged(backlog.saved, backlog.shown, now)
    backlog.saved = now
  } else {
    @slot.read_again()
  }
}

// Makes a change to the newest journal, and saves that with any changes that were left unsaved.
pub fn change<R: Owned>(make_change: fn(edit Journal) -> R) -> R {
  catch_up()
  var next = @state
  result = make_change(edit next.shown)
  if @backlog is none and next.shown == next.saved { return result }
  @slot.set(next.shown)
  @backlog = if @slot.has_failed { next } else { none }
  keep_spare()
  result
}

// A text that can't be read is moved to the second key by the next save.
pub fn may_have_played(seed: Seed) -> Bool {
  texts = [Storage.get(:local, journal_key), Storage.get(:local, "{journal_key}.unread")]
  @is_unreadable or texts.any(text => text is some(saved) and names_seed(saved, seed))
}

// A browser that's killed can lose a minute of its texts, though none of its files. So each save is
// copied to a file, the spare. Its name is a serial number, which is also kept as a text. If the
// file's number is the higher, a crash has taken some saves.

// The number that the spare had when this tab first read it.
var first_serial: Int? = none

task begin { keep_spare() }

action keep_spare() {
  queue if running

  // The spare isn't replaced while it may have games that aren't saved anywhere else.
  if @first_serial is none { @first_serial = await put_back_spare() }
  serial = max(@first_serial else return, stored_serial()) + 1
  if @backlog is not none { return }
  text = Storage.get(:local, journal_key) else return

  // The game is saved even if these fail. Without the first, the spare is put back needlessly, and
  // without the second, it's too old to be put back.
  _ = Storage.set(:local, spare_key, "{serial}")
  _ = await Storage.set_file(spare_key, File([text], "{serial}"))
}

// Puts back what a crash has taken. Returns the spare's number, or none if the browser won't say.
fn put_back_spare() -> Int? {
  file = match await Storage.get_file(spare_key) {
    :found(found) => found
    :missing => return 0
    :failed(_) => return none
  }

  text = await Files.read_text(file)
  serial = Files.name(file).to_int() else 0
  if serial > stored_serial() and Journal.read(text else "") is some(spare) {
    change(it => it = merged(Journal {}, it, spare))
  }

  serial
}

fn stored_serial() -> Int { Storage.get(:local, spare_key)?.to_int() else 0 }
