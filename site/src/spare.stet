// A browser that's killed can lose a minute of its texts, though none of its files. So the main
// save is copied to a file, the spare. Its name is a serial number, which is also kept as a text.
// If the file's number is the higher, a crash has taken some saves.
import browser
import ./journal { Journal, merged }
import ./main_save

// These are spelled alike, but the browser keeps its files apart from its texts.
const file_key = "wriggle-spare"
const serial_key = "wriggle-spare"

// Whether this tab has looked at the spare, and put back whatever a crash had taken.
var has_recovered = false

// The spare's number at that time. Later ones go on from it, even if a crash took its text.
var found_serial = 0

// Brings the main save and the spare into step.
pub action sync() {
  queue if running

  if not @has_recovered { @has_recovered = await recover() }

  // The spare isn't replaced while it may have games that aren't saved anywhere else.
  if @has_recovered and not main_save.has_failed { await replace_spare() }
}

// Returns false if the browser won't say what the spare has.
fn recover() -> Bool {
  file = match await Storage.get_file(file_key) {
    :found(found) => found
    :missing => return true
    :failed(_) => return false
  }

  text = await Files.read_text(file)
  @found_serial = Files.name(file).to_int() else 0
  if @found_serial > stored_serial() and Journal.read(text else "") is some(spare) {
    put_back(spare)
  }

  true
}

// Nothing records when the two were last the same, so the merge's base is empty, and every seed
// counts as changed. The spare then wins on each seed that it has, and any other is kept, such as
// one that an older release has saved since the crash.
fn put_back(spare: Journal) {
  _ = main_save.change(it => it = merged(Journal {}, it, spare))
}

fn replace_spare() {
  text = main_save.saved_text() else return
  serial = max(@found_serial, stored_serial()) + 1

  // The game is saved even if these fail. Without the first, the spare is put back needlessly, and
  // without the second, it's too old to be put back.
  _ = Storage.set(:local, serial_key, "{serial}")
  _ = await Storage.set_file(file_key, File([text], "{serial}"))
}

fn stored_serial() -> Int { Storage.get(:local, serial_key)?.to_int() else 0 }
