// The saved games, for the rest of the page. Each change goes to the main save, and then to the
// spare, which outlasts a crash.
import ./journal { Journal, names_seed }
import ./main_save
import ./seed { Seed }
import ./spare

pub live journal = main_save.state.shown
pub live is_unreadable = main_save.state.is_unreadable
pub live has_unsaved = main_save.has_failed and @journal != main_save.state.saved

task recover_from_crash { spare.sync() }

pub fn change<R: Owned>(make_change: fn(edit Journal) -> R) -> R {
  (result, was_anything_to_save) = main_save.change(make_change)
  if was_anything_to_save { spare.sync() }
  result
}

// Whether the seed may have had a game in a save that can't be read.
pub fn may_have_played(seed: Seed) -> Bool {
  texts = [main_save.saved_text(), main_save.unread_text()]
  @is_unreadable or texts.any(text => text is some(saved) and names_seed(saved, seed))
}
