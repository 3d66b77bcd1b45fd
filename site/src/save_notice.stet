// Says so while something that was saved can't be read, or a change hasn't been saved.
import ./saves
import ./session

pub view SaveNotice() {
  if saves.is_unreadable or session.is_game_unreadable {
    lost = if saves.is_unreadable { "games" } else { "game on this seed" }
    <p class="alert warning save-notice" role="alert">
      "Your saved {lost} couldn't be read, but you can still play."
    </p>
  }
  if saves.has_unsaved {
    <p class="alert warning save-notice" role="alert">
      "Your latest changes aren't saved. Each move tries again."
    </p>
  }
}
