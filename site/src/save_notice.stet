// Says so when something that was saved can't be read. The next move saves over it.
import ./session

pub view SaveNotice() {
  if session.is_journal_unreadable or session.is_game_unreadable {
    lost = if session.is_journal_unreadable { "games" } else { "game on this seed" }
    <p class="alert warning save-notice" role="alert">
      "Your saved {lost} couldn't be read, but you can still play."
    </p>
  }
}
