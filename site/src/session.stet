// The page's state. The address chooses the seed, and the journal has the moves made with it.
import locale
import random
import router
import time
import ./bird { birds_game }
import ./contest { Entrant, Player, friend_from }
import ./dice { Number }
import ./game { Move }
import ./invitation { Invitation }
import ./journal { Entry }
import ./line { Step }
import ./pencil { Pencil }
import ./review { Review }
import ./saves
import ./seed { Seed }
import ./tries { Try }

// This is read once, so that midnight doesn't take a game away from someone who's playing it.
var opening_seed = todays_seed()

live seed = Seed.read(router.query("seed") else "") else @opening_seed
pub live latest_try = saves.journal.latest_try(@seed)
pub live game = @latest_try.game
pub live listed_entries = saves.journal.listed()
pub live is_game_unreadable = saves.journal.is_damaged(@seed)

pub var pencil = Pencil {}
pub live preview = @pencil.preview(@game)

// The move that the main button would make.
pub live ready_move: Move? = if @game.allows(:miss) { Move.miss } else { @pencil.move(@game) }

live you = Entrant { player: :you, game: @game }
live bird = Entrant { player: :bird, game: birds_game(@seed) }
pub live friend = friend_from(@seed, router.query("friend") else "", router.query("try") else "")
pub live is_link_damaged = router.query("friend") is not none and @friend is none
pub live rivals: List<Entrant> = if @friend is some(friend) { [friend, @bird] } else { [@bird] }
pub live entrants = [@you] + @rivals

// Whose sheet the board shows once the game is over.
var shown_player = Player.you
pub live shown = @rivals.first_where(rival => rival.player == @shown_player) else @you

live is_removed = saves.journal.entry_named(@seed.name)?.is_removed == true

// A turn can also be ended by another tab, or left by the browser's Back button.
task begin_turn {
  restart on @seed, @game.moves, @is_removed

  rub_out()
  @shown_player = :you
}

// On a phone, the page may be scrolled a long way below the worm's head when a game begins.
fn scroll_to_top() { Window.scroll("html", 0, 0) }

// This runs whenever a game takes a result's place, even by another tab's doing.
task begin_at_the_top {
  run while not @game.is_over()

  scroll_to_top()
}

pub fn todays_seed() -> Seed {
  now = Clock.now()
  Seed.of_day(locale.local_date(now) else time.date(now))
}

pub fn any_seed() -> Seed {
  var rng = random.new(Random.bytes(8).load_le64(0))
  Seed.made_up(edit rng)
}

pub fn best_try(name: Str) -> Try? { saves.journal.best_try(try Seed.read(name)) }

pub fn open(chosen: Seed) { router.push(Invitation { seed: chosen }.href()) }

pub fn show(player: Player) { @shown_player = player }

pub fn pick_number(number: Number) { @pencil.number = number }

pub fn aim_at(step: Step) { @pencil.step = step }

pub fn rub_out() { @pencil = Pencil {} }

// Picking the pencilled square again writes the number in it.
pub fn pick_square(step: Step) {
  if @pencil.step != step { aim_at(step) } else if @pencil.move(@game) is some(move) { play(move) }
}

pub fn play(move: Move) {
  (seen, is_in_doubt) = (@game, saves.may_have_played(@seed))
  saves.change(it => it.play(seen, move, is_in_doubt: is_in_doubt))
}

pub fn restart() {
  seen = @game
  saves.change(it => it.restart(seen))
}

pub fn is_under_way(chosen: Seed) -> Bool { saves.journal.game_for(chosen).is_under_way() }

pub fn listed_entry(name: Str) -> Entry? {
  @listed_entries.first_where(entry => entry.seed == name)
}

// Returns false if another tab has changed the seed's games since they were seen.
pub fn remove(seen: Entry) -> Bool { saves.change(it => it.remove(seen)) }

// Returns false if it's refused, as when another tab has just moved.
pub fn play_on(review: Review, turn: Size) -> Bool {
  if not saves.change(it => it.play_on(review.own, turn)) { return false }
  if review.own.seed != @seed { router.push(review.invitation().href()) }

  // From My games, this may replace a blank worm, and `begin_at_the_top` doesn't run for that.
  scroll_to_top()
  true
}
