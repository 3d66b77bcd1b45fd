// The game that's on the table, and the move that's pencilled into it.
import random
import router
import ./bird { birds_game }
import ./contest { Entrant, Player }
import ./dice { Number }
import ./game { Game, Move }
import ./line { Step }
import ./pencil { Pencil }
import ./seed { Seed }

var seed = Seed.read(router.query("seed") else "") else any_seed()
pub var game = Game(@seed)
pub var pencil = Pencil {}
pub live preview = @pencil.preview(@game)

// The move that the main button would make.
pub live ready_move: Move? = if @game.allows(:miss) { Move.miss } else { @pencil.move(@game) }

live you = Entrant { player: :you, game: @game }
pub live rivals: List<Entrant> = [Entrant { player: :bird, game: birds_game(@seed) }]
pub live entrants = [@you] + @rivals

// Whose sheet the board shows once the game is over.
var shown_player = Player.you
pub live shown = @rivals.first_where(rival => rival.player == @shown_player) else @you

pub fn show(player: Player) { @shown_player = player }

fn any_seed() -> Seed {
  var rng = random.new(Random.bytes(8).load_le64(0))
  Seed.made_up(edit rng)
}

pub fn pick_number(number: Number) { @pencil.number = number }

// Picking the pencilled square again writes the number in it.
pub fn pick_square(step: Step) {
  if @pencil.step != step {
    @pencil.step = step
  } else if @pencil.move(@game) is some(move) {
    play(move)
  }
}

pub fn play(move: Move) {
  _ = @game.play(move)
  @pencil = Pencil {}
}
