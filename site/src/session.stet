// The game that's on the table, and the move that's pencilled into it.
import random
import router
import ./dice { Number }
import ./game { Game, Move }
import ./line { Step }
import ./pencil { Pencil }
import ./seed { Seed }

pub var game = Game(Seed.read(router.query("seed") else "") else any_seed())
pub var pencil = Pencil {}
pub live preview = @pencil.preview(@game)

// The move that the main button would make.
pub live ready_move: Move? = if @game.allows(:miss) { Move.miss } else { @pencil.move(@game) }

fn any_seed() -> Seed {
  var rng = random.new(Random.bytes(8).load_le64(0))
  Seed.made_up(edit rng)
}

pub fn pick_number(number: Number) { @pencil.number = number }

// Picking the pencilled square again writes the number in it.
pub fn pick_square(step: Step) {
  if @pencil.step != step {
    @pencil.step = step
  } else if @pencil.move(@game) is some(move) {
    play(move)
  }
}

pub fn play(move: Move) {
  _ = @game.play(move)
  @pencil = Pencil {}
}
