// This turn's dice, the numbers that they offer, and the button that ends the turn.
import ./die { Dice }
import ./game { Move }
import ./scoring { last_digit }
import ./session

pub view Tray() {
  live turn = session.game.moves.size + 1
  live roll = session.game.roll()

  <section class="panel tray" class.missed={session.ready_move == Move.miss} aria-label="This turn">
    <h2>"Roll {@turn}"</h2>
    <Dice roll={@roll} key={@turn}/>
    <Offers/>
    <p class="guidance" role="status">{session.pencil.guidance(session.game)}</p>
    <button
      class="primary go"
      aria-disabled={session.ready_move is none}
      on.click={end_turn(event)}
    >
      match session.ready_move {
        some(:write(number, _)) => "Write {number}"
        some(:miss) => "Take the miss"
        none => "Write"
      }
    </button>
  </section>
}

// The second half of a double click would take a miss that nobody had seen.
fn end_turn(click: PointerEvent) {
  if click.click_count <= 1 and session.ready_move is some(move) { session.play(move) }
}

view Offers() {
  live sheet = session.game.sheet

  <div class="offers" role="group" aria-label="Numbers on offer">
    for number in session.game.roll().numbers() {
      <button
        class="offer digit-{last_digit(number)}"
        class.unsuited={session.pencil.step is some(step) and not @sheet.fits(number, step)}
        aria-pressed={session.pencil.number == number}
        disabled={not @sheet.has_place_for(number)}
        on.click={session.pick_number(number)}
      >
        {number}
      </button>
    }
  </div>
}
