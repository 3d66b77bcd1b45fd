// The 25 squares, as buttons that lie over the drawing of the worm.
import ./dice { Number }
import ./game { Game, Move }
import ./line { Step, all_steps, square_count }
import ./pencil { Fit, Pencil, fit_of, range_text }
import ./scoring { last_digit }
import ./sheet { Sheet }

// What's pointed out on a worm that's being gone over: a move, and the bird's advice on it.
pub data Marks { played: Move?, advised: Move? }

// What a board is drawn for. Only one that's in play has squares that can be pressed.
pub type Mode = in_play(Pencil) | finished | gone_over(Marks)

pub fn Mode.pencil(self) -> Pencil {
  if self is :in_play(pencil) { pencil } else { Pencil {} }
}

fn Mode.marks(self) -> Marks? {
  if self is :gone_over(marks) { marks } else { none }
}

pub view Squares(game: Game, mode: Mode, id_prefix: Literal, on.pick: Step) {
  live pencil = mode.pencil()
  live preview = @pencil.preview(game)
  live is_in_play = mode is :in_play(_)

  for step in all_steps() {
    square = game.line.squares[step]
    fit = if @pencil.number is some(number) { fit_of(game.sheet, number, step) } else { Fit.unfit }
    is_dead = game.sheet.is_dead(step)
    bonus = @pencil.bonus_at(game, step)
    is_played = number_at(mode.marks()?.played, step) is not none
    advised = number_at(mode.marks()?.advised, step)
    <button
      id="{id_prefix}-{step}"
      class="plain square {fit.name}"
      class.picked={@pencil.step == step}
      class.played={is_played}
      class.advised={advised is not none}
      class.dead={is_dead}
      class.doomed={@preview.is_dead(step) and not is_dead}
      style.grid-row={square.row + 1}
      style.grid-column={square.column + 1}
      aria-label="Square {step + 1}, {description(game.sheet, step)}"
      disabled={not @is_in_play}
      on.click={on.pick(step)}
    >
      if @preview.numbers[step] is some(number) {
        <span
          class="spot filled digit-{last_digit(number)}"
          class.inked={game.sheet.numbers[step] is not none}
        >
          {number}
        </span>
      } else {
        text: Text = if @is_in_play { hint(game.sheet, step) } else { "" }
        <span class="spot" class.two-words={text.has(' ')}>{text}</span>
      }
      if advised is some(number) { <span class="birds-number">{number}</span> }
      if bonus > 0 { <span class="bonus">"+{bonus}"</span> }
    </button>
  }
}

fn number_at(move: Move?, step: Step) -> Number? {
  if move is some(:write(number, target)) and target == step { number } else { none }
}

fn description(sheet: Sheet, step: Step) -> Text {
  if sheet.numbers[step] is some(number) { return "has {number}" }
  if sheet.is_dead(step) { "dead" } else { "takes {range_text(sheet, step)}" }
}

// On a blank sheet every square takes 11–66, so it's more useful to say which end is which.
fn hint(sheet: Sheet, step: Step) -> Text {
  if sheet.written_count() > 0 { return range_text(sheet, step) }
  if step == 0 { "low" } else if step == square_count - 1 { "high" } else { "" }
}
