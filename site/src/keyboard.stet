// Playing by keys: type a number, steer the pencil with the arrows, and press Enter.
import browser
import widgets/shortcuts { Command }
import ./line { Step }
import ./session

type Key = number(Int) | steer(down: Int, across: Int) | miss | rub_out

var listener = shortcuts.Listener()

// Any two digits are a command, even if they weren't rolled. Otherwise the second would be left
// over, and taken for the start of the next number.
const commands: List<Command<Key>> = List.filled_by(100, number => number_command(number)) + [
  Command { id: :steer(-1, 0), label: "Up", keys: "up" },
  Command { id: :steer(1, 0), label: "Down", keys: "down" },
  Command { id: :steer(0, -1), label: "Left", keys: "left" },
  Command { id: :steer(0, 1), label: "Right", keys: "right" },
  Command { id: :miss, label: "Take the miss", keys: "m" },
  Command { id: :rub_out, label: "Rub out", keys: "escape" },
]

live placeable = session.game.roll().numbers().filter(it => session.game.sheet.has_place_for(it))

fn number_command(number: Int) -> Command<Key> {
  Command { id: :number(number), label: "Pick {number}", keys: "{number / 10} {number % 10}" }
}

pub fn press(event: KeyEvent) {
  if session.game.is_over() { return }
  key = @listener.press(event, commands) else return
  match key {
    :number(number) => pick_number(number)
    :steer(down, across) => steer(down, across)
    // A key that's held would go on to take misses that nobody had seen.
    :miss => if not event.repeat { session.play(:miss) }
    // An Escape that's held may have been meant for a dialog, which it has closed.
    :rub_out => if not event.repeat { session.rub_out() }
  }
}

fn pick_number(typed: Int) {
  number = @placeable.first_where(it => it == typed) else return
  session.pick_number(number)
  if session.pencil.step is some(step) { aim_at(step) }
}

fn steer(down: Int, across: Int) {
  from = (focused_step() else session.pencil.step) else return aim_at(0)
  aim_at(session.game.line.step_beside(from, down, across) else from)
}

// The square takes the focus, so that Enter presses it.
fn aim_at(step: Step) {
  session.aim_at(step)
  Window.focus("square-{step}")
}

fn focused_step() -> Step? {
  id = try document.active_element?.id
  Step.of(try id.strip_prefix("square-")?.to_int())
}
