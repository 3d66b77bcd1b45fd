// A move that's being thought about, and what the page says about it.
import ./dice { Number }
import ./effect { effect_of }
import ./game { Game, Move, miss_limit }
import ./line { Step }
import ./outlook { wasted_squares }
import ./scoring { score_of }
import ./sheet { Sheet }

// The number and the square can be picked in either order, and needn't suit each other.
pub data Pencil { number: Number? = none, step: Step? = none }

pub fn Pencil.move(self, game: Game) -> Move? {
  move = Move.write(try @number, try @step)
  if game.allows(move) { move } else { none }
}

// The sheet as it would be after the move, or as it is if there's no move yet.
pub fn Pencil.preview(self, game: Game) -> Sheet {
  if @move(game) is some(:write(number, step)) {
    game.sheet.after(number, step)
  } else {
    game.sheet
  }
}

// A tight fit is allowed, but wastes squares.
pub type Fit = unfit | tight | roomy

pub fn fit_of(sheet: Sheet, number: Number, step: Step) -> Fit {
  if not sheet.fits(number, step) { return :unfit }
  if wasted_squares(sheet.after(number, step)) > wasted_squares(sheet) { :tight } else { :roomy }
}

// What the picked number would earn from bridges in this square.
pub fn Pencil.bonus_at(self, game: Game, step: Step) -> Int {
  number = @number else return 0
  if not game.sheet.fits(number, step) { return 0 }
  score_of(game.sheet.after(number, step), game.bridges).bridges - game.score().bridges
}

// The numbers that a square can take, such as "23–41" or "only 65". It's empty if there are none.
pub fn range_text(sheet: Sheet, step: Step) -> Text {
  match sheet.candidates(step) {
    [] => ""
    [only] => "only {only}"
    [lowest, .., highest] => "{lowest}–{highest}"
  }
}

// The sentence under the dice.
pub fn Pencil.guidance(self, game: Game) -> Text {
  if game.allows(:miss) { return miss_guidance(game) }
  sheet = game.sheet
  if @step is some(step) {
    if sheet.numbers[step] is some(written) { return "That square already has {written}." }
    if sheet.is_dead(step) { return "That square is dead. No roll could ever fill it." }
  }

  match (@number, @step) {
    (none, none) => "Pick a number, then a square. Numbers rise from tail to head."
    (some(number), none) => "Pick a square for {number}. A dashed one would waste others."
    (none, some(step)) => "That square takes {range_text(sheet, step)}."
    (some(number), some(step)) if sheet.fits(number, step) => forecast(game, number, step)
    (some(number), some(step)) =>
      "{number} can't go there. That square takes {range_text(sheet, step)}."
  }
}

fn miss_guidance(game: Game) -> Text {
  ending = if game.misses() + 1 == miss_limit { "your last miss" } else { "a miss" }
  "Nothing from this roll fits anywhere. That's {ending}."
}

fn forecast(game: Game, number: Number, step: Step) -> Text {
  effect = effect_of(game, :write(number, step))
  "{number} here scores {effect.points_text()} and wastes {effect.waste_text()}."
}
