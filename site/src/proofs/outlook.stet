part of outlook

// Why the gaps' surplus is the fewest squares that can stay empty. A number's rank is how many of
// the 36 are below it, and `at` is a boundary between squares, from 0 at the tail to 25 at the
// head.

// The lowest rank that's above all that is written before `at`.
spec fn floor_at(sheet: Sheet, at: Int) -> Int {
  claim 0 <= result <= 36

  if not (0 < at <= square_count) { return 0 }
  if sheet.numbers[at - 1] is some(number) { rank_of(number) + 1 } else { floor_at(sheet, at - 1) }
}

// The rank of the next number that's written, or 36 if there's none.
spec fn ceiling_at(sheet: Sheet, at: Int) -> Int {
  decreases square_count - at
  claim 0 <= result <= 36

  if not (0 <= at < square_count) { return 36 }
  if sheet.numbers[at] is some(number) { rank_of(number) } else { ceiling_at(sheet, at + 1) }
}

// How many empty squares come just before `at`.
spec fn run_at(sheet: Sheet, at: Int) -> Int {
  claim result >= 0

  if 0 < at <= square_count and sheet.numbers[at - 1] is none {
    run_at(sheet, at - 1) + 1
  } else {
    0
  }
}

// The rank that's next at `at`, if its gap is filled with the lowest numbers that will go.
spec fn next_rank(sheet: Sheet, at: Int) -> Int { floor_at(sheet, at) + run_at(sheet, at) }

spec fn surplus_of(gap: Gap) -> Int { max(gap.squares - gap.numbers, 0) }

// The surplus of the gaps that a number has closed before `at`.
spec fn closed_surplus(sheet: Sheet, at: Int) -> Int {
  if not (0 < at <= square_count) { return 0 }
  number = sheet.numbers[at - 1] else return closed_surplus(sheet, at - 1)
  closed_surplus(sheet, at - 1) + max(next_rank(sheet, at - 1) - rank_of(number), 0)
}

// The surplus of all the squares before `at`, if their ranks have to stay below `ceiling`.
spec fn surplus_before(sheet: Sheet, at: Int, ceiling: Int) -> Int {
  closed_surplus(sheet, at) + max(next_rank(sheet, at) - ceiling, 0)
}

spec fn rank_of(number: Number) -> Int {
  claim 0 <= result < 36

  (number / 10 - 1) * 6 + number % 10 - 1
}

proof fn floor_is_below_the_rest(sheet: Sheet, at: Int, step: Step) {
  require 0 <= at <= step
  claim if sheet.numbers[step] is some(number) { floor_at(sheet, at) <= rank_of(number) }

  if at > 0 { floor_is_below_the_rest(sheet, at - 1, step) }
}

proof fn ceiling_splits_the_sheet(sheet: Sheet, at: Int) {
  require 0 <= at <= square_count
  decreases square_count - at
  claim every step: Step {
    if sheet.numbers[step] is some(number) {
      (step < at) == (rank_of(number) < ceiling_at(sheet, at))
    }
  }

  if at < square_count { ceiling_splits_the_sheet(sheet, at + 1) }
}

// No play does better, since each square that it fills uses up a rank.
proof fn surplus_stays_empty(sheet: Sheet, other: Sheet, at: Int) {
  require could_become(sheet, other) and 0 <= at <= square_count
  claim empty_count(other.numbers[..at]) >= surplus_before(sheet, at, floor_at(other, at))

  if at > 0 {
    surplus_stays_empty(sheet, other, at - 1)
    floor_is_below_the_rest(other, at - 1, at - 1)
  }
}

// Some play does as well: from the tail on, give each square the lowest number that will go.
// `filled` is the sheet once that has been done as far as `at`.
proof fn the_rest_can_be_filled(sheet: Sheet, filled: Sheet, at: Int) {
  require 0 <= at <= square_count and is_filled_up_to(sheet, filled, at)
  decreases square_count - at
  claim could_leave_empty(sheet, surplus_before(sheet, square_count, 36))

  if at == square_count {
    prove empty_count(filled.numbers) == surplus_before(sheet, square_count, 36)
  } else if sheet.numbers[at] is none and next_rank(sheet, at) < ceiling_at(sheet, at) {
    number = number_of(next_rank(sheet, at))
    square_is_filled(sheet, filled, number, at)
    the_rest_can_be_filled(sheet, filled.after(number, at), at + 1)
  } else {
    square_is_passed_over(sheet, filled, at)
    the_rest_can_be_filled(sheet, filled, at + 1)
  }
}

spec fn is_filled_up_to(sheet: Sheet, filled: Sheet, at: Int) -> Bool {
  require 0 <= at <= square_count

  could_become(sheet, filled)
    and empty_count(filled.numbers[..at]) == surplus_before(sheet, at, ceiling_at(sheet, at))
    and every step: Step {
      if step >= at {
        filled.numbers[step] == sheet.numbers[step]
      } else if filled.numbers[step] is some(number) {
        rank_of(number) < next_rank(sheet, at)
      }
    }
}

proof fn square_is_passed_over(sheet: Sheet, filled: Sheet, step: Step) {
  require is_filled_up_to(sheet, filled, step)
  require sheet.numbers[step] is not none or next_rank(sheet, step) >= ceiling_at(sheet, step)
  claim is_filled_up_to(sheet, filled, step + 1)

  ceiling_splits_the_sheet(sheet, step + 1)
}

proof fn square_is_filled(sheet: Sheet, filled: Sheet, number: Number, step: Step) {
  require is_filled_up_to(sheet, filled, step) and sheet.numbers[step] is none
  require rank_of(number) == next_rank(sheet, step) and rank_of(number) < ceiling_at(sheet, step)
  claim filled.fits(number, step) and is_filled_up_to(sheet, filled.after(number, step), step + 1)

  ceiling_splits_the_sheet(sheet, step)
}

spec fn number_of(rank: Int) -> Number {
  require 0 <= rank < 36
  claim rank_of(result) == rank

  10 * (rank / 6 + 1) + rank % 6 + 1
}
