// The numbers that have been written along the line, and where another may go.
import ./dice { Number, Roll, all_numbers, offers, roll_offering }
import ./line { Step, all_steps, square_count }

pub type Sheet { pub readonly numbers: List<Number?> }
  claim @numbers.size == square_count
  // The written numbers rise along the line.
  claim rises(@numbers)

spec fn rises(numbers: [Number?]) -> Bool {
  every later in 0..numbers.size {
    every earlier in 0..later {
      if numbers[earlier] is some(low) and numbers[later] is some(high) { low < high }
    }
  }
}

pub fn Sheet.new() -> Sheet {
  claim every step: Step { result.numbers[step] is none }

  Sheet { numbers: List.filled(square_count, none) }
}

pub fn Sheet.fits(self, number: Number, step: Step) -> Bool {
  claim result == every other: Step {
    if @numbers[other] is some(written) {
      (other < step and written < number) or (other > step and written > number)
    }
  }

  for other, entry in @numbers {
    written = entry else continue
    if other <= step and written >= number { return false }
    if other >= step and written <= number { return false }
  }

  true
}

// A number is refused only if its square is taken, or if writing it would spoil the order.
pub proof fn fits_wherever_the_order_is_kept(sheet: Sheet, number: Number, step: Step) {
  spec written = sheet.numbers[..step] + [some(number)] + sheet.numbers[step + 1..]
  claim sheet.fits(number, step) == (sheet.numbers[step] is none and rises(written))
}

pub fn Sheet.write(edit self, number: Number, step: Step) {
  require @fits(number, step)
  claim @numbers[step] == number
  claim every other: Step { other == step or @numbers[other] == old @numbers[other] }

  @numbers[step] = number
}

pub fn Sheet.after(self, number: Number, step: Step) -> Sheet {
  require @fits(number, step)

  var sheet = self
  sheet.write(number, step)
  sheet
}

pub fn Sheet.has_place_for(self, number: Number) -> Bool {
  claim result == any step: Step { @fits(number, step) }

  all_steps().any(step => @fits(number, step))
}

pub fn Sheet.is_miss(self, roll: Roll) -> Bool {
  // A roll is a miss exactly when none of its numbers fits anywhere.
  claim result == every number: Number {
    every step: Step { not (offers(roll, number) and @fits(number, step)) }
  }

  not roll.numbers().any(number => @has_place_for(number))
}

// The numbers that could be written in this square, from low to high.
pub fn Sheet.candidates(self, step: Step) -> List<Number> {
  claim every number: Number { result.has(number) == @fits(number, step) }

  all_numbers().filter(number => @fits(number, step))
}

pub fn Sheet.is_dead(self, step: Step) -> Bool {
  // A square is dead exactly when it's empty, and no possible roll could fill it.
  claim result == (@numbers[step] is none and not could_be_filled(self, step))

  candidates = @candidates(step)
  prove if candidates.first() is some(number) {
    offers(roll_offering(number), number) and @fits(number, step)
  }

  @numbers[step] is none and candidates.is_empty()
}

pub spec fn could_be_filled(sheet: Sheet, step: Step) -> Bool {
  any roll: Roll {
    any number: Number { offers(roll, number) and sheet.fits(number, step) }
  }
}

// Whether writing more numbers on a sheet, or none, could turn it into the other.
pub spec fn could_become(sheet: Sheet, other: Sheet) -> Bool {
  every step: Step {
    sheet.numbers[step] is none or other.numbers[step] == sheet.numbers[step]
  }
}

// That matches real play. A write leads only to such a sheet, and each number that one has can be
// written, in any order.
pub proof fn writes_lead_there(sheet: Sheet, other: Sheet, number: Number, step: Step) {
  require could_become(sheet, other)
  claim if other.fits(number, step) { could_become(sheet, other.after(number, step)) }
  claim if sheet.numbers[step] is none and other.numbers[step] == number {
    sheet.fits(number, step) and could_become(sheet.after(number, step), other)
  }
}

// Shading a square never turns out to have been a mistake.
pub proof fn dead_squares_stay_dead(sheet: Sheet, dead: Step, number: Number, step: Step) {
  require sheet.is_dead(dead) and sheet.fits(number, step)
  claim sheet.after(number, step).is_dead(dead)
}

// Whether every square is either written or dead.
pub fn Sheet.is_finished(self) -> Bool {
  claim result == every step: Step { not could_be_filled(self, step) }

  all_steps().all(step => @numbers[step] is not none or @is_dead(step))
}

pub fn Sheet.written_count(self) -> Int { @numbers.count(entry => entry is not none) }
