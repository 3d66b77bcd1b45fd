// What a sheet's empty squares can still hope for.
import ./dice { Number, all_numbers, all_rolls }
import ./line { Step, square_count }
import ./sheet { Sheet, could_become }

part proofs/outlook

// A run of empty squares, and how many different numbers could go in it.
pub data Gap { squares: Int, numbers: Int }

pub fn gaps_of(sheet: Sheet) -> List<Gap> {
  claim result.sum(surplus_of) == surplus_before(sheet, square_count, 36)

  var gaps = List<Gap>(), squares = 0, used_up = 0
  for at, entry in sheet.numbers {
    invariant squares == run_at(sheet, at) and used_up == floor_at(sheet, at)
    invariant gaps.sum(surplus_of) == closed_surplus(sheet, at)
    invariant every gap in gaps { gap.numbers >= 0 }

    proof floor_is_below_the_rest(sheet, at, at)
    if entry is some(number) {
      gaps.push(Gap { squares, numbers: numbers_below(number) - used_up })
      (squares, used_up) = (0, numbers_below(number) + 1)
    } else {
      squares += 1
    }
  }

  gaps.push(Gap { squares, numbers: 36 - used_up })
  gaps.filter(gap => gap.squares > 0)
}

fn numbers_below(number: Number) -> Int { (number / 10 - 1) * 6 + number % 10 - 1 }

// How many squares will stay empty even with perfect dice. That counts the dead ones, and the
// surplus wherever squares outnumber the numbers that could go in them.
pub fn wasted_squares(sheet: Sheet) -> Int {
  // However the sheet is filled, at least this many squares stay empty, and no more have to.
  claim every other: Sheet {
    if could_become(sheet, other) { empty_count(other.numbers) >= result }
  } by {
    surplus_stays_empty(sheet, other, square_count)
  }

  claim could_leave_empty(sheet, result) by { the_rest_can_be_filled(sheet, sheet, 0) }

  gaps_of(sheet).sum(gap => max(gap.squares - gap.numbers, 0))
}

spec fn empty_count(numbers: [Number?]) -> Int { numbers.count(entry => entry is none) }

spec fn could_leave_empty(sheet: Sheet, count: Int) -> Bool {
  any other: Sheet {
    could_become(sheet, other) and empty_count(other.numbers) == count
  }
}

// The chance that a roll would miss, as a percentage. It's 0 only if no roll would, and 100 only
// if all would.
pub fn miss_percent(sheet: Sheet) -> Int {
  placeable = all_numbers().filter(number => sheet.has_place_for(number))
  misses = all_rolls().count(roll => not roll.numbers().any(number => placeable.has(number)))
  match misses {
    0 => 0
    216 => 100
    else => ((misses * 100 + 108) / 216).clamp(1, 99)
  }
}
