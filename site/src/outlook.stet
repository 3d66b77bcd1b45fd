// What a sheet's empty squares can still hope for.
import ./dice { Number, all_numbers, all_rolls }
import ./sheet { Sheet }

// A run of empty squares, and how many different numbers could go in it.
pub data Gap { squares: Int, numbers: Int }

pub fn gaps_of(sheet: Sheet) -> List<Gap> {
  var gaps = List<Gap>(), squares = 0, used_up = 0
  for entry in sheet.numbers {
    if entry is some(number) {
      gaps.push(Gap { squares, numbers: numbers_below(number) - used_up })
      (squares, used_up) = (0, numbers_below(number) + 1)
    } else {
      squares += 1
    }
  }

  gaps.push(Gap { squares, numbers: 36 - used_up })
  gaps.filter(gap => gap.squares > 0)
}

fn numbers_below(number: Number) -> Int { (number / 10 - 1) * 6 + number % 10 - 1 }

// How many squares will stay empty even with perfect dice. That counts the dead ones, and the
// surplus wherever squares outnumber the numbers that could go in them.
pub fn wasted_squares(sheet: Sheet) -> Int {
  gaps_of(sheet).sum(gap => max(gap.squares - gap.numbers, 0))
}

// The chance that a roll would miss, as a percentage. It's 0 only if no roll would, and 100 only
// if all would.
pub fn miss_percent(sheet: Sheet) -> Int {
  placeable = all_numbers().filter(number => sheet.has_place_for(number))
  misses = all_rolls().count(roll => not roll.numbers().any(number => placeable.has(number)))
  match misses {
    0 => 0
    216 => 100
    else => ((misses * 100 + 108) / 216).clamp(1, 99)
  }
}
