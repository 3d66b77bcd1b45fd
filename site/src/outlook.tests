import ./line { Step, all_steps }
import ./samples { sheet_with }

test "gaps count only the numbers that dice can spell" {
  gaps = gaps_of(sheet_with([(0, 15), (4, 22), (5, 63)]))
  expect gaps == [Gap { squares: 3, numbers: 2 }, Gap { squares: 19, numbers: 3 }]
}

expect wasted_squares(Sheet()) == 0
expect wasted_squares(sheet_with([(0, 15), (4, 22), (5, 63)])) == 1 + 16

expect miss_percent(Sheet()) == 0
expect miss_percent(sheet_with([(0, 66)])) == 100

// Only 66 fits, and 16 rolls have two sixes, so 200 of 216 miss.
expect miss_percent(sheet_with([(0, 65)])) == 93

// Only three threes miss, which would round to nothing.
expect miss_percent(sheet_with([(12, 33)])) == 1

test "the outlook agrees with the sheet's own rules" (tries: List<(Step, u8)>) {
  var sheet = Sheet()
  for (step, pick) in tries {
    number = all_numbers()[pick % 36]
    if sheet.fits(number, step) { sheet.write(number, step) }
  }

  empty = all_steps().filter(step => sheet.numbers[step] is none)
  counts = gaps_of(sheet).flat_map(gap => List.filled(gap.squares, gap.numbers))
  expect counts == empty.map(step => Int(sheet.candidates(step).size))

  exact = F64(all_rolls().count(roll => sheet.is_miss(roll))) / 2.16
  expect (F64(miss_percent(sheet)) - exact).abs() < 0.54
}
