import ./samples { sheet_with }

fn dead_steps(sheet: Sheet) -> List<Step> { all_steps().filter(step => sheet.is_dead(step)) }

test "a number fits only between a lower and a higher one" {
  sheet = sheet_with([(3, 22), (7, 41)])
  expect all_steps().filter(step => sheet.fits(35, step)) == [4, 5, 6]
  expect all_steps().filter(step => sheet.fits(21, step)) == [0, 1, 2]
  expect sheet.candidates(0) == [11, 12, 13, 14, 15, 16, 21]
}

test "a number can't be written twice" { expect not sheet_with([(3, 22)]).has_place_for(22) }

test "a roll is a miss only if all of its numbers are shut out" {
  sheet = sheet_with([(0, 32)])
  expect sheet.is_miss(Roll { first: 1, second: 2, third: 3 })
  expect not sheet.is_miss(Roll { first: 1, second: 3, third: 3 })
}

test "the squares between 36 and 41 are dead, since no dice spell 37 to 40" {
  expect dead_steps(sheet_with([(10, 36), (13, 41)])) == [11, 12]
}

test "squares that compete for one number are alive until it's written" {
  var sheet = sheet_with([(10, 33), (14, 35)])
  expect dead_steps(sheet) == []
  sheet.write(34, 12)
  expect dead_steps(sheet) == [11, 13]
}

test "the squares before 11 and after 66 are dead" {
  expect dead_steps(sheet_with([(2, 11), (23, 66)])) == [0, 1, 24]
}

test "a sheet is finished when its last live square is written" {
  var sheet = sheet_with([(0, 64), (2, 66)])
  expect not sheet.is_finished()
  sheet.write(65, 1)
  expect sheet.is_finished() and sheet.written_count() == 3
}
