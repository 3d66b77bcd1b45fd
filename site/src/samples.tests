// Values that several files' tests start from.
import ./dice { Number }
import ./line { Step }
import ./sheet { Sheet }

pub fn sheet_with(entries: [(Step, Number)]) -> Sheet {
  var sheet = Sheet()
  for (step, number) in entries { sheet.write(number, step) }

  sheet
}
