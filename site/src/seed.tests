expect Seed.read("  Mossy  TURNIP - 42 ")?.name == "mossy-turnip-42"
expect Seed.read(each("", "  ", "- -")) is none

// Text that's pasted often has no-break spaces, and a Japanese keyboard types wide ones.
test "no kind of space counts" {
  space = each("\t", "\u{a0}", "\u{202f}", "\u{3000}")
  expect Seed.read("mossy{space}turnip {space}42")?.name == "mossy-turnip-42"
}

test "a seed's name reads back as the same seed" (typed: Text) {
  seed = Seed.read(typed) else return
  expect Seed.read(seed.name) == seed
}

test "a seed that's made up reads back too" (number: Int) {
  var rng = random.new(number)
  seed = Seed.made_up(edit rng)
  expect Seed.read(seed.name) == seed
}

test "another seed has another line and other dice" {
  (fern, newt) = (Seed { name: "fern" }, Seed { name: "newt" })
  expect fern.line() != newt.line() and fern.roll(0) != newt.roll(0)
}

test "the dice fall in all 216 ways" {
  expect Set.of(List.filled_by(3000, turn => Seed { name: "fern" }.roll(turn))).size == 216
}

// Links that people have already shared depend on this.
test "a seed keeps its line and its dice from one release to the next" {
  fern = Seed { name: "fern" }
  rolls = List.filled_by(10, turn => fern.roll(turn))
  faces = rolls.map(roll => "{roll.first}{roll.second}{roll.third}").join(" ")
  expect faces == "435 646 164 566 136 513 432 554 326 164"
  squares = fern.line().squares.map(square => "{square.row}{square.column}").join(" ")
  expect squares == "22 23 24 34 44 43 33 32 42 41 40 30 31 21 20 10 00 01 11 12 02 03 13 14 04"
}
