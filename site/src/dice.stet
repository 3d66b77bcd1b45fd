// Three dice, and the two-digit numbers that they offer.

pub type Face = Int where 1 <= it <= 6

// A number that two dice can spell. There are 36, since both digits are faces.
pub type Number = Int where 11 <= it <= 66 and 1 <= it % 10 <= 6

pub data Roll { first: Face, second: Face, third: Face }

// The rule: one die gives the tens, and a different die gives the units.
pub spec fn offers(roll: Roll, number: Int) -> Bool {
  faces = [roll.first, roll.second, roll.third]
  any tens in 0..3 {
    any units in 0..3 { tens != units and number == 10 * faces[tens] + faces[units] }
  }
}

fn spell(tens: Face, units: Face) -> Number { 10 * tens + units }

// The numbers on offer, from low to high and without repeats.
pub fn Roll.numbers(self) -> List<Number> {
  claim every number: Number { result.has(number) == offers(self, number) }

  (a, b, c) = (@first, @second, @third)
  spelled = [spell(a, b), spell(a, c), spell(b, a), spell(b, c), spell(c, a), spell(c, b)]
  all_numbers().filter(number => spelled.has(number))
}

// Every number that some roll offers, from low to high.
pub fn all_numbers() -> List<Number> {
  claim every number: Number { result.has(number) }

  List.filled_by(36, place => spell(place / 6 + 1, place % 6 + 1))
}

// Every Number really can be rolled.
pub spec fn roll_offering(number: Number) -> Roll {
  claim offers(result, number)

  Roll { first: number / 10, second: number % 10, third: 1 }
}

// The 216 ways that the dice can fall, which are equally likely.
pub fn all_rolls() -> List<Roll> {
  List.filled_by(216, i => Roll { first: i / 36 + 1, second: i / 6 % 6 + 1, third: i % 6 + 1 })
}
