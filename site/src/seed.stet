// A seed is a few words that decide a game's line and all of its dice.
import fnv
import random { Rng }
import time
import unicode
import ./dice { Roll }
import ./line { Line }

const adjectives: List<Text> = [
  "mossy", "dewy", "muddy", "sleepy", "leafy", "soggy", "sunny", "curly", "nimble", "plump",
  "shy", "rusty", "misty", "jolly", "tangled", "velvet", "wonky", "speckled", "early", "windy",
]

const nouns: List<Text> = [
  "turnip", "acorn", "radish", "pebble", "beetle", "clover", "puddle", "trowel", "parsnip", "snail",
  "bramble", "thistle", "mole", "pumpkin", "fern", "teapot", "nettle", "apple", "barrow", "newt",
]

pub type Seed { pub readonly name: Text }

// Capitals don't count, and nor does what kind of gap is between two words, so a seed can be read
// aloud to a friend.
pub fn Seed.read(typed: Str) -> Seed? {
  var spaced = ""
  for char in typed.chars {
    spaced.push_char(if char == '-' or char.is_space() { ' ' } else { char })
  }

  name = unicode.name_key(spaced).words().list().join("-")
  if name.is_empty() { return none }
  Seed { name }
}

pub fn Seed.of_day(day: time.Date) -> Seed { Seed { name: "{day}" } }

pub fn Seed.made_up(edit rng: Rng) -> Seed {
  adjective = adjectives[rng.below(adjectives.size)]
  noun = nouns[rng.below(nouns.size)]
  Seed { name: "{adjective}-{noun}-{rng.between(100, 999)}" }
}

pub fn Seed.line(self) -> Line {
  var rng = @stream(0)
  Line.winding(edit rng)
}

// Each turn has its own generator, so nothing that a player does can change a later roll.
pub fn Seed.roll(self, turns_played: Size) -> Roll {
  var rng = @stream(turns_played + 1)
  first = rng.between(1, 6)
  second = rng.between(1, 6)
  third = rng.between(1, 6)
  Roll { first, second, third }
}

fn Seed.stream(self, index: Int) -> Rng { random.stream(fnv.hash_64(@name), index) }
