// The people, and the bird, who have played one seed.
import ./game { Game }
import ./seed { Seed }
import ./transcript
import ./tries { TryKind }

pub table Player | label: Str   | in_sentence: Str {
  you            | "You"        | "you"
  bird           | "Early bird" | "the early bird"
  friend         | "Friend"     | "your friend"
}

// Only a friend has a `kind`, and only if their link gave one.
pub data Entrant { key player: Player, game: Game, kind: TryKind? = none }

// Only finished games are shared, so one that stops early is from a link that was cut short.
pub fn friend_from(seed: Seed, moves: Str, mark: Str) -> Entrant? {
  // Whatever a link says, the friend has played this seed, and to the end.
  claim if result is some(friend) { friend.game.seed == seed and friend.game.is_over() }
  claim if result is some(friend) { (friend.kind == :first) == (mark == "first") }

  game = try transcript.read(seed, moves)
  if not game.is_over() { return none }
  Entrant { player: :friend, game, kind: TryKind.from_name(mark) }
}

pub fn verdict(own_score: Int, rival: Entrant) -> Text {
  lead = own_score - rival.game.score().total()
  (name, margin) = (rival.player.in_sentence, lead.abs().with_noun("point", "points"))
  if lead == 0 { return "You tied with {name}." }
  if lead > 0 { "You beat {name} by {margin}!" } else { "You were {margin} behind {name}." }
}
