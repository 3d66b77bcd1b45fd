// What a link holds: a seed, and perhaps the transcript of the game that its sender played.
import url
import ./seed { Seed }

pub data Invitation { seed: Seed, moves: Text? = none }

pub fn Invitation.href(self) -> Href {
  if @moves is some(moves) { "?seed={@seed.name}&friend={moves}" } else { "?seed={@seed.name}" }
}

// Someone who is asked for a seed may well paste a whole link, which as a seed has other dice.
pub fn Invitation.read(typed: Str) -> Invitation? {
  query = typed.trim().cut('#').0.cut('?').1 else ""
  name = url.find_param(query, "seed") else return Invitation { seed: try Seed.read(typed) }
  Invitation { seed: try Seed.read(name), moves: url.find_param(query, "friend") }
}
