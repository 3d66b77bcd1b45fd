// Whether a game was the first on its seed, or was played knowing the dice.
import json { Json }
import ./game { Game }

pub table TryKind | label: Str {
  first           | "first try"
  replay          | "replay"
}

pub TryKind is Json

// `kind` is none where it isn't known, as in a game from before tries were marked.
pub data Try { game: Game, kind: TryKind? }
