// What a move scores, and how many squares it wastes.
import ./game { Game, Move }
import ./outlook { wasted_squares }
import ./scoring { score_of }

pub data Effect { move: Move, points: Int, wasted: Int }

// It's the difference between the game before the move and the game after it.
pub spec fn is_effect(effect: Effect, before: Game, after: Game) -> Bool {
  effect.points == after.score().total() - before.score().total()
    and effect.wasted == wasted_squares(after.sheet) - wasted_squares(before.sheet)
}

pub fn effect_of(game: Game, move: Move) -> Effect {
  claim result.move == move
  claim every after: Game {
    if after.seed == game.seed and after.moves == game.moves + [move] {
      is_effect(result, game, after)
    }
  }

  sheet = if move is :write(number, step) { game.sheet.after(number, step) } else { game.sheet }
  prove every after: Game {
    if after.seed == game.seed and after.moves == game.moves + [move] {
      identical(after.sheet, sheet) and identical(after.bridges, game.bridges)
    }
  } by {
    prove after.moves[..after.moves.size - 1] == game.moves
  }

  Effect {
    move,
    points: score_of(sheet, game.bridges).total() - game.score().total(),
    wasted: wasted_squares(sheet) - wasted_squares(game.sheet),
  }
}

pub fn Effect.points_text(self) -> Text { @points.with_noun("point", "points") }

pub fn Effect.waste_text(self) -> Text {
  if @wasted == 0 { "no squares" } else { @wasted.with_noun("square", "squares") }
}
