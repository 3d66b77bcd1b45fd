// A finished game to go over, beside its rivals'. Turns count from 0, so turn 0 has roll 1.
import ./bird { best_move, birds_game }
import ./contest { Entrant, Player }
import ./effect { Effect, effect_of, is_effect }
import ./game { Game }
import ./invitation { Invitation }
import ./seed { Seed }
import ./tries { Try }

pub type Review { pub readonly own: Game, pub readonly friend: Entrant?, bird: Game }
  // Everyone played the same dice.
  claim @bird.seed == @own.seed and if @friend is some(friend) { friend.game.seed == @own.seed }

// `friend` is whoever the page has, who may have played another seed.
pub fn Review.new(own: Game, friend: Entrant?) -> Review {
  require own.is_over()
  claim result.own == own and result.bird == birds_game(own.seed)
  claim result.friend == if friend?.game.seed == own.seed { friend } else { none }

  is_rival = friend?.game.seed == own.seed
  Review { own, friend: if is_rival { friend } else { none }, bird: birds_game(own.seed) }
}

pub fn Review.entrants(self) -> List<Entrant> {
  claim result.has(Entrant { player: :you, game: @own })
  claim result.has(Entrant { player: :bird, game: @bird })
  claim if @friend is some(friend) {
    result.has(friend) and result.size == 3
  } else {
    result.size == 2
  }

  (you, bird) = (Entrant { player: :you, game: @own }, Entrant { player: :bird, game: @bird })
  if @friend is some(friend) { [you, friend, bird] } else { [you, bird] }
}

// The link to this race: its seed, and the friend's game if there is one.
pub fn Review.invitation(self) -> Invitation {
  friend = @friend else return Invitation { seed: @own.seed }
  Invitation.to_race(Try { game: friend.game, kind: friend.kind })
}

// It runs to the last roll that any player used.
pub fn Review.roll_count(self) -> Size {
  claim every entrant in @entrants() { entrant.game.moves.size <= result }
  claim any entrant in @entrants() { entrant.game.moves.size == result }

  max(max(@own.moves.size, @bird.moves.size), @friend?.game.moves.size else 0)
}

// A player's game after one roll, and what they did with that roll, unless they had finished.
pub data Standing { key player: Player, game: Game, effect: Effect? }

pub fn standing_of(entrant: Entrant, turn: Size) -> Standing {
  spec whole = entrant.game
  claim result.player == entrant.player and result.game.seed == whole.seed
  claim match result.effect {
    some(effect) => turn < whole.moves.size
      and result.game.moves == whole.moves[..turn + 1]
      and effect.move == whole.moves[turn]
      and is_effect(effect, whole.after(turn), result.game)
    none => turn >= whole.moves.size and result.game == whole
  }

  game = entrant.game
  Standing { player: entrant.player, game: game.after(turn + 1), effect: effect_at(game, turn) }
}

fn effect_at(game: Game, turn: Size) -> Effect? {
  effect_of(game.after(turn), try game.moves.get(turn))
}

// How many squares the player wasted on this turn.
pub fn Review.wasted_at(self, turn: Size) -> Int { effect_at(@own, turn)?.wasted else 0 }

// What the bird would have written on this turn, in the place of the game's own number.
pub fn advice_at(game: Game, turn: Size) -> Effect? {
  claim (result is not none) == (game.moves.get(turn) is some(:write(_, _)))
  claim if result is some(advice) {
    advice.move is :write(_, _) and game.after(turn).allows(advice.move)
  }

  claim every after: Game {
    if result is some(advice)
        and after.seed == game.seed
        and after.moves == game.moves[..turn] + [advice.move] {
      is_effect(advice, game.after(turn), after)
    }
  }

  if game.moves.get(turn) is not some(:write(_, _)) { return none }
  before = game.after(turn)
  prove not before.sheet.is_miss(before.roll())
  effect_of(before, best_move(before.sheet, before.bridges, before.roll()))
}

// The advice depends on the worm before the roll, and on that roll. Later dice and moves, and the
// number that the player wrote, make no difference.
pub proof fn advice_knows_no_later_roll(one: Game, other: Game, turn: Size) {
  require turn < one.moves.size and turn < other.moves.size
  require one.line == other.line and one.moves[..turn] == other.moves[..turn]
  require one.seed.roll(turn) == other.seed.roll(turn)
  claim advice_at(one, turn) == advice_at(other, turn)

  (mine, theirs) = (one.after(turn), other.after(turn))
  prove identical(mine.sheet, theirs.sheet) and identical(mine.bridges, theirs.bridges)
  prove mine.roll() == theirs.roll()
  prove (one.moves[turn] is :miss) == (other.moves[turn] is :miss)
}

// The bird advises just as it plays.
pub proof fn the_bird_takes_its_own_advice(seed: Seed, turn: Size) {
  claim if advice_at(birds_game(seed), turn) is some(advice) {
    birds_game(seed).moves.get(turn) == advice.move
  }
}
