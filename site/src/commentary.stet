// One roll of a finished game, in words. A screen reader says it all again at each step.
import ./dice { Roll }
import ./effect { Effect }
import ./review { Standing }

pub view Commentary(turn: Size, roll: Roll, standings: [Standing], advice: Effect?) {
  <div id="commentary" role="status">
    <p class="sr-only">"Roll {turn + 1} was {roll.first}, {roll.second}, {roll.third}."</p>
    for standing in standings {
      <p class="said {standing.player.name}">
        <b>{standing.player.label}</b> " {account(standing)}"
      </p>
      if standing.player == :you and advice is some(advised) {
        <p class="said tip"><b>"Advice:"</b> " {advice_text(advised, standing)}"</p>
      }
    }
  </div>
}

fn account(standing: Standing) -> Text {
  (score, misses) = (standing.game.score().total(), standing.game.misses())
  tally = "Score {score}, {misses.with_noun("miss", "misses")}."
  effect = standing.effect else return "finished earlier. {tally}"
  if effect.move is :miss { return "missed, for no points and no waste. {tally}" }
  outcome = "scored {effect.points_text()} and wasted {effect.waste_text()}"
  "wrote {placing(effect)}, which {outcome}. {tally}"
}

fn advice_text(advice: Effect, own: Standing) -> Text {
  choice = if own.effect?.move == advice.move { "your own move," } else { "the bird would write" }
  outcome = "scores {advice.points_text()} and wastes {advice.waste_text()}"
  "{choice} {placing(advice)}, which {outcome}."
}

fn placing(effect: Effect) -> Text {
  :write(number, step) = effect.move else panic("a miss has no square")
  "{number} in square {step + 1}"
}
