// One roll of a finished game, in words. A screen reader says it all again at each step.
import ./dice { Roll }
import ./review { Standing }

pub view Commentary(turn: Size, roll: Roll, standings: [Standing]) {
  <div class="commentary" role="status" tabindex="-1" autofocus>
    <p class="sr-only">"Roll {turn + 1} was {roll.first}, {roll.second}, {roll.third}."</p>
    for standing in standings {
      <p class="said {standing.player.name}"><b>{standing.player.label}</b> " {account(standing)}"</p>
    }
  </div>
}

fn account(standing: Standing) -> Text {
  (score, misses) = (standing.game.score().total(), standing.game.misses())
  tally = "Score {score}, {misses.with_noun("miss", "misses")}."
  effect = standing.effect else return "finished earlier. {tally}"
  :write(number, step) = effect.move else return "missed, for no points and no waste. {tally}"
  outcome = "scored {effect.points_text()} and wasted {effect.waste_text()}"
  "wrote {number} in square {step + 1}, which {outcome}. {tally}"
}
