// What takes the place of the dice when the game is over.
import widgets/tabs
import ./contest { verdict }
import ./game { miss_limit }
import ./session
import ./share { Share }

pub view Ending(on.go_over) {
  var is_sharing = false

  live score = session.game.score()

  <section class="panel ending" aria-label="Result" tabindex="-1" autofocus>
    <h2>
      if session.game.misses() == miss_limit {
        "That's three misses"
      } else {
        "No squares left to fill"
      }
    </h2>
    <p class="total">
      <b>{@score.total()}</b> if @score.total() == 1 { " point" } else { " points" }
    </p>
    <p class="sum">"{@score.numbers} for numbers + {@score.bridges} for bridges"</p>
    if session.latest_try.kind is some(kind) { <p class="kind">"This was a {kind.label}."</p> }
    <div>
      for rival in session.rivals {
        <p class="verdict" class.won={@score.total() > rival.game.score().total()}>
          {verdict(@score.total(), rival)}
        </p>
        if rival.kind is some(kind) { <p class="rivals-kind">"Theirs was a {kind.label}."</p> }
      }
    </div>
    <small class="caption">"Compare the finished worms"</small>
    <tabs.Tabs
      id="sheets"
      class="sheets"
      aria-label="Finished worms"
      items={session.entrants.map(entrant => entrant.player)}
      selected={session.shown.player}
      on.select={session.show(value)}
    >
      view label(player) { {player.label} }
    </tabs.Tabs>
    <button on.click={on.go_over()}>"Go over it"</button>
    <button class="primary" on.click={@is_sharing = true}>"Challenge a friend"</button>
    <div class="pair">
      <button on.click={session.restart()}>"Same dice again"</button>
      <button on.click={session.open(session.any_seed())}>"Another worm"</button>
    </div>
  </section>
  if @is_sharing { <Share on.close={@is_sharing = false}/> }
}
