// How the game stands: its misses, and the race against each rival.
import ./contest { Entrant }
import ./game { miss_limit }
import ./outlook { miss_percent }
import ./session

pub view Scoreboard() {
  live game = session.game

  <section class="panel" aria-label="Scores">
    if not @game.is_over() {
      <dl>
        <div><dt>"Score"</dt><dd id="score">{@game.score().total()}</dd></div>
        <div><dt>"Misses"</dt><dd><Misses count={@game.misses()}/></dd></div>
        <div><dt>"Miss risk"</dt><dd id="risk">"{miss_percent(session.preview)}%"</dd></div>
      </dl>
    }
    <ul>
      for entrant in session.entrants { <Lane entrant={entrant}/> }
    </ul>
    if session.is_link_damaged {
      <p class="alert warning">
        "Your friend's game couldn't be read from this link, but you can still play."
      </p>
    }
  </section>
}

view Misses(count: Int) {
  <span class="misses" role="img" aria-label="{count} of {miss_limit}">
    for miss in 0..miss_limit {
      <span class="miss" class.taken={miss < count}>
        if miss < count { "×" }
      </span>
    }
  </span>
}

// A rival keeps pace with the player, roll for roll. The pale bar shows where they'll finish.
view Lane(entrant: Entrant) {
  live final = entrant.game.score().total()
  live so_far = if session.game.is_over() {
    @final
  } else {
    entrant.game.score_after(session.game.moves.size).total()
  }

  live full_width = max(session.entrants.map(it => it.game.score().total()).max() else 0, 1)

  <li class="lane {entrant.player.name}">
    <span>
      {entrant.player.label}
      if entrant.kind is some(kind) { <small class="kind">" {kind.label}"</small> }
    </span>
    <span class="track">
      <span class="bar final" style.width="{100 * @final / @full_width}%"></span>
      <span class="bar so-far" style.width="{100 * @so_far / @full_width}%"></span>
    </span>
    <span class="points">
      <b>{@so_far}</b>
      if @so_far != @final { <small>" of {@final}"</small> }
    </span>
  </li>
}
