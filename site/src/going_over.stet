// A finished game, roll by roll. It keeps its own copy of the games, which no other tab can change.
import icons { Icon }
import widgets/list_keys
import ./board { Board }
import ./commentary { Commentary }
import ./contest { Player }
import ./die { Dice }
import ./game { Game }
import ./popup { Popup }
import ./review { Review, advice_at, standing_of }
import ./session
import ./squares { Marks }

pub view GoingOver(game: Game, on.close, on.play_on) {
  var review = Review(game, session.friend)
  var turn: Size = 0
  var shown_player = Player.you

  live standings = @review.entrants().map(entrant => standing_of(entrant, @turn))
  live shown = @standings.first_where(it => it.player == @shown_player) else panic("they played")
  live roll = @review.own.seed.roll(@turn)
  live advice = advice_at(@review.own, @turn)
  live marks = Marks {
    played: @shown.effect?.move,
    advised: if @shown_player == :you { @advice?.move } else { none },
  }

  live is_own_roll = @turn < @review.own.moves.size
  live is_under_way = session.is_under_way(@review.own.seed)
  live can_play_on = @is_own_roll and not @is_under_way

  fn play_on() {
    if @can_play_on and session.play_on(@review, @turn) { on.play_on() }
  }

  fn step(move: list_keys.Move) {
    @turn = list_keys.item_after(move, @turn, @review.roll_count(), :stop, _ => true) else return
  }

  // With Alt or the like, an arrow is the browser's.
  fn press(event: KeyEvent) {
    if event.alt or event.ctrl or event.meta { return }
    step(list_keys.move_for(event.key, :row) else return)
    event.prevent_default()
  }

  <Popup title="Going over it" class="going-over" on.close={on.close()} on.keydown={press(event)}>
    <div class="spread">
      <div class="plot">
        <Board game={@shown.game} mode={:gone_over(@marks)} id_prefix="past-square"/>
      </div>
      <div class="notes">
        <div
          class="stepper"
          role="group"
          aria-label="Rolls"
          aria-describedby="commentary"
          tabindex="-1"
          autofocus
        >
          <button
            class="icon"
            aria-label="Previous roll"
            aria-disabled={@turn == 0}
            on.click={step(:previous)}
          >
            <Icon name={icons.chevron_left}/>
          </button>
          <h3>"Roll {@turn + 1} of {@review.roll_count()}"</h3>
          <Dice roll={@roll}/>
          <button
            class="icon"
            aria-label="Next roll"
            aria-disabled={@turn + 1 == @review.roll_count()}
            on.click={step(:next)}
          >
            <Icon name={icons.chevron_right}/>
          </button>
        </div>
        <Commentary turn={@turn} roll={@roll} standings={@standings} advice={@advice}/>
        <div class="choices">
          if @is_under_way {
            <p id="obstacle" class="alert warning" role="alert">
              "You have an unfinished game on this seed. To play on, finish that game first."
            </p>
          }
          <WormChoice players={@standings.map(it => it.player)} chosen={edit @shown_player}/>
          <button
            class="primary"
            aria-disabled={not @can_play_on}
            aria-describedby="obstacle"
            on.click={play_on()}
          >
            "Play on from here"
          </button>
        </div>
        <Rolls review={@review} turn={edit @turn}/>
      </div>
    </div>
  </Popup>
}

// These aren't tabs, which would take the arrow keys for themselves.
view WormChoice(players: [Player], edit chosen: Player) {
  <div class="segmented whose" role="group" aria-label="Whose worm to see">
    for player in players {
      <button aria-pressed={player == @chosen} on.click={@chosen = player}>{player.label}</button>
    }
  </div>
}

view Rolls(review: Review, edit turn: Size) {
  live wastes = List.filled_by(review.roll_count(), at => review.wasted_at(at))

  <div class="rolls" role="group" aria-label="Go to a roll">
    for at, wasted in @wastes key at {
      cost: Text = if wasted == 0 { "" } else { ", wasted {wasted.with_noun("square", "squares")}" }
      <button
        class="plain"
        class.wasteful={wasted > 0}
        aria-label="Roll {at + 1}{cost}"
        aria-current={at == @turn}
        on.click={@turn = at}
      >
        {at + 1}
      </button>
    }
  </div>
}
