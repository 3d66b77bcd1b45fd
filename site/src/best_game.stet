// A seed's best game, to look at, to go over and to challenge a friend with.
import ./board { Board }
import ./going_over { GoingOver }
import ./popup { Popup }
import ./session
import ./share { ShareLink }
import ./tries { Try }

pub view BestGame(best: Try, on.close, on.play_on) {
  var is_going_over = false

  task close_once_removed {
    run while not @is_going_over and session.best_try(best.game.seed.name) is none

    on.close()
  }

  <Popup title="Best game" on.close={on.close()}>
    <p class="best-score">
      <b>{best.game.score().total().with_noun("point", "points")}</b> " on {best.game.seed.name}"
    </p>
    <div class="plot"><Board game={best.game} mode={:finished} id_prefix="best-square"/></div>
    <ShareLink shared={best}/>
    <button on.click={@is_going_over = true}>"Go over it"</button>
  </Popup>
  if @is_going_over {
    <GoingOver game={best.game} on.close={@is_going_over = false} on.play_on={on.play_on()}/>
  }
}
