// A seed's best game, to look at and to challenge a friend with.
import ./board { Board }
import ./popup { Popup }
import ./share { ShareLink }
import ./tries { Try }

pub view BestGame(best: Try, on.close) {
  <Popup title="Best game" on.close={on.close()}>
    <p class="best-score">
      <b>{best.game.score().total().with_noun("point", "points")}</b> " on {best.game.seed.name}"
    </p>
    <div class="plot"><Board game={best.game} id_prefix="best-square"/></div>
    <ShareLink played={best}/>
  </Popup>
}
