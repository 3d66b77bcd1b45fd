import router
import ./invitation { Invitation }
import ./popup { Popup }
import ./seed { Seed }
import ./session

pub view NewGame(on.close) {
  var typed = ""

  fn start(seed: Seed) {
    session.open(seed)
    on.close()
  }

  fn start_typed() {
    invitation = Invitation.read(@typed) else return
    router.push(invitation.href())
    on.close()
  }

  <Popup title="New game" on.close={on.close()}>
    <p>"A seed decides the worm's shape and every roll. The game that you're in will be kept."</p>
    <div class="pair">
      <button class="primary" autofocus on.click={start(session.any_seed())}>"Random worm"</button>
      <button on.click={start(session.todays_seed())}>"Today's worm"</button>
    </div>
    <form on.submit={start_typed()}>
      <label>
        "Or a seed of your own, or a friend's"
        <input placeholder="mossy-turnip-421" autocapitalize="none" value={edit @typed}/>
      </label>
      <button disabled={Invitation.read(@typed) is none}>"Play this seed"</button>
    </form>
  </Popup>
}
