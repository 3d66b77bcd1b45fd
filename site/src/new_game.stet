import router
import ./invitation { Invitation }
import ./popup { Popup }
import ./seed { Seed }
import ./session

pub view NewGame(on.close) {
  var typed = ""

  live reading = Invitation.read(@typed)

  fn start(seed: Seed) {
    session.open(seed)
    on.close()
  }

  fn start_typed() {
    chosen = @reading.invitation() else return
    router.push(chosen.href())
    on.close()
  }

  <Popup title="New game" on.close={on.close()}>
    <p>"A seed decides the worm's shape and every roll. The game that you're in will be kept."</p>
    <div class="pair">
      <button class="primary" autofocus on.click={start(session.any_seed())}>"Random worm"</button>
      <button on.click={start(session.todays_seed())}>"Today's worm"</button>
    </div>
    <form on.submit={start_typed()}>
      <label>
        "Or a seed of your own, or a friend's"
        <input placeholder="mossy-turnip-421" autocapitalize="none" value={edit @typed}/>
      </label>
      if @reading == :unclear_link {
        <p class="alert warning" role="alert">
          "It isn't clear where that link ends. Paste the link alone, with nothing around it."
        </p>
      } else if @reading == :link_without_seed {
        <p class="alert warning" role="alert">
          "That link has no seed in it. Try opening it instead."
        </p>
      }
      <button disabled={@reading is not :found(_)}>"Play this seed"</button>
    </form>
  </Popup>
}
