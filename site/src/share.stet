// A link that gives a friend the same dice. After a game it has the moves too, to race against.
import browser
import widgets/toasts
import ./invitation { Invitation }
import ./popup { Popup }
import ./session
import ./tries { Try }

pub view Share(on.close) {
  live game = session.game

  <Popup title="Share these dice" on.close={on.close()}>
    <p>
      "Whoever opens this link gets the same worm and the same rolls. "
      if @game.is_over() {
        "They'll race your {@game.score().total()} roll by roll, and see your worm when they finish."
      } else {
        "Share it after your game, and they can race your score too."
      }
    </p>
    <ShareLink shared={session.latest_try}/>
  </Popup>
}

pub view ShareLink(shared: Try) {
  var page_address = "{window.origin}{window.location.pathname}"

  live invitation = Invitation.to_race(shared)
  live link = "{@page_address}{@invitation.href()}"

  if @invitation.kind is some(kind) {
    <p class="kind">"This was a {kind.label}, and the link says so."</p>
  }
  <label>"Link" <input readonly value={@link}/></label>
  <button class="primary" autofocus on.click={copy_link(@link)}>"Copy the link"</button>
}

action copy_link(link: Text) {
  skip if running

  if await Clipboard.write(link) {
    toasts.show("The link is copied.", kind: :success)
  } else {
    toasts.show(
      "This browser wouldn't copy it. Select the link and copy it yourself.",
      kind: :error,
    )
  }
}
