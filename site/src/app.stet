import site
import widgets/dialog
import widgets/tabs
import widgets/toasts
import ./board { Board }
import ./ending { Ending }
import ./game { Game }
import ./going_over { GoingOver }
import ./help { Primer }
import ./journal { Journal }
import ./keyboard
import ./masthead { Masthead }
import ./save_notice { SaveNotice }
import ./saves
import ./scoreboard { Scoreboard }
import ./session
import ./spare
import ./tray { Tray }

const config = site.Config { base: "./" }

// Nothing is removed until the player confirms.
claim before session.remove(_) { dialog.confirm returned true }
claim never uses Journal.remove except [session.remove]

// Every change goes through the function that notices a failed save, and keeps the spare.
claim never uses Storage.set except [saves.change, spare.sync]

view Page() {
  // This is kept here, since another tab can take the result off the page.
  var gone_over: Game? = none

  <div class="garden light" on.keydown={keyboard.press(event)}>
    <Masthead/>
    <main>
      <SaveNotice/>
      if session.game.is_over() {
        <tabs.Panel id="sheets"><Board game={session.shown.game} mode={:finished}/></tabs.Panel>
      } else {
        <Board
          game={session.game}
          mode={:in_play(session.pencil)}
          on.pick={session.pick_square(value)}
        />
      }
      <div class="side">
        if session.game.is_over() {
          <Ending on.go_over={@gone_over = session.game}/>
        } else {
          <Tray/>
        }
        <Scoreboard/>
        if not session.game.is_over() { <Primer/> }
        <p class="seed">"Seed " <b>{session.game.seed.name}</b></p>
      </div>
    </main>
    if @gone_over is some(game) {
      <GoingOver game={game} on.close={@gone_over = none} on.play_on={@gone_over = none}/>
    }
    <dialog.ConfirmDialog/>
    <toasts.ToastList/>
  </div>
}
