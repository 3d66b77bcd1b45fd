import site
import widgets/tabs
import widgets/toasts
import ./board { Board }
import ./ending { Ending }
import ./help { Primer }
import ./keyboard
import ./masthead { Masthead }
import ./save_notice { SaveNotice }
import ./scoreboard { Scoreboard }
import ./session
import ./tray { Tray }

const config = site.Config { base: "./" }

view Page() {
  <div class="garden light" on.keydown={keyboard.press(event)}>
    <Masthead/>
    <main>
      <SaveNotice/>
      if session.game.is_over() {
        <tabs.Panel id="sheets"><Board game={session.shown.game}/></tabs.Panel>
      } else {
        <Board game={session.game} pencil={session.pencil} on.pick={session.pick_square(value)}/>
      }
      <div class="side">
        if session.game.is_over() { <Ending/> } else { <Tray/> }
        <Scoreboard/>
        if not session.game.is_over() { <Primer/> }
        <p class="seed">"Seed " <b>{session.game.seed.name}</b></p>
      </div>
    </main>
    <toasts.ToastList/>
  </div>
}
