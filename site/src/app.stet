import ./board { Board }
import ./session
import ./squares { Squares }
import ./tray { Tray }

view Page() {
  <div class="garden light">
    <header><h1>"Numbers Along the " <em>"Wriggle"</em></h1></header>
    <main>
      <Board game={session.game} sheet={session.preview}>
        <Squares game={session.game} pencil={session.pencil} on.pick={session.pick_square(value)}/>
      </Board>
      <div class="side">
        if not session.game.is_over() { <Tray/> }
      </div>
    </main>
  </div>
}
