// The grid: a drawing of the worm and its bridges, with the squares laid over it.
import ./game { Game, Move }
import ./geometry { halfway, heading }
import ./line { Line, Step }
import ./squares { Mode, Squares }
import ./scoring { Bridge }
import ./sheet { Sheet }
import ./worm { Mood, Worm }

// Two boards that are on the page together need different prefixes for their squares' ids.
pub view Board(game: Game, mode: Mode, id_prefix: Literal = "square", on.pick: Step) {
  live preview = mode.pencil().preview(game)

  <div class="board">
    <svg viewBox="0 0 500 500" aria-hidden="true">
      <Worm line={game.line} mood={mood_of(game, mode)}>
        for i, bridge in game.bridges key i {
          <BridgeMark line={game.line} bridge={bridge} sheet={@preview}/>
        }
      </Worm>
    </svg>
    <div class="squares" role="group" aria-label="Squares, from tail to head">
      <Squares game={game} mode={mode} id_prefix={id_prefix} on.pick={on.pick(value)}/>
    </div>
  </div>
}

fn mood_of(game: Game, mode: Mode) -> Mood {
  is_miss = if mode is :gone_over(marks) { marks.played == Move.miss } else { game.allows(:miss) }
  if is_miss { return :glum }
  if game.misses() == 2 and not game.is_over() { :uneasy } else { :happy }
}

view BridgeMark(line: Line, bridge: Bridge, sheet: Sheet) {
  live at = halfway(line, bridge.earlier, bridge.later)

  <g class="bridge {bridge.state(sheet).name}" transform="translate({@at.x} {@at.y})">
    <path d="M-23 0 H23" transform="rotate({heading(line, bridge.earlier, bridge.later)})"/>
    <circle r="10.5"/>
    <text y="4.5">{bridge.points()}</text>
  </g>
}
