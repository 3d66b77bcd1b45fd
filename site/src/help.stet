import widgets/shortcuts { KeyCaps }
import ./popup { Popup }

pub view Help(on.close) {
  <Popup title="How to play" on.close={on.close()}>
    <dl>
      <dt><Tile number={25}/><Tile number={52}/></dt>
      <dd>
        <b>"Pick a number. "</b>
        "Any two of the three dice make one, in either order."
      </dd>
      <dt><Tile number={23}/><span class="rise">"→"</span><Tile number={41}/></dt>
      <dd>
        <b>"Keep the worm rising. "</b>
        "Write it in any square, so long as the numbers climb from tail to head with no repeats. "
        "Each number scores 1."
      </dd>
      <dt><Tile number={14}/><span class="bead">"5"</span><Tile number={54}/></dt>
      <dd>
        <b>"Bridge the bends. "</b>
        "A bridge joins squares that touch across a bend. Match their last digits to score 2, 3 or "
        "5. The farther apart they are along the worm, the more it's worth."
      </dd>
      <dt><Tile number={36}/><span class="tile hatched"></span><Tile number={41}/></dt>
      <dd>
        <b>"Leave room. "</b>
        "Where a gap has more squares than numbers, the extra ones are wasted. A square that no "
        "roll could fill is shaded as dead."
      </dd>
      <dt class="crosses">"× × ×"</dt>
      <dd>
        <b>"Three misses end it. "</b>
        "If any number fits you must write one, and if none does, that's a miss. The miss risk is "
        "the chance that a fresh roll would miss."
      </dd>
    </dl>
    <p>"The early bird plays the same dice, and doesn't peek ahead. Don't let it get the worm."</p>
    <p>
      <b>"Go over it"</b>
      " steps through a finished game, from its result or from My games. Each roll shows everyone's "
      "move, and what the bird would have written on your worm. Rolls on which you wasted squares "
      "stand out. Step with the buttons or the left and right arrows, and leave with Escape."
    </p>
    <p>
      <b>"Play on from here"</b>
      " begins a replay with your moves before that roll, and keeps your best game. If you have an "
      "unfinished game on that seed, finish it first."
    </p>
    <p>
      <b>"Remove"</b>
      ", in My games, clears out a seed's best game, its best score and any unfinished game, for "
      "good. It asks first. You've seen that seed's dice, so any later game on it is a replay."
    </p>
    <p class="muted wide-only">
      "With keys, type a number, steer with the arrows, and press " <KeyCaps keys="enter"/> ". "
      <KeyCaps keys="m"/> " takes a miss, and " <KeyCaps keys="escape"/> " clears your choice."
    </p>
  </Popup>
}

view Tile(number: Int) { <span class="tile digit-{number % 10}">{number}</span> }

// Enough of the rules to begin with, for beside the board.
pub view Primer() {
  <ul class="primer">
    <li>
      <b>"Each number scores 1."</b> " Low ones go near the tail, and high ones near the head."
    </li>
    <li><b>"Bridges score more."</b> " Match the last digits on both sides of one."</li>
    <li><b>"Three misses end the game."</b> " A miss is a roll with nothing that fits."</li>
  </ul>
}
