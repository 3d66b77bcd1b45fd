import ./dice { Face, Roll }

// A face is a grid of three by three, numbered in reading order.
table pips(face: Face) -> List<Int> {
  1    => [4]
  2    => [2, 6]
  3    => [2, 4, 6]
  4    => [0, 2, 6, 8]
  5    => [0, 2, 4, 6, 8]
  else => [0, 2, 3, 5, 6, 8]
}

// Whoever draws these sets `--die-size` and `--die-gap`.
pub view Dice(roll: Roll) {
  <div class="dice">
    <Die face={roll.first}/>
    <Die face={roll.second}/>
    <Die face={roll.third}/>
  </div>
}

view Die(face: Face) {
  <svg class="die digit-{face}" viewBox="0 0 60 64" role="img" aria-label="A die showing {face}">
    <rect class="edge" x="1" y="5" width="58" height="58" rx="14"/>
    <rect class="face" x="1" y="1" width="58" height="58" rx="14"/>
    for pip in pips(face) {
      <circle cx={16 + pip % 3 * 14} cy={16 + pip / 3 * 14} r="5"/>
    }
  </svg>
}
