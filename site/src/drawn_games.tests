// Games that are drawn at random and played on the page, which has to agree with the model.
import test_tabs { BrowserTab, css, open_tab }
import ./bird { birds_game }
import ./dice { Number, Roll }
import ./game { Game, Move }
import ./line { Line, Step }
import ./paper { Paper, Style, crossings, drawn_moves, drawn_seed, paper_after, spelled_by, steps }
import ./page_steps {
  click_square, dice_shown, open_saved, play_on_from, said, save_of, show_worm, steps_marked,
}
import ./seed { Seed }
import ./transcript

with test_tabs

test "the page agrees with a game on paper, from the first roll to the result" {
  set_time_limit(120s)
  luck = each(0..6)
  seed = drawn_seed(luck)
  moves = drawn_moves(seed, Style.all[luck % 3], luck)
  tab = open_tab("/?seed={seed.name}")
  for turn, move in moves { play_checked_turn(tab, seed, moves[..turn], move) }

  expect_result(tab, seed, moves)
}

// Playing is slow, so this tries many more games by opening each at one turn. It counts back from
// the end, where the misses and the dead squares are.
test "the page agrees at any turn of a saved game" (luck: Int, style: Style, back: u8) {
  set_time_limit(120s)
  seed = drawn_seed(luck)
  moves = drawn_moves(seed, style, luck)
  turn = moves.size - Int(back) % (moves.size + 1)
  tab = open_saved(seed.name, save_of(seed.name, transcript_of(seed, moves[..turn])))
  if moves.get(turn) is some(move) {
    play_checked_turn(tab, seed, moves[..turn], move)
  } else {
    expect_result(tab, seed, moves)
  }
}

test "going over a game agrees with paper at every roll, and playing on takes up any of them" {
  set_time_limit(120s)
  luck = each(0..6)
  (seed, moves) = (drawn_seed(luck), drawn_moves(drawn_seed(luck), Style.all[luck % 3], luck))
  friends = drawn_moves(seed, :uneven, luck + 10)
  tab = open_saved(seed.name, save_of(seed.name, transcript_of(seed, moves)))
  tab.visit("/?seed={seed.name}&friend={transcript_of(seed, friends)}")
  tab.click("Go over it")
  birds = birds_game(seed).moves
  (label, shown) = [("You", moves), ("Friend", friends), ("Early bird", birds)][luck / 2]
  show_worm(tab, label)
  roll_count = max(moves.size, max(friends.size, birds.size))
  expect tab.count(css(".rolls button")) == roll_count
  for turn in 0..roll_count {
    roll = seed.roll(turn)
    expect dice_shown(tab, "dialog") == [roll.first, roll.second, roll.third]
    expect said(tab, "you") == "You {account_of(seed.line(), moves, turn)}"
    expect said(tab, "friend") == "Friend {account_of(seed.line(), friends, turn)}"
    expect said(tab, "bird") == "Early bird {account_of(seed.line(), birds, turn)}"
    paper = paper_after(shown[..min(turn + 1, shown.size)])
    expect_board(tab, paper, seed.line(), within: "dialog", id_prefix: "past-square")
    tab.press("right")
  }

  turn = (luck + 1) * (moves.size - 1) / 6
  play_on_from(tab, turn + 1)
  expect tab.is_visible("Roll {turn + 1}")
  expect_board(tab, paper_after(moves[..turn]), seed.line())
  expect_tray(tab, paper_after(moves[..turn]), seed.roll(turn))
}

fn transcript_of(seed: Seed, moves: [Move]) -> Text {
  var game = Game(seed)
  for move in moves { expect game.play(move) }

  transcript.write(game)
}

fn account_of(line: Line, moves: [Move], turn: Size) -> Text {
  made = moves[..min(turn + 1, moves.size)]
  (after, misses) = (paper_after(made), made.count(it => it is :miss))
  tally = "Score {after.score(line)}, {misses.with_noun("miss", "misses")}."
  move = moves.get(turn) else return "finished earlier. {tally}"
  :write(number, step) = move else return "missed, for no points and no waste. {tally}"
  before = paper_after(moves[..turn])
  gain = (after.score(line) - before.score(line)).with_noun("point", "points")
  cost = squares_text(after.wasted() - before.wasted())
  "wrote {number} in square {step + 1}, which scored {gain} and wasted {cost}. {tally}"
}

fn squares_text(count: Int) -> Text {
  if count == 0 { "no squares" } else { count.with_noun("square", "squares") }
}

fn play_checked_turn(tab: BrowserTab, seed: Seed, earlier: [Move], move: Move) {
  (paper, line, birds_moves) = (paper_after(earlier), seed.line(), birds_game(seed).moves)
  expect_board(tab, paper, line)
  if not earlier.is_empty() { expect_hints(tab, paper) }
  expect_tray(tab, paper, seed.roll(earlier.size))
  expect_race(tab, [paper, paper_after(birds_moves[..min(earlier.size, birds_moves.size)])], line)
  expect_risk(tab, paper)
  expect tab.texts(css("#score")) == ["{paper.score(line)}"]
  expect tab.count(css(".miss.taken")) == earlier.count(it => it is :miss)
  match move {
    :miss => tab.click("Take the miss")
    :write(number, step) => {
      tab.press("m")
      expect tab.is_visible("Roll {earlier.size + 1}")
      tab.click(css(".offer", text: "{number}"))
      click_square(tab, step)
      expect_preview(tab, paper, line, number, step)
      tab.click("Write {number}")
    }
  }
}

fn expect_result(tab: BrowserTab, seed: Seed, moves: [Move]) {
  (paper, line) = (paper_after(moves), seed.line())
  expect tab.texts(css(".total b")) == ["{paper.score(line)}"]
  expect not tab.is_visible("Take the miss")
  expect_board(tab, paper, line)
  expect_race(tab, [paper, paper_after(birds_game(seed).moves)], line)
}

// It's rounded, except that one roll in 216 shows as 1%, and all but one as 99%.
fn expect_risk(tab: BrowserTab, paper: Paper) {
  percent: Text = match paper.missing_rolls() {
    1 => "1"
    215 => "99"
    rolls => (F64(100 * rolls) / 216.0).round().to_fixed(0)
  }

  expect tab.texts(css("#risk")) == ["{percent}%"]
}

fn expect_board(
  tab: BrowserTab,
  paper: Paper,
  line: Line,
  within: Str = "main",
  id_prefix: Str = "square",
) {
  expect steps_marked(tab, "dead", id_prefix: id_prefix) == paper.dead()
  expect steps.map(step => tab.texts(css("#{id_prefix}-{step} .inked")).join(""))
    == paper.entries.map(entry => entry.map(number => "{number}") else "")
  expect_bridges(tab, paper, line, within: within)
}

// A bare number is one that's written. An empty square says what it could take.
fn expect_hints(tab: BrowserTab, paper: Paper) {
  expect tab.texts(css(".square")) == steps.map(step => match paper.could_hold(step) {
    [] => ""
    [number] => if paper.entries[step] == number { "{number}" } else { "only {number}" }
    [lowest, .., highest] => "{lowest}–{highest}"
  })
}

fn expect_bridges(tab: BrowserTab, paper: Paper, line: Line, within: Str = "main") {
  for (earlier, later) in crossings(line) {
    // Squares are 100 across, and a bridge is halfway between two of their centers.
    (a, b) = (line.squares[earlier], line.squares[later])
    place = "translate({50 * (a.column + b.column + 1)} {50 * (a.row + b.row + 1)})"
    state = paper.bridge_state(earlier, later)
    expect tab.count(css("{within} .bridge.{state}[transform='{place}']")) == 1
  }
}

fn expect_tray(tab: BrowserTab, paper: Paper, roll: Roll) {
  placeable = spelled_by(roll).filter(number => steps.any(step => paper.takes(number, step)))
  expect tab.texts(css(".offer")) == spelled_by(roll).map(number => "{number}")
  expect tab.texts(css(".offer:enabled")) == placeable.map(number => "{number}")
  expect tab.is_visible("Take the miss") == placeable.is_empty()
}

fn expect_race(tab: BrowserTab, papers: [Paper], line: Line) {
  expect tab.texts(css(".lane .points b")) == papers.map(paper => "{paper.score(line)}")
}

// With a number pencilled in, the page shows what it would do, and shades nothing more as dead.
fn expect_preview(tab: BrowserTab, paper: Paper, line: Line, number: Number, step: Step) {
  (after, dead, wasted) = (paper.plus(number, step), paper.dead(), paper.wasted())
  expect steps_marked(tab, "dead") == dead and not tab.is_visible("Take the miss")
  expect steps_marked(tab, "doomed") == after.dead().filter(it => not dead.has(it))
  expect_bridges(tab, after, line)

  places = steps.filter(it => paper.takes(number, it))
  tight = places.filter(it => paper.plus(number, it).wasted() > wasted)
  expect steps_marked(tab, "tight") == tight
  expect steps_marked(tab, "roomy") == places.filter(it => not tight.has(it))

  bonuses = places.map(it => paper.plus(number, it).score(line) - paper.score(line) - 1)
  expect tab.texts(css(".bonus")) == bonuses.filter(it => it > 0).map(it => "+{it}")

  (gain, waste) = (after.score(line) - paper.score(line), after.wasted() - wasted)
  cost = squares_text(waste)
  expect tab.texts(css(".guidance"))
    == ["{number} here scores {gain.with_noun("point", "points")} and wastes {cost}."]
}
