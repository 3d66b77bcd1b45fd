import ./paper { drawn_moves, drawn_seed, paper_after }
import ./samples { fern, fern_after, game_a, game_b, game_c, game_d, short_game }

fn play_all(edit journal: Journal, moves: [Move]) {
  for move in moves { journal.play(journal.game_for(fern()), move) }
}

test "only a finished game sets the best score, and a worse one leaves it" {
  var journal = Journal {}
  play_all(edit journal, short_game[..9])
  expect journal.entries[0].best is none
  play_all(edit journal, short_game[9..])
  journal.restart(fern_after(short_game))
  play_all(edit journal, [:write(54, 0), :write(66, 1)])
  earlier_best = SavedTry { moves: "54a64h61d66j63fzz55b62ez", kind: :first }
  expect journal.entries
    == [Entry { seed: "fern", moves: "54a66b", kind: :replay, best: 10, earlier_best }]
}

fn play_again(edit journal: Journal, moves: [Move]) {
  journal.restart(journal.game_for(fern()))
  play_all(edit journal, moves)
}

fn try_of(moves: [Move], kind: TryKind?) -> Try { Try { game: fern_after(moves), kind } }

test "a higher score takes the best game's place, and a tie doesn't" {
  var journal = Journal {}
  play_all(edit journal, game_a)
  expect journal.best_try(fern()) == try_of(game_a, TryKind.first)
  for moves in [game_b, game_c, game_a, short_game[..9]] {
    play_again(edit journal, moves)
    expect journal.best_try(fern()) == try_of(game_b, TryKind.replay)
  }
}

test "an old save's finished game is its best game if it has the best score" {
  var journal = json.decode<Journal>(`{"entries":[{"seed":"fern","moves":"54a66b","best":2}]}`)
  expect journal.best_try(fern()) == try_of(game_a, none)
  play_again(edit journal, [:write(53, 0), :write(66, 1)])
  expect journal.best_try(fern()) == try_of(game_a, none)
}

test "an old best score whose game is gone stays until a game equals it" {
  var journal = json.decode<Journal>(`{"entries":[{"seed":"fern","moves":"54a66b","best":4}]}`)
  play_again(edit journal, game_a)
  expect journal.best_try(fern()) is none and journal.entries[0].best == 4
  play_again(edit journal, game_c)
  expect journal.best_try(fern()) == try_of(game_c, TryKind.replay)
}

test "damage to the latest try or to the best game is noticed, and leaves the other" {
  (moves, best_moves) = each(("11a", "54a66b"), ("54a", "11a"))
  earlier_best = SavedTry { moves: best_moves }
  var journal = Journal { entries: [Entry { seed: "fern", moves, best: 2, earlier_best }] }
  expect journal.is_damaged(fern())
  play_all(edit journal, if moves == "11a" { [:write(53, 0)] } else { [:write(64, 9)] })
  expect not journal.is_damaged(fern()) and journal.entries[0].best == 2
  expect journal.best_try(fern()) == earlier_best.read(fern())
}

test "if two tabs move on the same turn, only the first move counts" {
  var journal = Journal {}
  play_all(edit journal, short_game[..5])
  seen = journal.game_for(fern())
  journal.play(seen, :miss)
  journal.play(seen, :miss)
  expect journal.game_for(fern()) == fern_after(short_game[..6])
}

test "a damaged game starts again, as a replay" {
  kind = each(none, some(TryKind.first))
  var journal = Journal { entries: [Entry { seed: "fern", moves: "11a", kind }] }
  expect journal.game_for(fern()) == Game(fern())
  play_all(edit journal, game_a)
  expect journal.latest_try(fern()) == try_of(game_a, TryKind.replay)
}

test "playing on begins a replay with the moves before that roll, and keeps the best game" {
  (turn, kind) = (each(0..12), each(none, some(TryKind.first)))
  moves = transcript.write(fern_after(game_d))
  var journal = Journal { entries: [Entry { seed: "fern", moves, kind, best: 9 }] }
  expect journal.play_on(fern_after(game_d), turn)
  expect journal.latest_try(fern()) == try_of(game_d[..turn], TryKind.replay)
  expect journal.best_try(fern()) == try_of(game_d, kind)
}

test "there's no playing on from a roll that the game didn't use" {
  var journal = Journal {}
  expect not journal.play_on(fern_after(game_b), each(4, 5)) and journal == Journal {}
}

test "any move in an unfinished game stops playing on, even one that the new game would have" {
  var journal = Journal {}
  play_all(edit journal, game_b)
  made = each(0..4)
  play_again(edit journal, game_b[..made])
  before = copy journal
  expect journal.play_on(fern_after(game_b), 3) == (made == 0)
  expect (journal == before) == (made > 0)
}

fn remove_seed(edit journal: Journal, seed: Seed) {
  expect journal.remove(journal.entry_for(seed) else panic("it has been played"))
}

test "a removed seed's games are gone from the save, and only later ones count for its best" {
  var journal = Journal {}
  play_all(edit journal, game_b)
  play_again(edit journal, short_game[..each(0, 3, 10)])
  remove_seed(edit journal, fern())
  expect json.encode(journal)
    == `{"entries":[{"seed":"fern","moves":"","kind":"replay","is_removed":true}]}`
  expect journal.listed().is_empty() and journal.best_try(fern()) is none
  play_all(edit journal, game_a[..1])
  expect journal.listed() == [Entry { seed: "fern", moves: "54a", kind: :replay }]
  play_all(edit journal, game_a[1..])
  expect journal.best_try(fern()) == try_of(game_a, TryKind.replay)
}

test "a seed that isn't removed is saved as it always was" {
  var journal = Journal {}
  play_all(edit journal, game_a)
  expect json.encode(journal)
    == `{"entries":[{"seed":"fern","moves":"54a66b","kind":"first","best":2}]}`
}

test "a seed isn't removed if it has been played since it was seen" {
  var journal = Journal {}
  play_all(edit journal, game_b[..1])
  seen = copy journal.entries[0]
  play_all(edit journal, game_b[1..each(2, 4)])
  before = copy journal
  expect not journal.remove(seen) and journal == before
}

test "a tab that still shows a removed game can't bring it back" {
  moves = game_b[..each(3, 4)]
  var journal = Journal {}
  play_all(edit journal, moves)
  remove_seed(edit journal, fern())
  before = copy journal
  journal.play(fern_after(moves), game_b[3])
  journal.restart(fern_after(moves))
  expect journal == before
}

test "an old spelling of a seed is removed, and leaves the seed that it's now read as" {
  old_spelling = Entry { seed: "fern\u{2028}", moves: "54a" }
  kept = Entry { seed: "fern", moves: "54a66b", best: 2 }
  var journal = Journal { entries: [kept, old_spelling] }
  expect Seed.read(old_spelling.seed) == fern()
  expect journal.remove(old_spelling) and journal.listed() == [kept]
}

// With only three seeds, tries often share one.
type Pick = Int where 0 <= it < 3
data Attempt { seed: Pick, luck: Int, is_finished: Bool, then_removed: Pick? }
type Tries = List<Attempt> where it.size <= 5

data Finished { moves: List<Move>, score: Int, kind: TryKind }

fn Finished.new(seed: Seed, moves: [Move], nth: Int) -> Finished {
  Finished { moves, score: paper_after(moves).score(seed.line()), kind: kind_of_try(nth) }
}

fn kind_of_try(nth: Int) -> TryKind {
  if nth > 1 { :replay } else { :first }
}

test "each seed keeps its own latest try, best score and best game" (tries: Tries) {
  set_time_limit(120s)
  var journal = Journal {}
  var latest = List.filled(3, List<Move>())
  var unplayed = List.filled(3, List<Move>())
  var finished = List.filled(3, List<Finished>()), begun = List.filled(3, 0)
  var listed = List<Pick>()
  for attempt in tries {
    seed = drawn_seed(attempt.seed)

    // A try can't be given up, so one that was left has to be finished first.
    for move in unplayed[attempt.seed] {
      journal.restart(journal.game_for(seed))
      journal.play(journal.game_for(seed), move)
      finished[attempt.seed].push(
        Finished(seed, latest[attempt.seed] + [move], begun[attempt.seed])
      )
    }

    var moves = drawn_moves(seed, :careless, attempt.luck), seen = Game(seed)
    unplayed[attempt.seed] = if attempt.is_finished { [] } else { [moves.remove(moves.size - 1)] }
    last_try = journal.game_for(seed)
    journal.restart(last_try)
    for move in moves {
      // The second is from another tab, which hasn't yet heard of the first.
      journal.play(seen, move)
      journal.play(seen, :miss)
      expect seen.play(move)
    }

    // A third tab still shows the last try's result.
    if moves != last_try.moves { journal.restart(last_try) }
    begun[attempt.seed] += 1
    if attempt.is_finished {
      finished[attempt.seed].push(Finished(seed, moves, begun[attempt.seed]))
    }

    latest[attempt.seed] = moves
    listed = [attempt.seed] + listed.filter(pick => pick != attempt.seed)
    if attempt.then_removed is some(gone) and listed.has(gone) {
      remove_seed(edit journal, drawn_seed(gone))
      listed.retain(pick => pick != gone)
      latest[gone] = []
      unplayed[gone] = []
      finished[gone] = []
    }

    expect journal.listed().map(entry => entry.seed) == listed.map(pick => drawn_seed(pick).name)
    for pick in 0..3 {
      // A seed that isn't listed shows the try that would begin next.
      nth = if listed.has(pick) { begun[pick] } else { begun[pick] + 1 }
      expect journal.latest_try(drawn_seed(pick)).kind == kind_of_try(nth)
      expect journal.game_for(drawn_seed(pick)).moves == latest[pick]
      top = finished[pick].map(it => it.score).max()
      expect journal.entry_for(drawn_seed(pick))?.best == top
      expect journal.best_try(drawn_seed(pick)).map(it => (it.game.moves, it.kind))
        == finished[pick].first_where(it => it.score == top).map(it => (it.moves, some(it.kind)))
    }
  }

  expect journal.entries.size == Set.of(tries.map(attempt => attempt.seed)).size
}

test "a journal's text names the seed that it has, and no other" (name: Text) {
  seed = Seed.read(name) else return
  other = Seed.read(each("seed", "moves", "first", "{name}s")) else panic("that is a seed")
  saved = json.encode(Journal { entries: [Entry { seed: seed.name, moves: "", kind: :first }] })
  expect names_seed(saved, seed) and names_seed(saved, other) == (other == seed)
}
