import ./paper { drawn_moves, drawn_seed, paper_after }
import ./samples { fern, fern_after, game_a, short_game }

fn play_all(edit journal: Journal, moves: [Move]) {
  for move in moves { journal.play(journal.game_for(fern()), move) }
}

test "only a finished game sets the best score, and a worse one leaves it" {
  var journal = Journal {}
  play_all(edit journal, short_game[..9])
  expect journal.entries[0].best is none
  play_all(edit journal, short_game[9..])
  journal.restart(fern_after(short_game))
  play_all(edit journal, [:write(54, 0), :write(66, 1)])
  expect journal.entries == [Entry { seed: "fern", moves: "54a66b", kind: :replay, best: 10 }]
}

test "if two tabs move on the same turn, only the first move counts" {
  var journal = Journal {}
  play_all(edit journal, short_game[..5])
  seen = journal.game_for(fern())
  journal.play(seen, :miss)
  journal.play(seen, :miss)
  expect journal.game_for(fern()) == fern_after(short_game[..6])
}

test "a damaged game starts again, as a replay" {
  kind = each(none, some(TryKind.first))
  var journal = Journal { entries: [Entry { seed: "fern", moves: "11a", kind }] }
  expect journal.game_for(fern()) == Game(fern())
  play_all(edit journal, game_a)
  expect journal.latest_try(fern()) == Try { game: fern_after(game_a), kind: :replay }
}

// With only three seeds, tries often share one.
type Pick = Int where 0 <= it < 3
data Attempt { seed: Pick, luck: Int, is_finished: Bool }
type Tries = List<Attempt> where it.size <= 5

test "each seed keeps its own latest try and its own best score" (tries: Tries) {
  set_time_limit(120s)
  var journal = Journal {}
  var latest = List.filled(3, List<Move>())
  var unplayed = List.filled(3, List<Move>())
  var scores = List.filled(3, List<Int>()), begun = List.filled(3, 0)
  for attempt in tries {
    seed = drawn_seed(attempt.seed)

    // A try can't be given up, so one that was left has to be finished first.
    for move in unplayed[attempt.seed] {
      journal.restart(journal.game_for(seed))
      journal.play(journal.game_for(seed), move)
      scores[attempt.seed].push(paper_after(latest[attempt.seed] + [move]).score(seed.line()))
    }

    var moves = drawn_moves(seed, :careless, attempt.luck), seen = Game(seed)
    unplayed[attempt.seed] = if attempt.is_finished { [] } else { [moves.remove(moves.size - 1)] }
    last_try = journal.game_for(seed)
    journal.restart(last_try)
    for move in moves {
      // The second is from another tab, which hasn't yet heard of the first.
      journal.play(seen, move)
      journal.play(seen, :miss)
      expect seen.play(move)
    }

    // A third tab still shows the last try's result.
    if moves != last_try.moves { journal.restart(last_try) }
    if attempt.is_finished {
      scores[attempt.seed].push(paper_after(moves).score(seed.line()))
    }

    latest[attempt.seed] = moves
    begun[attempt.seed] += 1
    for pick in 0..3 {
      kind: TryKind = if begun[pick] > 1 { :replay } else { :first }
      expect journal.latest_try(drawn_seed(pick)).kind == kind
      expect journal.game_for(drawn_seed(pick)).moves == latest[pick]
      expect journal.entry_for(drawn_seed(pick))?.best == scores[pick].max()
    }
  }

  expect journal.entries.size == Set.of(tries.map(attempt => attempt.seed)).size
}

test "a journal's text names the seed that it has, and no other" (name: Text) {
  seed = Seed.read(name) else return
  other = Seed.read(each("seed", "moves", "first", "{name}s")) else panic("that is a seed")
  saved = json.encode(Journal { entries: [Entry { seed: seed.name, moves: "", kind: :first }] })
  expect names_seed(saved, seed) and names_seed(saved, other) == (other == seed)
}
