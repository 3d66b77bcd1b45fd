import ./samples { fern, fern_after, short_game }

fn play_all(edit journal: Journal, moves: [Move]) {
  for move in moves { journal.play(journal.game_for(fern()), move) }
}

test "only a finished game sets the best score, and a worse one leaves it" {
  var journal = Journal {}
  play_all(edit journal, short_game[..9])
  expect journal.entries[0].best is none
  play_all(edit journal, short_game[9..])
  journal.restart(fern())
  play_all(edit journal, [:write(54, 0), :write(66, 1)])
  expect journal.entries == [Entry { seed: "fern", moves: "54a66b", best: 10 }]
}

test "if two tabs move on the same turn, only the first move counts" {
  var journal = Journal {}
  play_all(edit journal, short_game[..5])
  seen = journal.game_for(fern())
  journal.play(seen, :miss)
  journal.play(seen, :miss)
  expect journal.game_for(fern()) == fern_after(short_game[..6])
}

test "a damaged game starts again" {
  journal = Journal { entries: [Entry { seed: "fern", moves: "11a" }] }
  expect journal.game_for(fern()) == Game(fern())
}
