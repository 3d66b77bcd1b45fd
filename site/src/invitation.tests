import ./samples { fern }

test "a pasted link gives the same dice and the same friend as opening it would" {
  tail = each("", "#", "#top", "#?seed=newt")
  expect Invitation.read("https://example.com/?seed=fern{tail}") == Invitation { seed: fern() }
  expect Invitation.read("https://example.com/?seed=fern&friend=53a66b{tail}")
    == Invitation { seed: fern(), moves: "53a66b" }
}

test "a seed that isn't a link may have a hash in it" {
  expect Invitation.read("worm #1")?.seed.name == "worm-#1"
}

test "any seed's link reads back" (name: Text, has_moves: Bool) {
  seed = Seed.read(name) else return
  invitation = Invitation { seed, moves: if has_moves { "53a66b" } else { none } }
  expect Invitation.read("https://example.com/{invitation.href()}") == invitation
}
