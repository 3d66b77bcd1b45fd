import test_tabs { css, open_tab, role }
import ./page_steps { inked, play_moves, send_to_friend }
import ./samples { game_a, game_b, short_game }

with test_tabs

test "a link that's shared during a game has the seed, and none of the moves" {
  tab = open_tab("/?seed=fern")
  play_moves(tab, short_game[..2])
  tab.click("Share")
  expect tab.count(css("dialog .kind")) == 0
  expect send_to_friend(tab).address() == "/?seed=fern"
}

test "a seed with awkward characters survives the link" {
  tab = open_tab("/?seed={"café&a=#1+2%".percent_encode()}")
  tab.click("Share")
  expect send_to_friend(tab).texts(css(".seed b")) == ["café&a=#1+2%"]
}

test "a friend races a finished game, and sees its worm only afterward" {
  tab = open_tab("/?seed=fern")
  play_moves(tab, short_game)
  tab.click("Challenge a friend")
  friend = send_to_friend(tab)
  play_moves(friend, [:write(53, 0)])
  expect inked(friend) == "53" and friend.texts(css(".friend .points")) == ["1 of 10"]
  play_moves(friend, [:write(66, 1)])
  expect friend.is_visible("You were 8 points behind your friend.")
  friend.click(role(:tab, "Friend"))
  expect inked(friend) == "54 55 61 62 63 64 66"

  // The reply has the friend's own moves, whichever worm is showing.
  friend.click("Challenge a friend")
  expect friend.value("Link").ends_with("/?seed=fern&friend=53a66b&try=first")
}

test "a link that's cut short or forged still gives the dice, and says what's missing" {
  tab = open_tab("/?seed=fern&friend={each("54a64h", "11a66b")}")
  expect tab.is_visible(
    "Your friend's game couldn't be read from this link, but you can still play."
  )
  expect tab.count(css(".lane")) == 2 and tab.is_visible("Roll 1")
}

test "the dialog, the race and the verdict all say which try the link has" {
  label = each("first try", "replay")
  tab = open_tab("/?seed=fern")
  if label == "replay" {
    play_moves(tab, game_b)
    tab.click("Same dice again")
  }

  play_moves(tab, game_a)
  tab.click("Share")
  expect tab.texts(css("dialog .kind")) == ["This was a {label}, and the link says so."]
  friend = send_to_friend(tab)
  expect friend.texts(css(".friend .kind, .friend .points")) == [label, "0 of 2"]
  play_moves(friend, game_b)
  expect friend.texts(css(".ending .kind, .won, .rivals-kind"))
    == ["This was a first try.", "You beat your friend by 2 points!", "Theirs was a {label}."]
}

test "a link whose mark is missing or damaged is raced, and says neither" {
  mark = each("", "&tr", "&try=", "&try=repl", "&try=firstly", "&try=%ff%")
  tab = open_tab("/?seed=fern&friend=53a66b{mark}")
  expect tab.texts(css(".friend .kind, .friend .points, .alert")) == ["0 of 2"]
  play_moves(tab, game_b)
  expect tab.texts(css(".won, .rivals-kind")) == ["You beat your friend by 2 points!"]
}

test "a link from before tries were marked is raced as it was" {
  tab = open_tab(
    "/?seed=owner&friend=13b15d34k32j23g21ez46p22fz61t65y52s24h26i14c42n11a35l62v41m45oz"
  )
  expect tab.texts(css(".lane .kind, .lane .points")) == ["0", "0 of 37", "0 of 47"]
}
