import test_tabs { BrowserTab, css, open_tab, role }
import ./playing { inked, play_moves }
import ./samples { short_game }

with test_tabs

fn send_to_friend(tab: BrowserTab) -> BrowserTab {
  tab.click("Copy the link")
  expect tab.is_visible("The link is copied.") and tab.copied() == tab.value("Link")
  link = tab.value("Link")
  (page, query) = link.cut('?')
  expect page.starts_with("http") and page.ends_with("/")
  open_tab("/?{query else ""}", browser: "friend")
}

test "a link that's shared during a game has the seed, and none of the moves" {
  tab = open_tab("/?seed=fern")
  play_moves(tab, short_game[..2])
  tab.click("Share")
  expect send_to_friend(tab).address() == "/?seed=fern"
}

test "a seed with awkward characters survives the link" {
  tab = open_tab("/?seed={"café&a=#1+2%".percent_encode()}")
  tab.click("Share")
  expect send_to_friend(tab).texts(css(".seed b")) == ["café&a=#1+2%"]
}

test "a friend races a finished game, and sees its worm only afterward" {
  tab = open_tab("/?seed=fern")
  play_moves(tab, short_game)
  tab.click("Challenge a friend")
  friend = send_to_friend(tab)
  play_moves(friend, [:write(53, 0)])
  expect inked(friend) == "53" and friend.texts(css(".friend .points")) == ["1 of 10"]
  play_moves(friend, [:write(66, 1)])
  expect friend.is_visible("You were 8 points behind your friend.")
  friend.click(role(:tab, "Friend"))
  expect inked(friend) == "54 55 61 62 63 64 66"

  // The reply has the friend's own moves, whichever worm is showing.
  friend.click("Challenge a friend")
  expect friend.value("Link").ends_with("/?seed=fern&friend=53a66b")
}

test "a link that's cut short or forged still gives the dice, and says what's missing" {
  tab = open_tab("/?seed=fern&friend={each("54a64h", "11a66b")}")
  expect tab.is_visible(
    "Your friend's game couldn't be read from this link, but you can still play."
  )
  expect tab.count(css(".lane")) == 2 and tab.is_visible("Roll 1")
}
