import test_tabs { css, open_tab, role, wait }
import ./page_steps { click_square, dice_shown, inked, play_moves, play_seed, seed_field }
import ./samples { short_game }

with test_tabs

const unclear_link =
  "It isn't clear where that link ends. Paste the link alone, with nothing around it."

const link_without_seed = "That link has no seed in it. Try opening it instead."

test "a seed that's typed in is played, however it's capitalized" {
  tab = open_tab("/")
  tab.click("New game")
  tab.type(seed_field, " - ")
  expect tab.is_disabled("Play this seed")
  tab.type(seed_field, " FERN ")
  tab.click("Play this seed")
  expect tab.address() == "/?seed=fern" and tab.count(css("dialog")) == 0
  expect tab.texts(css(".offer")) == ["34", "35", "43", "45", "53", "54"]
}

test "a random worm starts clean, and Back returns to the game that was left" {
  tab = open_tab("/?seed=fern")
  play_moves(tab, short_game[..2])
  click_square(tab, 3)
  tab.click("New game")
  tab.click("Random worm")
  expect inked(tab) == "" and tab.count(css(".picked")) == 0
  tab.back()
  expect inked(tab) == "54 64"
}

test "today's worm is the new day's in a tab that was left open overnight" {
  tab = open_tab("/")
  wait(24h)
  tab.click("New game")
  tab.click("Today's worm")
  expect tab.texts(css(".seed b")) == open_tab("/").texts(css(".seed b"))
}

test "the result has a button for another worm" {
  tab = open_tab("/?seed=fern")
  play_moves(tab, short_game)
  tab.click("Another worm")
  expect tab.is_visible("Roll 1") and tab.texts(css(".seed b")) != ["fern"]
}

test "a friend's whole link can be pasted in place of the seed" {
  tab = open_tab("/")
  tab.click("New game")
  tab.type(seed_field, "https://example.com/wriggle/?seed=fern&friend=53a66b ")
  tab.click("Play this seed")
  expect tab.texts(css(".seed b")) == ["fern"] and tab.texts(css(".friend .points")) == ["0 of 2"]
}

test "a friend's whole message can be pasted too" {
  tab = open_tab("/")
  tab.click("New game")
  tab.type(seed_field, "Can you beat me? https://example.com/?seed=fern&friend=53a66b Good luck!")
  tab.click("Play this seed")
  expect tab.texts(css(".seed b")) == ["fern"] and tab.texts(css(".friend .points")) == ["0 of 2"]
}

// This is what the address bar has while today's worm is played.
test "a link that has no seed isn't played as if it were one" {
  tab = open_tab("/")
  tab.click("New game")
  tab.type(seed_field, "https://example.com/wriggle/")
  expect tab.is_disabled("Play this seed")
  expect tab.is_visible(link_without_seed)
}

test "a pasted link says which try it has" {
  (mark, label) = each(("first", "first try"), ("replay", "replay"))
  tab = open_tab("/")
  tab.click("New game")
  tab.type(seed_field, "Beat https://example.com/?seed=fern&friend=53a66b&try={mark}. Good luck!")
  tab.click("Play this seed")
  expect tab.texts(css(".friend .kind, .friend .points")) == [label, "0 of 2"]
}

test "a link that runs into the rest of its message is refused, with a word on why" {
  message = each(
    "Beat me https://example.com/?seed=fern😀",
    "Try https://example.com/?seed=fern—it's fun",
    "Try *https://example.com/?seed=fern*",
    "Schau „https://example.com/?seed=fern“",
    "来玩 https://example.com/?seed=fern，很好玩",
    "[https://example.com/?seed=fern](https://example.com/?seed=fern)",
  )
  tab = open_tab("/?seed=owner")
  tab.click("New game")
  tab.paste(seed_field, message)
  tab.press("enter")
  expect tab.address() == "/?seed=owner" and tab.is_disabled("Play this seed")
  expect tab.texts(role(:alert)) == [unclear_link]
}

test "a link whose end is plain, or that's pasted alone, is played" {
  (pasted, seed, dice, friend) = each(
    ("Try https://example.com/?seed=fern!", "fern", [4, 3, 5], ""),
    ("Try https://example.com/?seed=fern%F0%9F%98%80 now", "fern😀", [2, 6, 1], ""),
    ("https://example.com/?seed=café", "café", [5, 5, 3], ""),
    (
      "Beat me https://example.com/?seed=fern&friend=54a66y61b65c&try=first!",
      "fern",
      [4, 3, 5],
      "first try 0 of 4",
    ),
  )
  tab = open_tab("/?seed=owner")
  play_seed(tab, pasted)
  expect tab.texts(css(".seed b")) == [seed] and dice_shown(tab, ".tray") == dice
  expect tab.texts(css(".friend .kind, .friend .points")).join(" ") == friend
}

test "how a pasted link begins decides whether it keeps a last dot, and whether it's a link" {
  (pasted, seed, dice) = each(
    ("https://example.com/?seed=etc.", "etc.", [4, 5, 3]),
    ("HTTPS://example.com/?seed=etc.", "etc", [1, 1, 5]),
    ("example.com/?seed=etc.", "etc", [1, 1, 5]),
    ("example.com/wriggle", "example.com/wriggle", [4, 1, 1]),
    ("Try example.com/?seed=fern now", "fern", [4, 3, 5]),
    ("Try https://example.com/?seed=fern or https://example.com/?seed=café", "fern", [4, 3, 5]),
  )
  tab = open_tab("/?seed=owner")
  play_seed(tab, pasted)
  expect tab.texts(css(".seed b")) == [seed] and dice_shown(tab, ".tray") == dice
}

test "each refusal gives its own reason, or none if there's no seed and no sure link" {
  (pasted, reason) = each(
    ("Try example.com/?seed=café now", unclear_link),
    ("Try https://example.com/?seed=café or https://example.com/?seed=fern", unclear_link),
    ("Try https://example.com/?seed= ok", link_without_seed),
    ("Try example.com/?seed= ok", ""),
    (" - ", ""),
  )
  tab = open_tab("/?seed=owner")
  tab.click("New game")
  tab.paste(seed_field, pasted)
  expect tab.is_disabled("Play this seed") and tab.texts(role(:alert)).join(" ") == reason
}

test "a message that runs on from a link's mark spoils just the mark" {
  tab = open_tab("/?seed=owner")
  play_seed(tab, "Try https://example.com/?seed=fern&friend=54a66b&try=first😀")
  expect tab.texts(css(".seed b")) == ["fern"]
  expect tab.texts(css(".friend .kind, .friend .points")) == ["0 of 2"]
}
