import test_tabs { css, open_tab, role }
import ./page_steps { inked, play_moves }
import ./samples { game_c, short_game }

with test_tabs

test "the third miss brings the result, and puts the dice away" {
  tab = open_tab("/?seed=fern")
  play_moves(tab, short_game)
  expect tab.texts(css(".ending h2, .ending p")) == [
    "That's three misses",
    "10 points",
    "7 for numbers + 3 for bridges",
    "This was a first try.",
    "You were 27 points behind the early bird.",
  ]
  expect tab.texts(css(".lane .points")) == ["10", "37"]
  expect tab.count(css(".die, .square:enabled")) == 0
}

test "a sheet with only dead squares left ends the game at once" {
  tab = open_tab("/?seed=fern")
  play_moves(tab, [:write(54, 0), :write(66, 1)])
  expect tab.is_visible("No squares left to fill")
}

test "afterward, the board can show the bird's worm" {
  tab = open_tab("/?seed=fern")
  play_moves(tab, short_game)
  tab.click(role(:tab, "Early bird"))
  expect inked(tab) == "13 14 15 21 31 32 34 35 42 45 46 51 53 61 63 64 66"
  expect tab.texts(css(".bridge.matched")).join(" ") == "2 2 2 2 5 2 5"
  tab.click(role(:tab, "You"))
  expect inked(tab) == "54 55 61 62 63 64 66"
}

test "only a win is highlighted" {
  tab = open_tab("/?seed=fern&friend=53a66b")
  play_moves(tab, short_game)
  expect tab.texts(css(".won")) == ["You beat your friend by 8 points!"]
}

test "a double click on the last miss doesn't sweep the result away" {
  tab = open_tab("/?seed=fern")
  play_moves(tab, short_game[..9])
  tab.double_click("Take the miss")
  expect tab.is_visible("That's three misses")
}

test "a result of one point says so" {
  tab = open_tab("/?seed=s43")
  play_moves(tab, [:write(66, 0)])
  expect tab.texts(css(".total")) == ["1 point"]
}

test "no screen about a game of one move has a 1 before a plural" {
  presses: List<Text> = each(
    [],
    ["Go over it"],
    ["Challenge a friend"],
    ["My games", "View the best game on s43"],
    ["My games", "Remove s43"],
  )
  tab = open_tab("/?seed=s43&friend=66a")
  play_moves(tab, [:write(66, 0)])
  for label in presses { tab.click(label) }

  for text in tab.texts(css("p")) {
    for noun in ["points", "squares", "misses", "rolls", "numbers", "bridges"] {
      expect not " {text}".contains(" 1 {noun}")
    }
  }
}

test "a tie isn't highlighted" {
  tab = open_tab("/?seed=fern&friend=54a66y61b65c&try=replay")
  play_moves(tab, game_c)
  expect tab.texts(css(".verdict, .rivals-kind")) == [
    "You tied with your friend.",
    "Theirs was a replay.",
    "You were 33 points behind the early bird.",
  ]
  expect tab.count(css(".won")) == 0
}
