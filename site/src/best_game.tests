import test_tabs { BrowserTab, css, open_tab }
import ./page_steps {
  best_shown, click_square, close_best, go_to_roll, inked, is_in_view, open_saved, past_worm, phone,
  play_moves, resize_to, said, saved_text, seed_field, send_to_friend, set_saved_text, view_best,
}
import ./samples { friends_moves, game_a, game_b, game_c }

with test_tabs

fn friends_lane(tab: BrowserTab) -> List<Text> { tab.texts(css(".friend .kind, .friend .points")) }

test "the best game can be seen and sent during a later try, which it leaves alone" {
  tab = open_tab("/?seed=fern")
  play_moves(tab, game_b[..2])
  tab.reload()
  play_moves(tab, game_b[2..])
  expect tab.is_visible("This was a first try.")
  tab.click("Same dice again")
  play_moves(tab, game_a[..1])
  saved = saved_text(tab)
  view_best(tab, "fern")
  expect best_shown(tab)
    == "4 points on fern 54 61 65 66 This was a first try, and the link says so."
  expect tab.count(css("#square-0")) == 1
  expect friends_lane(send_to_friend(tab)) == ["first try", "0 of 4"]
  close_best(tab)
  expect tab.is_visible("Roll 2") and inked(tab) == "54"
  expect saved_text(tab) == saved
}

test "the result shares the game just finished, and My games the earlier of the two best" {
  set_time_limit(120s)
  tab = open_tab("/?seed=fern")
  play_moves(tab, game_a)
  for moves in [game_b, game_c, game_a] {
    tab.click("Same dice again")
    play_moves(tab, moves)
  }

  expect tab.texts(css(".total, .ending .kind")) == ["2 points", "This was a replay."]
  tab.click("Challenge a friend")
  friend = send_to_friend(tab)
  expect friends_lane(friend) == ["replay", "0 of 2"]
  tab.click("Close")
  view_best(tab, "fern")
  expect best_shown(tab) == "4 points on fern 54 61 65 66 This was a replay, and the link says so."
  expect tab.texts(css("#best-square-24")) == ["66"]
  friend.click("New game")
  friend.type(seed_field, "Beat {tab.value("Link")}, if you can!")
  friend.click("Play this seed")
  expect friends_lane(friend) == ["replay", "0 of 4"]
}

test "a tab that missed a better game doesn't lose it by finishing a worse one" {
  tab = open_tab("/?seed=fern")
  play_moves(tab, game_a[..1])
  other = open_tab("/?seed=fern", browser: "other")
  play_moves(other, game_b)
  other.click("Same dice again")
  play_moves(other, game_a[..1])
  set_saved_text(tab, saved_text(other), is_heard: false)
  play_moves(tab, game_a[1..])
  expect tab.texts(css(".total, .ending .kind")) == ["2 points", "This was a replay."]
  view_best(tab, "fern")
  expect best_shown(tab).starts_with("4 points on fern 54 61 65 66 This was a first try")
}

test "on a phone, another seed's best game is all in view, and its link is to that seed" {
  tab = open_saved("newt", `{"entries":[{"seed":"fern","moves":"54a66b","kind":"first","best":2}]}`)
  resize_to(tab, phone)
  view_best(tab, "fern")
  expect is_in_view(tab, ".best-score, dialog .board, dialog .kind, dialog .primary", phone)
  expect is_in_view(tab, "dialog .stack > button", phone) and tab.is_visible("Go over it")
  expect tab.value("Link").ends_with("/?seed=fern&friend=54a66b&try=first")
  expect tab.address() == "/?seed=newt"
}

test "the best game is gone over with the page's friend, and no key reaches the try in play" {
  tab = open_tab("/?seed=fern&friend={friends_moves}")
  play_moves(tab, game_b)
  tab.click("Same dice again")
  play_moves(tab, [:write(43, 0), :write(46, 24)])
  click_square(tab, 5)
  saved = saved_text(tab)
  view_best(tab, "fern")
  tab.click("Go over it")
  for key in ["m", "right", "down", "right"] { tab.press(key) }

  expect past_worm(tab) == "54 61 66" and said(tab, "friend").starts_with("Friend wrote 14 ")
  tab.press("escape")
  expect past_worm(tab) == "" and best_shown(tab).starts_with("4 points on fern")
  expect tab.count(css("#square-5.picked")) == 1 and saved_text(tab) == saved
}

test "it stays on its game when another tab plays a better one" {
  tab = open_saved("newt", `{"entries":[{"seed":"fern","moves":"54a66b","best":2}]}`)
  view_best(tab, "fern")
  tab.click("Go over it")
  other = open_tab("/?seed=fern")
  other.click("Same dice again")
  play_moves(other, game_b)
  go_to_roll(tab, 4)
  expect past_worm(tab) == "54 66"
    and said(tab, "you") == "You finished earlier. Score 2, 0 misses."
}
