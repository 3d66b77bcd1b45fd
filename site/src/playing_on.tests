import test_tabs { BrowserTab, css, open_tab, role }
import ./game { Move }
import ./page_steps {
  close_best, dice_shown, go_to_roll, inked, is_in_view, open_saved, past_worm, phone,
  play_and_go_over, play_moves, play_on_from, resize_to, save_of, saved_text, seed_field,
  set_saved_text, show_worm, view_best,
}
import ./samples { friends_link, game_b, game_d }

with test_tabs

const owners_link =
  "/?seed=owner&friend=13b15d34k32j23g21ez46p22fz61t65y52s24h26i14c42n11a35l62v41m45oz"

const finish_first = "You have an unfinished game on this seed. To play on, finish that game first."

// The button only says that it's disabled, so this presses it too.
fn expect_refusal_at(tab: BrowserTab, roll: Int) {
  saved = saved_text(tab)
  go_to_roll(tab, roll)
  expect tab.is_disabled("Play on from here")
  tab.focus("Play on from here")
  tab.press("enter")
  expect tab.is_visible("Going over it") and saved_text(tab) == saved
}

fn expect_best(tab: BrowserTab, score: Str, link_end: Str) {
  view_best(tab, "fern")
  expect tab.texts(css(".best-score b")) == [score] and tab.value("Link").ends_with(link_end)
  close_best(tab)
}

test "the new game has my moves, whoever's worm is showing, and the friend stays in the race" {
  tab = play_and_go_over(game_b, address: friends_link)
  show_worm(tab, "Friend")
  play_on_from(tab, 3)
  expect inked(tab) == "54 66" and dice_shown(tab, ".tray") == [1, 6, 4]
  expect tab.texts(css(".lane .points")) == ["2", "2 of 47", "2 of 37"]
  expect tab.texts(css(".friend .kind")) == ["first try"] and tab.count(css("dialog")) == 0
}

test "it has my misses, is saved at once as a replay, and leaves the best game on a tie" {
  set_time_limit(120s)
  tab = play_and_go_over(game_d)
  play_on_from(tab, 9)
  if each(false, true) { tab.reload() }
  expect inked(tab) == "13 16 31 34 42 64 66" and tab.count(css(".miss.taken")) == 1
  expect dice_shown(tab, ".tray") == [3, 2, 6]
  expect tab.texts(css("#score, .lane.bird .points")) == ["7", "10 of 37"]
  first_try = "?seed=fern&friend=34o64q16j66r13g31k42pz32n14izz&try=first"
  expect_best(tab, "9 points", first_try)
  play_moves(tab, game_d[8..])
  expect tab.texts(css(".total, .ending .kind")) == ["9 points", "This was a replay."]
  expect_best(tab, "9 points", first_try)
}

test "it can become the best game, be shared and be gone over" {
  tab = play_and_go_over(game_b)
  play_on_from(tab, 3)
  play_moves(tab, [:write(64, 19), :write(56, 18), :miss, :miss, :miss])
  expect tab.texts(css(".total, .ending .kind")) == ["9 points", "This was a replay."]
  expect_best(tab, "9 points", "/?seed=fern&friend=54a66y64t56szzz&try=replay")
  tab.click("Go over it")
  expect past_worm(tab) == "54"
  go_to_roll(tab, 4)
  expect past_worm(tab) == "54 56 64 66"
}

test "it's offered from the first roll to my last, and not after" {
  (roll, worm) = each((1, ""), (12, "13 14 16 31 32 34 42 64 66"))
  tab = play_and_go_over(game_d)
  expect_refusal_at(tab, 13)
  expect not tab.is_visible(finish_first)
  play_on_from(tab, roll)
  expect tab.is_visible("Roll {roll}") and inked(tab) == worm
}

// Plays B, begins again with these moves, writes one number on another seed, and goes over B there.
fn go_over_from_owner(moves: [Move]) -> BrowserTab {
  tab = open_tab("/?seed=fern")
  play_moves(tab, game_b)
  tab.click("Same dice again")
  play_moves(tab, moves)
  tab.visit(owners_link)
  expect tab.count(css(".lane.friend")) == 1
  play_moves(tab, [:write(13, 1)])
  view_best(tab, "fern")
  tab.click("Go over it")
  go_to_roll(tab, 4)
  expect past_worm(tab) == "54 61 65 66"
    and tab.texts(css(".whose button")) == ["You", "Early bird"]
  tab
}

test "an unfinished game on the seed has to be finished first" {
  tab = go_over_from_owner([:write(35, 11)])
  expect_refusal_at(tab, 2)
  expect tab.texts(role(:alert)) == [finish_first] and tab.address() == owners_link
}

test "from another seed, the page moves to this one, and leaves the other's game and friend" {
  tab = go_over_from_owner([])
  play_on_from(tab, 2)
  expect tab.address() == "/?seed=fern" and tab.count(css("dialog, .lane.friend, .alert")) == 0
  expect inked(tab) == "54" and tab.texts(css("#square-0")) == ["54"]
  tab.visit(owners_link)
  expect inked(tab) == "13"
}

test "if Back has left the seed meanwhile, playing on returns to it, and to the friend" {
  tab = open_tab("/?seed=newt")
  tab.click("New game")
  tab.type(seed_field, "https://example.com{friends_link}")
  tab.click("Play this seed")
  play_moves(tab, game_b)
  tab.click("Go over it")
  tab.back()
  expect tab.address() == "/?seed=newt"
  play_on_from(tab, 3)
  expect tab.address() == friends_link and inked(tab) == "54 66"
}

test "on a phone, playing on over a blank worm scrolls back up, though no result was showing" {
  set_time_limit(120s)
  best = `"best":2,"earlier_best":{"moves":"54a66b"}`
  tab = open_saved("fern", `{"entries":[{"seed":"fern","moves":"",` + best + `}]}`)
  resize_to(tab, phone)
  tab.focus("My games")
  tab.scroll_by(css(".tray h2"), 0.0, 400.0)
  tab.press("enter")
  tab.click("View the best game on fern")
  tab.click("Go over it")
  go_to_roll(tab, 2)
  expect not is_in_view(tab, "main .board", phone)
  tab.click("Play on from here")
  expect inked(tab) == "54" and is_in_view(tab, "header, .board, .tray, #score", phone)
}

test "once one tab has played on, another still shows the old game, and can't" {
  first = play_and_go_over(game_b)
  second = open_tab("/?seed=fern")
  second.click("Go over it")
  play_on_from(first, 3)
  go_to_roll(second, 4)
  expect past_worm(second) == "54 61 65 66"
  expect_refusal_at(second, 2)
  expect second.is_visible(finish_first)
  second.reload()
  expect inked(second) == "54 66"
}

test "a tab that hasn't heard of an unfinished game is refused too, and then says why" {
  tab = play_and_go_over(game_b)
  newer = save_of("fern", "35l")
  set_saved_text(tab, newer, is_heard: false)
  play_on_from(tab, 2)
  expect tab.is_visible(finish_first) and past_worm(tab) == "54 66"
  expect saved_text(tab) == newer
}

test "on a phone, the reason for a refusal is in view, and so is the turn after playing on" {
  set_time_limit(120s)
  tab = open_tab(friends_link)
  resize_to(tab, phone)
  play_moves(tab, game_b)
  tab.click("Go over it")
  saved = saved_text(tab)
  set_saved_text(tab, save_of("fern", "35l"))
  go_to_roll(tab, 2)
  expect tab.is_visible(finish_first)
  expect is_in_view(tab, "dialog :is(.board, .said, .alert, button)", phone)
  set_saved_text(tab, saved)
  play_on_from(tab, 3)
  expect inked(tab) == "54 66" and is_in_view(tab, "header, .board, .tray, #score", phone)
}
