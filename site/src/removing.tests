import json
import test_tabs { BrowserTab, css, open_tab, wait }
import ./game { Move }
import ./journal { Entry, Journal }
import ./page_steps {
  answer, click_square, dice_shown, go_to_roll, inked, is_in_view, my_games, open_saved, past_worm,
  phone, play_moves, play_on_from, question, remove_row, remove_seed, resize_to, rows_shown,
  save_of, saved_text, set_saved_text, view_best, write_any_number,
}
import ./samples { friends_link, game_a, game_b }
import ./seed { Seed }

with test_tabs

const nothing_listed = "Once you write a number, your game will be kept here."

// Plays B on fern, writes one number on owner, and opens My games there.
fn list_two_seeds() -> BrowserTab {
  tab = open_tab("/?seed=fern")
  play_moves(tab, game_b)
  tab.visit("/?seed=owner")
  play_moves(tab, [:write(13, 1)])
  tab.click("My games")
  tab
}

test "Remove asks first, and Cancel or Escape changes nothing" {
  tab = list_two_seeds()
  before = saved_text(tab)
  for is_by_key in [false, true] {
    tab.click("Remove fern")
    expect question(tab).starts_with("Remove fern? Your best score of 4 on this seed will go")
    expect saved_text(tab) == before
    if is_by_key { tab.press("escape") } else { answer(tab, "Cancel") }
    expect question(tab) == ""
      and rows_shown(tab) == ["owner unfinished", "fern 4"]
      and saved_text(tab) == before
  }
}

test "the question names a best score if there is one, and an unfinished game if it has a move" {
  (fields, lost) = each(
    (`"moves":"54a","best":4`, "Your best score of 4 and your unfinished game"),
    (`"moves":"","best":4`, "Your best score of 4"),
    (`"moves":"54a66b","best":4`, "Your best score of 4"),
    (`"moves":"54a"`, "Your unfinished game"),
    (`"moves":""`, "What's saved"),
    (`"moves":"11a"`, "What's saved"),
  )
  tab = open_saved("owner", `{"entries":[{"seed":"fern",` + fields + `}]}`)
  tab.click("My games")
  tab.click("Remove fern")
  expect question(tab)
    == "Remove fern? {lost} on this seed will go for good. Any later game on it will be a replay."
  answer(tab, "Remove")
  expect tab.is_visible(nothing_listed)
}

test "a removed seed leaves the list for good, and the page's game is left alone" {
  tab = list_two_seeds()
  remove_row(tab, "fern")
  if each(false, true) {
    tab.reload()
    tab.click("My games")
  }

  expect rows_shown(tab) == ["owner unfinished"]
  expect inked(tab) == "13" and tab.texts(css("#square-1")) == ["13"]
  tab.click("Close")
  expect dice_shown(tab, ".tray") == [2, 5, 1]
}

test "a page that's on the removed seed stays there, on a blank worm, with its friend" {
  tab = open_tab(friends_link)
  tab.click("My games")
  on_first_visit = tab.texts(css("dialog"))
  tab.click("Close")
  play_moves(tab, game_b[..2])
  tab.click("My games")
  tab.click("Remove fern")
  expect question(tab).starts_with("Remove fern? Your unfinished game on this seed will go")
  answer(tab, "Remove")
  if each(false, true) {
    tab.reload()
    tab.click("My games")
  }

  expect tab.texts(css("dialog")) == on_first_visit and tab.is_visible(nothing_listed)
  tab.click("Close")
  expect tab.address() == friends_link and inked(tab) == "" and tab.is_visible("Roll 1")
  expect dice_shown(tab, ".tray") == [4, 3, 5] and tab.texts(css(".friend .points")) == ["0 of 47"]
}

test "a removed seed is listed again by a number, as a replay, with only its later scores" {
  tab = list_two_seeds()
  remove_row(tab, "fern")
  tab.visit("/?seed=fern")
  expect my_games(tab) == ["owner unfinished"]
  play_moves(tab, game_a[..1])
  expect my_games(tab) == ["fern unfinished", "owner unfinished"]
  play_moves(tab, game_a[1..])
  expect tab.is_visible("This was a replay.")
  expect my_games(tab) == ["fern 2", "owner unfinished"]
  view_best(tab, "fern")
  expect tab.value("Link").ends_with("/?seed=fern&friend=54a66b&try=replay")
}

test "when a page of the list empties, the page before it is shown" {
  set_time_limit(120s)
  tab = open_tab("/")
  for number in 1..=26 {
    tab.visit("/?seed=s{number}")
    write_any_number(tab)
  }

  tab.click("My games")
  tab.click("Next page")
  expect rows_shown(tab) == ["s1 unfinished"]
  remove_row(tab, "s1")
  expect rows_shown(tab) == List.filled_by(25, at => "s{26 - at} unfinished")
}

// Opens My games with one number written on each seed from s1 to this one, which is listed first.
fn list_seeds_up_to(last: Size) -> BrowserTab {
  entries = List.filled_by(last, at => Entry { seed: "s{last - at}", moves: first_move(last - at) })
  tab = open_saved("fern", json.encode(Journal { entries }))
  tab.click("My games")
  tab
}

fn first_move(number: Int) -> Text {
  seed = Seed.read("s{number}") else panic("that is a seed")
  "{seed.roll(0).numbers()[0]}f"
}

test "the list stays on its page while that has rows, and then goes back just one" {
  tab = list_seeds_up_to(52)
  tab.click("Next page")
  tab.click("Next page")
  remove_row(tab, "s2")
  expect rows_shown(tab) == ["s1 unfinished"]
  remove_row(tab, "s1")
  expect rows_shown(tab) == List.filled_by(25, at => "s{27 - at} unfinished")
}

fn list_in_another_tab(address: Str) -> BrowserTab {
  tab = open_tab(address)
  tab.click("My games")
  tab
}

test "the seed goes from another tab too, and a move there doesn't bring it back" {
  first = list_two_seeds()
  second = list_in_another_tab("/?seed=owner")
  expect rows_shown(second) == ["owner unfinished", "fern 4"]
  remove_row(first, "fern")
  expect rows_shown(second) == ["owner unfinished"]
  second.click("Close")
  play_moves(second, [:write(25, 7)])
  second.click("My games")
  expect rows_shown(first) == ["owner unfinished"]
    and rows_shown(second) == ["owner unfinished"]
    and inked(first) == "13 25"
}

test "a tab that hasn't heard of the removal doesn't bring the seed back, from any seed" {
  (seed, move, worm) = each(("fern", game_b[1], ""), ("owner", Move.write(13, 1), "13"))
  tab = open_saved(seed, save_of("fern", "54a"))
  other = open_saved("fern", save_of("fern", "54a"), browser: "other")
  remove_seed(other, "fern")
  set_saved_text(tab, saved_text(other), is_heard: false)
  play_moves(tab, [move])
  tab.click("My games")
  expect inked(tab) == worm
  expect rows_shown(tab).join(" ") == if seed == "fern" { "" } else { "owner unfinished" }
}

test "if another tab has played the seed since the question, it's asked again" {
  tab = open_saved("owner", save_of("fern", "54a"))
  tab.click("My games")
  tab.click("Remove fern")
  newer = `{"entries":[{"seed":"fern","moves":"54a66b","best":2}]}`
  set_saved_text(tab, newer, is_heard: each(true, false))
  answer(tab, "Remove")
  expect saved_text(tab) == newer
  expect question(tab).starts_with(
    "Remove fern? Another tab has just played this seed. Your best score of 2 on this seed will go"
  )
  is_sure = each(true, false)
  wait(1s)
  answer(tab, if is_sure { "Remove" } else { "Cancel" })
  expect question(tab) == "" and tab.is_visible(nothing_listed) == is_sure
}

test "while two tabs are asked about one seed, a third's move on another is kept" {
  first = list_two_seeds()
  second = list_in_another_tab("/?seed=owner")
  for tab in [first, second] { tab.click("Remove fern") }

  play_moves(open_tab("/?seed=owner"), [:write(25, 7)])
  for tab in [first, second] {
    answer(tab, "Remove")
    expect question(tab) == "" and rows_shown(tab) == ["owner unfinished"] and inked(tab) == "13 25"
  }
}

test "removing a seed rubs out its pencil, even on a blank worm, and no other seed's" {
  (seed, pencilled) = each(("fern", 0), ("newt", 1))
  tab = open_saved(seed, `{"entries":[{"seed":"fern","moves":"","best":2}]}`)
  click_square(tab, 5)
  remove_seed(tab, "fern")
  expect tab.count(css(".picked")) == pencilled
}

test "a best game that's open in another tab closes, though not while it's being gone over" {
  first = list_two_seeds()
  second = list_in_another_tab("/?seed=owner")
  second.click("View the best game on fern")
  expect second.is_visible("Best game")
  is_going_over = each(false, true)
  if is_going_over { second.click("Go over it") }
  remove_row(first, "fern")
  if is_going_over {
    go_to_roll(second, 4)
    expect past_worm(second) == "54 61 65 66"
    second.press("escape")
  }

  expect not second.is_visible("Best game") and rows_shown(second) == ["owner unfinished"]
}

test "playing on from a game that's been removed meanwhile doesn't bring its best score back" {
  first = list_two_seeds()
  second = open_tab("/?seed=fern")
  second.click("Go over it")
  remove_row(first, "fern")
  play_on_from(second, 2)
  expect inked(second) == "54" and rows_shown(first) == ["fern unfinished", "owner unfinished"]
  expect first.texts(css("tbody tr:first-child > *")) == ["fern", "unfinished", "Remove"]
}

fn tab_to(tab: BrowserTab, label: Str) {
  for _ in 0..50 {
    if tab.is_focused(label) { break }
    tab.press("tab")
  }

  expect tab.is_focused(label)
}

// The question opens on Cancel.
fn remove_by_keys(tab: BrowserTab) {
  for key in ["enter", "tab", "enter"] { tab.press(key) }
}

test "on a phone, a long seed's buttons and question are in view, and keys alone remove it" {
  set_time_limit(120s)
  long = "abcdefghijklmnopqrstuvwxyzabcdefghijklmn"
  tab = open_tab("/?seed=fern")
  resize_to(tab, phone)
  play_moves(tab, game_b)
  tab.visit("/?seed={long}")
  write_any_number(tab)
  tab_to(tab, "My games")
  tab.press("enter")
  expect tab.texts(css("tbody button")) == ["Remove", "View", "Remove"]
  expect is_in_view(tab, "tbody button", phone)
  expect not tab.overflows_horizontally(css("html, dialog, div:has(> table)"))
  tab_to(tab, "Remove {long}")
  tab.press("enter")
  expect question(tab).starts_with("Remove {long}?") and is_in_view(tab, ".confirm *", phone)
  expect not tab.overflows_horizontally(css(".confirm, .confirm h2"))
  tab.press("escape")
  expect tab.is_focused("Remove {long}")
  remove_by_keys(tab)
  expect rows_shown(tab) == ["fern 4"]
  tab.press("shift+tab")
  tab.press("enter")
  expect tab.texts(css(".best-score, dialog .inked")).join(" ") == "4 points on fern 54 61 65 66"
}

test "the focus goes to the row that takes the removed one's place, or else to the last" {
  (last, seed, next) = each((3, "s2", "s1"), (3, "s1", "s2"), (28, "s3", "s2"), (26, "s1", "s2"))
  tab = list_seeds_up_to(last)
  if last > 25 { tab.click("Next page") }
  tab.focus("Remove {seed}")
  remove_by_keys(tab)
  expect not rows_shown(tab).any(row => row.starts_with("{seed} "))
    and tab.is_focused("Remove {next}")
}

test "once the last row has gone, no key reaches the game, and Escape closes the list" {
  tab = list_seeds_up_to(1)
  tab.focus("Remove s1")
  remove_by_keys(tab)
  expect tab.is_visible(nothing_listed) and tab.count(css("dialog:focus-within")) == 1
  for key in ["5", "4", "down", "escape"] { tab.press(key) }

  expect tab.is_focused("My games") and tab.count(css("dialog, .picked")) == 0
}

test "a key that's held on Remove doesn't answer the question" {
  key = each("enter", "space")
  tab = list_seeds_up_to(2)
  before = saved_text(tab)
  tab.focus("Remove s1")
  tab.key_down(key)
  for _ in 0..10 { tab.key_repeat(key) }

  tab.key_up(key)
  expect question(tab).starts_with("Remove s1?") and saved_text(tab) == before
}

test "nor does a double press, where the question's Remove appears under the pointer" {
  set_time_limit(120s)
  tab = list_seeds_up_to(6)
  resize_to(tab, phone)
  before = saved_text(tab)
  var was_under = false
  for number in 1..=6 {
    pressed = tab.bounding_box("Remove s{number}")
    tab.double_click("Remove s{number}")
    expect question(tab).starts_with("Remove s{number}?") and saved_text(tab) == before
    under = tab.bounding_box(css(".confirm .danger"))
    if under.y < pressed.y + pressed.height / 2.0 < under.y + under.height { was_under = true }
    tab.press("escape")
  }

  expect was_under
}
