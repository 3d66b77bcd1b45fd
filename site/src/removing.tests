import json
import test_tabs { BrowserTab, css, open_tab, role }
import ./journal { Entry, Journal }
import ./playing { dice_shown, inked, open_saved, play_moves, save_of, send_to_friend }
import ./samples { friends_moves, game_a, game_b }
import ./seed { Seed }

with test_tabs

const nothing_listed = "Once you write a number, your game will be kept here."

fn saved(tab: BrowserTab) -> Text? { tab.stored(:local, "wriggle-journal") }

fn listed(tab: BrowserTab) -> List<Text> { tab.texts(css("tbody a")) }

fn scores(tab: BrowserTab) -> List<Text> { tab.texts(css("tbody tr > :nth-child(2)")) }

fn question(tab: BrowserTab) -> Text { tab.texts(css(".confirm :is(h2, p)")).join(" ") }

fn answer(tab: BrowserTab, label: Str) { tab.click(css(".confirm button", text: label)) }

fn remove(tab: BrowserTab, seed: Str) {
  tab.click("Remove {seed}")
  answer(tab, "Remove")
}

// Plays B on fern, writes one number on owner, and opens My games there.
fn list_two_seeds() -> BrowserTab {
  tab = open_tab("/?seed=fern")
  play_moves(tab, game_b)
  tab.visit("/?seed=owner")
  play_moves(tab, [:write(13, 1)])
  tab.click("My games")
  tab
}

test "Remove asks first, and Cancel or Escape changes nothing" {
  tab = list_two_seeds()
  before = saved(tab)
  for is_by_key in [false, true] {
    tab.click("Remove fern")
    expect question(tab).starts_with("Remove fern? Your best score of 4 on this seed will go")
    expect saved(tab) == before
    if is_by_key { tab.press("escape") } else { answer(tab, "Cancel") }
    expect question(tab) == "" and listed(tab) == ["owner", "fern"] and saved(tab) == before
  }
}

test "the question names a best score if there is one, and an unfinished game if it has a move" {
  (fields, lost) = each(
    (`"moves":"54a","best":4`, "Your best score of 4 and your unfinished game"),
    (`"moves":"","best":4`, "Your best score of 4"),
    (`"moves":"54a66b","best":4`, "Your best score of 4"),
    (`"moves":"54a"`, "Your unfinished game"),
    (`"moves":""`, "What's saved"),
    (`"moves":"11a"`, "What's saved"),
  )
  tab = open_saved("owner", `{"entries":[{"seed":"fern",` + fields + `}]}`)
  tab.click("My games")
  tab.click("Remove fern")
  expect question(tab)
    == "Remove fern? {lost} on this seed will go for good. Any later game on it will be a replay."
  answer(tab, "Remove")
  expect tab.is_visible(nothing_listed)
}

test "a removed seed leaves the list for good, and the page's game is left alone" {
  tab = list_two_seeds()
  remove(tab, "fern")
  if each(false, true) {
    tab.reload()
    tab.click("My games")
  }

  expect listed(tab) == ["owner"] and scores(tab) == ["unfinished"]
  expect inked(tab) == "13" and tab.texts(css("#square-1")) == ["13"]
  tab.click("Close")
  expect dice_shown(tab, ".tray") == [2, 5, 1]
}

test "a page that's on the removed seed stays there, on a blank worm, with its friend" {
  link = "/?seed=fern&friend={friends_moves}&try=first"
  tab = open_tab(link)
  tab.click("My games")
  on_first_visit = tab.texts(css("dialog"))
  tab.click("Close")
  play_moves(tab, game_b[..2])
  tab.click("My games")
  tab.click("Remove fern")
  expect question(tab).starts_with("Remove fern? Your unfinished game on this seed will go")
  answer(tab, "Remove")
  if each(false, true) {
    tab.reload()
    tab.click("My games")
  }

  expect tab.texts(css("dialog")) == on_first_visit and tab.is_visible(nothing_listed)
  tab.click("Close")
  expect tab.address() == link and inked(tab) == "" and tab.is_visible("Roll 1")
  expect dice_shown(tab, ".tray") == [4, 3, 5] and tab.texts(css(".friend .points")) == ["0 of 47"]
}

test "a removed seed is listed again by a number, as a replay, with only its later scores" {
  tab = list_two_seeds()
  remove(tab, "fern")
  tab.visit("/?seed=fern")
  tab.click("My games")
  expect listed(tab) == ["owner"]
  tab.click("Close")
  play_moves(tab, game_a[..1])
  tab.click("My games")
  expect listed(tab) == ["fern", "owner"] and scores(tab) == ["unfinished", "unfinished"]
  tab.click("Close")
  play_moves(tab, game_a[1..])
  expect tab.is_visible("This was a replay.")
  tab.click("My games")
  expect scores(tab) == ["2", "unfinished"]
  tab.click("View the best game on fern")
  expect tab.value("Link").ends_with("/?seed=fern&friend=54a66b&try=replay")
}

test "a seed from an old save is removed, and the other keeps its score and its game" {
  tab = open_saved(
    "owner",
    `{"entries":[{"seed":"owner","moves":"13b"},{"seed":"fern","moves":"54a66b","best":4}]}`,
  )
  tab.click("My games")
  remove(tab, "owner")
  expect tab.texts(css("tbody tr > *")) == ["fern", "4", "Remove"] and tab.count(css(".alert")) == 0
  tab.visit("/?seed=fern")
  expect inked(tab) == "54 66" and tab.texts(css(".total")) == ["2 points"]
  expect tab.count(css(".alert")) == 0
}

test "when a page of the list empties, the page before it is shown" {
  set_time_limit(120s)
  tab = open_tab("/")
  for number in 1..=26 {
    tab.visit("/?seed=s{number}")
    tab.click(css(".offer:first-child"))
    tab.double_click(css("#square-5"))
  }

  tab.click("My games")
  tab.click("Next page")
  expect listed(tab) == ["s1"]
  remove(tab, "s1")
  expect listed(tab) == List.filled_by(25, at => "s{26 - at}")
}

// Opens My games with one number written on each seed from s1 to this one, which is listed first.
fn list_seeds_up_to(last: Size) -> BrowserTab {
  entries = List.filled_by(last, at => Entry { seed: "s{last - at}", moves: first_move(last - at) })
  tab = open_saved("fern", json.encode(Journal { entries }))
  tab.click("My games")
  tab
}

fn first_move(number: Int) -> Text {
  seed = Seed.read("s{number}") else panic("that is a seed")
  "{seed.roll(0).numbers()[0]}f"
}

test "the list stays on its page while that has rows, and then goes back just one" {
  tab = list_seeds_up_to(52)
  tab.click("Next page")
  tab.click("Next page")
  remove(tab, "s2")
  expect listed(tab) == ["s1"]
  remove(tab, "s1")
  expect listed(tab) == List.filled_by(25, at => "s{27 - at}")
}
