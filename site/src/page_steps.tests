// Steps that the page tests share. The games that they play are in samples.tests.
import json
import test_tabs { BrowserTab, css, open_blank_tab, open_tab }
import ./game { Move }
import ./journal { Entry, Journal }
import ./line { Step, all_steps }

// What the browser has saved

// The key is spelled here, and not imported, so that the tests fail if the page ever changes it.
const journal_key = "wriggle-journal"

pub fn saved_text(tab: BrowserTab) -> Text? { tab.stored(:local, journal_key) }

// Saves as another tab would. A tab that's frozen in the background doesn't hear of that.
pub fn set_saved_text(tab: BrowserTab, text: Str?, is_heard: Bool = true) {
  tab.store(:local, journal_key, text, is_heard: is_heard)
}

pub const unsaved_notice = "Your latest changes aren't saved. Each move tries again."

// Opens a seed in a browser that already has this text as its saved games.
pub fn open_saved(seed: Str, saved: Str, browser: Str = "tab") -> BrowserTab {
  tab = open_blank_tab(browser: browser)
  set_saved_text(tab, saved)
  tab.visit("/?seed={seed}")
  tab
}

// The saved games of someone who has made these moves on one seed.
pub fn save_of(seed: Str, moves: Str) -> Text {
  json.encode(Journal { entries: [Entry { seed, moves }] })
}

// Playing

pub fn click_square(tab: BrowserTab, step: Step) { tab.click(css("#square-{step}")) }

pub fn play_moves(tab: BrowserTab, moves: [Move]) {
  for move in moves {
    match move {
      :write(number, step) => {
        tab.click(css(".offer", text: "{number}"))
        click_square(tab, step)
        tab.click("Write {number}")
      }
      :miss => tab.click("Take the miss")
    }
  }
}

// Makes a first move on any seed.
pub fn write_any_number(tab: BrowserTab) {
  tab.click(css(".offer:first-child"))
  tab.double_click(css("#square-5"))
}

// The numbers that are written on the board, from tail to head.
pub fn inked(tab: BrowserTab) -> Text { tab.texts(css(".inked")).join(" ") }

pub fn steps_marked(tab: BrowserTab, class: Str, id_prefix: Str = "square") -> List<Step> {
  all_steps().filter(step => tab.count(css("#{id_prefix}-{step}.{class}")) == 1)
}

pub fn dice_shown(tab: BrowserTab, within: Str) -> List<Int> {
  List.filled_by(3, at => {
    label = tab.name_of(css("{within} .die:nth-child({at + 1})"))
    label.strip_prefix("A die showing ")?.to_int() else panic("a die says its face")
  })
}

// What the result says of the try, which may be nothing.
pub fn said_of_try(tab: BrowserTab) -> Text { tab.texts(css(".ending .kind")).join(" ") }

// Seeds and links

pub const seed_field = "Or a seed of your own, or a friend's"

// Goes to a seed without loading the page again.
pub fn play_seed(tab: BrowserTab, seed: Str) {
  tab.click("New game")
  tab.paste(seed_field, seed)
  tab.click("Play this seed")
}

// Copies the link that a dialog has, and opens it in another browser.
pub fn send_to_friend(tab: BrowserTab) -> BrowserTab {
  tab.click("Copy the link")
  expect tab.is_visible("The link is copied.") and tab.copied() == tab.value("Link")
  link = tab.value("Link")
  (page, query) = link.cut('?')
  expect page.starts_with("http") and page.ends_with("/")
  open_tab("/?{query else ""}", browser: "friend")
}

// My games, while it's open

// Each row, as its seed and its best score.
pub fn rows_shown(tab: BrowserTab) -> List<Text> {
  tab.texts(css("tbody a, tbody tr > :nth-child(2)")).chunks(2).map(row => row.join(" "))
}

pub fn answer(tab: BrowserTab, label: Str) { tab.click(css(".confirm button", text: label)) }

pub fn question(tab: BrowserTab) -> Text { tab.texts(css(".confirm :is(h2, p)")).join(" ") }

pub fn remove_row(tab: BrowserTab, seed: Str) {
  tab.click("Remove {seed}")
  answer(tab, "Remove")
}

// My games, from the game and back again

pub fn my_games(tab: BrowserTab) -> List<Text> {
  tab.click("My games")
  rows = rows_shown(tab)
  tab.click("Close")
  rows
}

pub fn remove_seed(tab: BrowserTab, seed: Str) {
  tab.click("My games")
  remove_row(tab, seed)
  tab.click("Close")
}

// A best game

pub fn view_best(tab: BrowserTab, seed: Str) {
  tab.click("My games")
  tab.click("View the best game on {seed}")
}

// Its score, the numbers on its worm, and what's said of the try.
pub fn best_shown(tab: BrowserTab) -> Text {
  tab.texts(css(".best-score, dialog .inked, dialog .kind")).join(" ")
}

// Closes the list behind it too.
pub fn close_best(tab: BrowserTab) {
  tab.press("escape")
  tab.press("escape")
}

// Going over a game

pub fn play_and_go_over(moves: [Move], address: Str = "/?seed=fern") -> BrowserTab {
  tab = open_tab(address)
  play_moves(tab, moves)
  tab.click("Go over it")
  tab
}

pub fn go_to_roll(tab: BrowserTab, roll: Int) { tab.click(css(".rolls button", text: "{roll}")) }

pub fn play_on_from(tab: BrowserTab, roll: Int) {
  go_to_roll(tab, roll)
  tab.click("Play on from here")
}

pub fn show_worm(tab: BrowserTab, label: Str) { tab.click(css(".whose button", text: label)) }

pub fn said(tab: BrowserTab, class: Str) -> Text { tab.texts(css(".said.{class}")).join(" ") }

pub fn past_worm(tab: BrowserTab) -> Text { tab.texts(css(".going-over .inked")).join(" ") }

pub fn marked_in_review(tab: BrowserTab, class: Str) -> List<Step> {
  steps_marked(tab, class, id_prefix: "past-square")
}

// Screens

pub data Screen { width: Int, height: Int }

pub const phone = Screen { width: 375, height: 667 }

pub fn resize_to(tab: BrowserTab, screen: Screen) { tab.resize(screen.width, screen.height) }

// Whether all that match the selector lie wholly on this screen.
pub fn is_in_view(tab: BrowserTab, selector: Str, screen: Screen) -> Bool {
  tab.bounding_boxes(css(selector)).all(box => {
    0.0 <= box.x <= F64(screen.width) - box.width
      and 0.0 <= box.y <= F64(screen.height) - box.height
  })
}
