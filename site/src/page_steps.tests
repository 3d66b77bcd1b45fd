// Steps that the page tests share.
import json
import test_tabs { BrowserTab, css, open_blank_tab, open_tab }
import ./game { Move }
import ./journal { Entry, Journal }
import ./line { Step, all_steps }

// The key is spelled here, and not imported, so that the tests fail if the page ever changes it.
const journal_key = "wriggle-journal"

pub fn saved_text(tab: BrowserTab) -> Text? { tab.stored(:local, journal_key) }

// Saves as another tab would. A tab that's frozen in the background doesn't hear of that.
pub fn set_saved_text(tab: BrowserTab, text: Str?, is_heard: Bool = true) {
  tab.store(:local, journal_key, text, is_heard: is_heard)
}

// Opens a seed in a browser that already has this text as its saved games.
pub fn open_saved(seed: Str, saved: Str, browser: Str = "tab") -> BrowserTab {
  tab = open_blank_tab(browser: browser)
  set_saved_text(tab, saved)
  tab.visit("/?seed={seed}")
  tab
}

// The saved games of someone who has made these moves on one seed.
pub fn save_of(seed: Str, moves: Str) -> Text {
  json.encode(Journal { entries: [Entry { seed, moves }] })
}

pub fn click_square(tab: BrowserTab, step: Step) { tab.click(css("#square-{step}")) }

pub fn play_moves(tab: BrowserTab, moves: [Move]) {
  for move in moves {
    match move {
      :write(number, step) => {
        tab.click(css(".offer", text: "{number}"))
        click_square(tab, step)
        tab.click("Write {number}")
      }
      :miss => tab.click("Take the miss")
    }
  }
}

// Goes to a seed without loading the page again.
pub fn play_seed(tab: BrowserTab, seed: Str) {
  tab.click("New game")
  tab.paste("Or a seed of your own, or a friend's", seed)
  tab.click("Play this seed")
}

// The numbers that are written on the board, from tail to head.
pub fn inked(tab: BrowserTab) -> Text { tab.texts(css(".inked")).join(" ") }

// Each row of My games, as its seed and its best score.
pub fn my_games(tab: BrowserTab) -> List<Text> {
  tab.click("My games")
  cells = tab.texts(css("tbody tr > :not(:last-child)"))
  tab.click("Close")
  cells.chunks(2).map(row => row.join(" "))
}

pub fn remove_seed(tab: BrowserTab, seed: Str) {
  tab.click("My games")
  tab.click("Remove {seed}")
  tab.click(css(".confirm button", text: "Remove"))
  tab.click("Close")
}

pub fn steps_marked(tab: BrowserTab, class: Str, id_prefix: Str = "square") -> List<Step> {
  all_steps().filter(step => tab.count(css("#{id_prefix}-{step}.{class}")) == 1)
}

// Copies the link that a dialog has, and opens it in another browser.
pub fn send_to_friend(tab: BrowserTab) -> BrowserTab {
  tab.click("Copy the link")
  expect tab.is_visible("The link is copied.") and tab.copied() == tab.value("Link")
  link = tab.value("Link")
  (page, query) = link.cut('?')
  expect page.starts_with("http") and page.ends_with("/")
  open_tab("/?{query else ""}", browser: "friend")
}

pub fn dice_shown(tab: BrowserTab, within: Str) -> List<Int> {
  List.filled_by(3, at => {
    label = tab.name_of(css("{within} .die:nth-child({at + 1})"))
    label.strip_prefix("A die showing ")?.to_int() else panic("a die says its face")
  })
}

// These are for a game that's being gone over.
pub fn go_to_roll(tab: BrowserTab, roll: Int) { tab.click(css(".rolls button", text: "{roll}")) }

pub fn show_worm(tab: BrowserTab, label: Str) { tab.click(css(".whose button", text: label)) }

pub fn said(tab: BrowserTab, class: Str) -> Text { tab.texts(css(".said.{class}")).join(" ") }

pub fn past_worm(tab: BrowserTab) -> Text { tab.texts(css(".going-over .inked")).join(" ") }

pub fn marked_in_review(tab: BrowserTab, class: Str) -> List<Step> {
  steps_marked(tab, class, id_prefix: "past-square")
}

pub data Screen { width: Int, height: Int }

pub const phone = Screen { width: 375, height: 667 }

pub fn resize_to(tab: BrowserTab, screen: Screen) { tab.resize(screen.width, screen.height) }

// Whether all that match the selector lie wholly on this screen.
pub fn is_in_view(tab: BrowserTab, selector: Str, screen: Screen) -> Bool {
  tab.bounding_boxes(css(selector)).all(box => {
    0.0 <= box.x <= F64(screen.width) - box.width
      and 0.0 <= box.y <= F64(screen.height) - box.height
  })
}
