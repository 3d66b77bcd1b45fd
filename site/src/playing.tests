// Steps that the page tests share.
import test_tabs { BrowserTab, css }
import ./game { Move }
import ./line { Step, all_steps }

pub fn click_square(tab: BrowserTab, step: Step) { tab.click(css("#square-{step}")) }

pub fn play_moves(tab: BrowserTab, moves: [Move]) {
  for move in moves {
    match move {
      :write(number, step) => {
        tab.click(css(".offer", text: "{number}"))
        click_square(tab, step)
        tab.click("Write {number}")
      }
      :miss => tab.click("Take the miss")
    }
  }
}

// The numbers that are written on the board, from tail to head.
pub fn inked(tab: BrowserTab) -> Text { tab.texts(css(".inked")).join(" ") }

pub fn steps_marked(tab: BrowserTab, class: Str) -> List<Step> {
  all_steps().filter(step => tab.count(css("#square-{step}.{class}")) == 1)
}
