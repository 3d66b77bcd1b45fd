// Every seed that has been played in this browser, with a link back to its game, its best game, and
// a way to remove it.
import fields
import extra/data_table
import widgets/dialog
import ./best_game { BestGame }
import ./journal { Entry }
import ./popup { Popup }
import ./save_notice { SaveNotice }
import ./saves
import ./session
import ./tries { Try }

data Row { seed: Text, best: Int? }
Row is fields.Fields

pub view History(on.close) {
  var shown: Try? = none

  live rows = session.listed_entries.map(entry => Row { seed: entry.seed, best: entry.best })
  live columns = [
    data_table.column("seed", "Seed"),
    data_table.column("best", "Best score", numeric: true),
    data_table.actions_column("Actions", width: 160),
  ]
  live table = data_table.table(@rows, row => row.seed, @columns)

  action ask_to_remove(name: Text) {
    skip if running

    place = @table.offset + (@table.page.find_where(row => row.id == name) else return)
    if not await remove_if_confirmed(name) { return }

    // The focus goes to the row that takes this one's place, or else to the last.
    if not @rows.is_empty() {
      Window.focus_match(".games .remove", min(place, @rows.size - 1) - @table.offset)
    }
  }

  // Once the last row has gone, the dialog takes the focus, which keeps keys from the game.
  <Popup title="My games" tabindex="-1" on.close={on.close()}>
    <SaveNotice/>
    if not @rows.is_empty() {
      <data_table.Table table={@table} label="Games" cards={false} class="games">
        view cell(row, field) {
          if field == "seed" {
            <a href="?seed={row.seed}" on.click={on.close()}>{row.seed}</a>
          } else if field == "actions" {
            <div class="buttons">
              if session.best_try(row.seed) is some(best) {
                <button
                  class="small"
                  aria-label="View the best game on {row.seed}"
                  on.click={@shown = best}
                >
                  "View"
                </button>
              }
              <button
                class="small remove"
                aria-label="Remove {row.seed}"
                on.click={ask_to_remove(row.seed)}
              >
                "Remove"
              </button>
            </div>
          } else if row.best is some(best) {
            "{best}"
          } else {
            <span class="muted">"unfinished"</span>
          }
        }
      </data_table.Table>
      if @table.page_count > 1 { <data_table.Footer table={@table}/> }
    } else if not saves.is_unreadable {
      <p class="empty">"Once you write a number, your game will be kept here."</p>
    }
  </Popup>
  if @shown is some(best) {
    <BestGame best={best} on.close={@shown = none} on.play_on={on.close()}/>
  }
}

// Returns whether the seed has gone.
fn remove_if_confirmed(name: Text) -> Bool {
  var news = ""
  loop {
    seen = session.listed_entry(name) else return true
    detail = "{news}{what_goes(seen)}"
    is_sure = await dialog.confirm("Remove {name}?", detail, accept: "Remove", is_destructive: true)
    if not is_sure { return false }
    if session.remove(seen) { return true }
    news = "Another tab has just played this seed. "
  }
}

fn what_goes(entry: Entry) -> Text {
  is_under_way = entry.latest_game() is some(game) and game.is_under_way()
  lost: Text = match (entry.best, is_under_way) {
    (some(best), true) => "Your best score of {best} and your unfinished game"
    (some(best), false) => "Your best score of {best}"
    (none, true) => "Your unfinished game"
    (none, false) => "What's saved"
  }

  "{lost} on this seed will go for good. Any later game on it will be a replay."
}
