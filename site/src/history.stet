// Every seed that has been played in this browser, with a link back to its game, and its best game.
import fields
import extra/data_table
import ./best_game { BestGame }
import ./popup { Popup }
import ./save_notice { SaveNotice }
import ./session
import ./tries { Try }

data Row { seed: Text, best: Int? }
Row is fields.Fields

pub view History(on.close) {
  var shown: Try? = none

  live rows = session.played.map(entry => Row { seed: entry.seed, best: entry.best })
  live columns = [
    data_table.column("seed", "Seed"),
    data_table.column("best", "Best score", numeric: true),
    data_table.actions_column("Best game", width: 64),
  ]
  live table = data_table.table(@rows, row => row.seed, @columns)

  <Popup title="My games" on.close={on.close()}>
    <SaveNotice/>
    if not @rows.is_empty() {
      <data_table.Table table={@table} label="Games" cards={false}>
        view cell(row, field) {
          if field == "seed" {
            <a href="?seed={row.seed}" on.click={on.close()}>{row.seed}</a>
          } else if field == "actions" {
            if session.best_try(row.seed) is some(best) {
              <button
                class="small"
                aria-label="View the best game on {row.seed}"
                on.click={@shown = best}
              >
                "View"
              </button>
            }
          } else if row.best is some(best) {
            "{best}"
          } else {
            <span class="muted">"unfinished"</span>
          }
        }
      </data_table.Table>
      if @table.page_count > 1 { <data_table.Footer table={@table}/> }
    } else if not session.is_journal_unreadable {
      <p class="empty">"Once you write a number, your game will be kept here."</p>
    }
  </Popup>
  if @shown is some(best) {
    <BestGame best={best} on.close={@shown = none} on.play_on={on.close()}/>
  }
}
