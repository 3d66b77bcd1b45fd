// The title, and the buttons that open the page's dialogs.
import icons { Icon }
import ./help { Help }
import ./history { History }
import ./new_game { NewGame }
import ./share { Share }

table Errand | label: Str {
  new_game   | "New game"
  share      | "Share"
  history    | "My games"
  help       | "How to play"
}

pub view Masthead() {
  var open: Errand? = none

  <header>
    <h1>"Numbers Along the " <em>"Wriggle"</em></h1>
    <nav>
      for errand in Errand.all {
        <button class="ghost" aria-label={errand.label} on.click={@open = errand}>
          match errand {
            :new_game => <Icon name={icons.dices}/>
            :share => <Icon name={icons.share_2}/>
            :history => <Icon name={icons.trophy}/>
            :help => <Icon name={icons.book_open}/>
          }
          <span>{errand.label}</span>
        </button>
      }
    </nav>
  </header>
  if @open is some(errand) {
    match errand {
      :new_game => <NewGame on.close={@open = none}/>
      :share => <Share on.close={@open = none}/>
      :history => <History on.close={@open = none}/>
      :help => <Help on.close={@open = none}/>
    }
  }
}
