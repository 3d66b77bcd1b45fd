import icons { Icon }
import widgets/dialog

// A dialog with a title, and a button that closes it.
pub view Popup(title: Str, children: view(), on.close, ...dialog) {
  <dialog.Dialog class="popup" aria-label={title} on.close={on.close()} ...>
    <div class="stack">
      <div class="title">
        <h2>{title}</h2>
        <button class="ghost icon" aria-label="Close" on.click={on.close()}>
          <Icon name={icons.x}/>
        </button>
      </div>
      children()
    </div>
  </dialog.Dialog>
}
