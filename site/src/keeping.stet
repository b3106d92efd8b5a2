// Keeping the workshop's last throw, or a dare's phrase, as a song, and deleting one.
import icons { Icon }
import widgets/dialog
import ./commands
import ./game
import ./library
import ./repertoire
import ./solo { Solo }
import ./songbook { Kept, Refusal }

pub view KeepButton() {
  live phrase = game.phrase else game.last

  <button class="small keep" disabled={@phrase is none} on.click={commands.ask_for_title(true)}>
    <Icon name={icons.bookmark_plus}/>"Keep as a song"
  </button>
  if commands.asks_for_title and @phrase is some(phrase) {
    <TitleDialog phrase={phrase} on.close={commands.ask_for_title(false)}/>
  }
}

view TitleDialog(phrase: Solo, on.close) {
  var title = ""
  var refused: Refusal? = none

  // A refusal that no title could mend is given before one is typed, and only while it holds.
  live refusal = library.book.refusal_of(phrase) else @refused

  fn keep() {
    repertoire.keep(@title, phrase) catch reason {
      @refused = if library.book.refusal_of(phrase) is none { reason } else { none }
      return
    }

    on.close()
    focus_phrase()
  }

  <dialog.Dialog aria-label="Your new song" on.close={on.close()}>
    <form on.submit={keep()}>
      <h2 class="heading">"Your new song"</h2>
      <label>
        "Title"
        <input autofocus autocomplete="off" aria-describedby="why-unkept" value={edit @title}/>
      </label>
      <div id="why-unkept" role="alert">
        if @refusal is some(it) { <p class="refusal">{it.reason}</p> }
      </div>
      <footer>
        <button type="button" on.click={on.close()}>"Cancel"</button>
        <button class="primary">"Keep"</button>
      </footer>
    </form>
  </dialog.Dialog>
}

pub view DeleteButton(song: Kept) {
  <button class="ghost small delete" on.click={delete(song)}>
    <Icon name={icons.trash_2}/>"Delete this song"
  </button>
}

action delete(song: Kept) {
  skip if running

  if await commands.ask_to_delete(song) { focus_phrase() }
}

// The button that had the focus has gone.
action focus_phrase() {
  restart if running

  await next_draw()
  Window.focus("hear")
}
