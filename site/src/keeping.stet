// Keeping the workshop's last throw, or a dare's phrase, as a song, and deleting one.
import icons { Icon }
import widgets/dialog
import widgets/toasts
import ./game
import ./grip
import ./library
import ./repertoire
import ./solo { Solo }
import ./songbook { Kept, Refusal }

pub view KeepButton() {
  var is_asking = false
  live phrase = game.phrase else game.last

  <button
    class="small keep"
    disabled={@phrase is none}
    on.click={
      grip.call_off()
      @is_asking = true
    }
  >
    <Icon name={icons.bookmark_plus}/>"Keep as a song"
  </button>
  if @is_asking and @phrase is some(phrase) {
    <TitleDialog phrase={phrase} on.close={@is_asking = false}/>
  }
}

view TitleDialog(phrase: Solo, on.close) {
  var title = ""
  var refused: Refusal? = none

  // A refusal that no title could mend is given before one is typed, and only while it holds.
  live refusal = library.book.refusal_of(phrase) else @refused

  fn keep() {
    repertoire.keep(@title, phrase) catch reason {
      @refused = if library.book.refusal_of(phrase) is none { reason } else { none }
      return
    }

    on.close()
    focus_phrase()
  }

  <dialog.Dialog aria-label="Your new song" on.close={on.close()}>
    <form on.submit={keep()}>
      <h2>"Your new song"</h2>
      <label>
        "Title"
        <input autofocus autocomplete="off" aria-describedby="why-unkept" value={edit @title}/>
      </label>
      <div id="why-unkept" role="alert">
        if @refusal is some(it) { <p class="refusal">{it.reason}</p> }
      </div>
      <footer>
        <button type="button" on.click={on.close()}>"Cancel"</button>
        <button class="primary">"Keep"</button>
      </footer>
    </form>
  </dialog.Dialog>
}

pub view DeleteButton(song: Kept) {
  <button class="ghost small delete" on.click={ask_to_delete(song)}>
    <Icon name={icons.trash_2}/>"Delete this song"
  </button>
}

action ask_to_delete(song: Kept) {
  skip if running

  grip.call_off()
  is_sure = await dialog.confirm(
    "Delete “{song.title}”?",
    detail: "Its singers, its stars and its setup go with it.",
    accept: "Delete",
    is_destructive: true,
  )

  if not is_sure { return }
  if not repertoire.delete(song) { toasts.show("The song couldn't be deleted.", kind: :error) }
  focus_phrase()
}

// The button that had the focus has gone.
action focus_phrase() {
  restart if running

  await next_draw()
  Window.focus("hear")
}
