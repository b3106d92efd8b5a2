// Sends the last throw to a friend, as a link that makes it their phrase.
import browser
import icons { Icon }
import router
import widgets/toasts
import ./choir { Entry }
import ./copier { Copier }
import ./game
import ./piece

pub view DareButton() {
  solo = game.last else return

  <button
    class="small ghost"
    on.click={copy_link(Entry { song: game.current.model().song, throw: solo.throw })}
  >
    <Icon name={icons.link}/>
    "Dare a friend"
  </button>
}

action copy_link(entry: Entry) {
  skip if running

  // The only notice is the one that says that the link was copied, and then it was.
  claim before toasts.show(_) { last Copier.write returned :copied }

  link = "{window.location.origin}{window.location.pathname}?dare={piece.write_dare(entry)}"
  if await Copier.write(link) is :copied {
    toasts.show("Link copied. Whoever opens it has to match your solo.", kind: :success)
  } else {
    toasts.show("This browser wouldn't copy the link, which is {link}", kind: :error, duration: 0s)
  }
}

task report_broken_dare {
  if router.query("dare") is not none and game.dare is none {
    toasts.show("The dare in this link couldn't be read. Ask for it again.", kind: :warning)
  }
}
