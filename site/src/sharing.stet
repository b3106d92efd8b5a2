// Sends the last throw to a friend, as a link that makes it their phrase.
import browser
import icons { Icon }
import router
import widgets/toasts
import ./copier { Copier }
import ./dare { Dare }
import ./game

// The link of the latest press, if the browser wouldn't copy it.
var uncopied: Text? = none

pub view DareButton() {
  <button
    id="dare"
    class="small ghost"
    class.absent={game.last is none}
    on.click={if game.last is some(solo) { copy_link(game.current.dare_from(solo)) }}
  >
    <Icon name={icons.link}/>
    "Dare a friend"
  </button>
}

pub view UncopiedLink() {
  link = @uncopied else return

  <div class="uncopied" on.keydown.escape={close_link()}>
    <label for="dare-link">"Link to your dare"</label>
    <input id="dare-link" readonly value={link} aria-describedby="why-uncopied"/>
    <button class="ghost icon" aria-label="Close the link" on.click={close_link()}>
      <Icon name={icons.x}/>
    </button>
    <small id="why-uncopied">"This browser wouldn't copy it for you."</small>
  </div>
}

action copy_link(sent: Dare) {
  restart if running

  // The only notice is the one that says that the link was copied, and then it was.
  claim before toasts.show(_) { last Copier.write returned :copied }

  link = "{window.location.origin}{window.location.pathname}?dare={dare.write(sent)}"
  if await Copier.write(link) is :copied {
    @uncopied = none
    toasts.show("Link copied. Whoever opens it has to match your solo.", kind: :success)
  } else {
    await show_link(link)
  }
}

fn show_link(link: Str) {
  @uncopied = link
  await next_draw()
  field = document.get_element_by_id("dare-link")?.as<HTMLInputElement>() else return
  field.focus()
  field.select()
}

fn close_link() {
  @uncopied = none
  Window.focus("dare")
}

task report_broken_dare {
  if router.query("dare") is not none and game.linked is none {
    toasts.show("The dare in this link couldn't be read. Ask for it again.", kind: :warning)
  }
}
