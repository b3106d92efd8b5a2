// The choir's sections, and the buttons that make it sing.
import icons { Icon }
import ./concert
import ./part { Arrangement }
import ./roster
import ./songs { Song }

pub view ChoirPanel() {
  live seated = Song.all.filter(song => not roster.shown.section(song).singers.is_empty())

  <section class="panel choir">
    <header>
      <h2>"The choir"</h2>
      <span class="voices">{concert.performers.size.with_noun("voice", "voices")}</span>
    </header>
    if @seated.is_empty() {
      <p>
        "A throw that matches 80% or more joins the choir, which keeps your best three of each song."
      </p>
    } else {
      <ul>
        for song in @seated { <Section song={song}/> }
      </ul>
    }
    if roster.is_unreadable {
      <p class="unread">"Your saved choir couldn't be read."</p>
    } else if roster.unread_singers > 0 {
      <p class="unread">
        "{roster.unread_singers.with_noun("saved singer", "saved singers")} couldn't be read."
      </p>
    }
    if roster.seatless_singers > 0 {
      <p class="unread">
        "{roster.seatless_singers.with_noun("saved singer no longer earns", "saved singers no longer earn")} a seat."
      </p>
    }
    <footer>
      for arrangement in Arrangement.all {
        <button
          class="small"
          disabled={concert.performers.is_empty()}
          on.click={concert.start(arrangement)}
        >
          <Icon name={icons.play}/>
          {arrangement.label}
        </button>
      }
      <button
        class="small ghost"
        aria-label="Stop the choir"
        disabled={not concert.is_on}
        on.click={concert.stop()}
      >
        "Stop"
      </button>
    </footer>
  </section>
}

view Section(song: Song) {
  singers = roster.shown.section(song).singers

  <li>
    <label>
      <input
        type="checkbox"
        aria-label="{song.title} sings"
        checked={not concert.is_resting(song)}
        on.change={concert.toggle_rest(song)}
      />
      <span class="title">{song.title}</span>
      <span class="scores">{singers.map(singer => "{singer.percent}%").join(" · ")}</span>
    </label>
  </li>
}
