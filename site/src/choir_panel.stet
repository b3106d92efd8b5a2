// The choir's sections, and the buttons that make it sing.
import icons { Icon }
import ./concert
import ./library
import ./part { Arrangement }
import ./piece
import ./roster
import ./songbook { SongId }

pub view ChoirPanel() {
  live seated = piece.songs_in(library.book).filter_map(it => {
    song = try it.id()
    if roster.shown.section(song).singers.is_empty() { none } else { (song, it.title()) }
  })

  <section class="panel choir">
    <header>
      <h2 class="heading">"The choir"</h2>
      <span class="voices">{concert.performers.size.with_noun("voice", "voices")}</span>
    </header>
    if @seated.is_empty() {
      <p>
        "A throw that matches 80% or more joins the choir, which keeps your best three of each song."
      </p>
    } else {
      <ul>
        for (song, title) in @seated key song { <Section song={song} title={title}/> }
      </ul>
    }
    if not library.unread.is_empty() {
      <p class="unread">
        "{library.unread.size.with_noun("kept song", "kept songs")} couldn't be read."
      </p>
    }
    if roster.is_unreadable {
      <p class="unread">"Your saved choir couldn't be read."</p>
    } else if roster.unread_singers > 0 {
      <p class="unread">
        "{roster.unread_singers.with_noun("saved singer", "saved singers")} couldn't be read."
      </p>
    }
    if roster.seatless_singers > 0 {
      <p class="unread">
        "{roster.seatless_singers.with_noun("saved singer no longer earns", "saved singers no longer earn")} a seat."
      </p>
    }
    <footer>
      for arrangement in Arrangement.all {
        <button
          class="small"
          disabled={concert.performers.is_empty()}
          on.click={concert.start(arrangement)}
        >
          <Icon name={icons.play}/>
          {arrangement.label}
        </button>
      }
      <button
        class="small ghost"
        aria-label="Stop the choir"
        disabled={not concert.is_on}
        on.click={concert.stop()}
      >
        "Stop"
      </button>
    </footer>
  </section>
}

view Section(song: SongId, title: Str) {
  singers = roster.shown.section(song).singers

  <li>
    <label>
      <input
        type="checkbox"
        aria-label="{title} sings"
        checked={not concert.is_resting(song)}
        on.change={concert.toggle_rest(song)}
      />
      <span class="title">{title}</span>
      <span class="scores">{singers.map(singer => "{singer.percent}%").join(" · ")}</span>
    </label>
  </li>
}
