// What the song asks for, and how the last throw did.
import icons { Icon }
import ./choir
import ./coach
import ./commands
import ./curve
import ./game
import ./judging { Verdict }
import ./keeping { DeleteButton, KeepButton }
import ./library
import ./piece
import ./register { Register }
import ./roster
import ./solo { Solo }
import ./songbook { SongId }
import ./stars { Stars }

pub view Result() {
  <section class="panel">
    <header>
      <h2 class="heading">{game.current.title()}</h2>
      if game.phrase is not none {
        <button class="ghost small" on.click={game.next_hint()}>
          <Icon name={icons.lightbulb}/>{game.hint.offer}
        </button>
      }
    </header>
    <p class="tip">{game.current.tip()}</p>
    <dl>
      if game.phrase is some(phrase) {
        <dt>"Wanted"</dt>
        <dd class="wanted"><Route registers={curve.route(phrase.notes)}/></dd>
      }
      <dt>"You sang"</dt>
      <dd class="sung"><Route registers={curve.route(game.notes_sung)}/></dd>
    </dl>
    if game.phrase is some(phrase) { <Outcome phrase={phrase}/> }
    if game.current is :workshop | :dare(_, _) { <KeepButton/> }
    if game.current is :kept(song) { <DeleteButton song={song}/> }
  </section>
}

view Outcome(phrase: Solo) {
  <div class="outcome" role="status">
    if game.is_flying {
      <p class="waiting">"Listening…"</p>
    } else if game.last is some(solo) and game.verdict is some(verdict) {
      <Score verdict={verdict}/>
      <p>{coach.advise(phrase, solo)}</p>
      if verdict.stars() > 0 and game.current.id() is some(song) { <Reward song={song}/> }
    } else {
      <p class="waiting">"Throw the dart to see how well it matches."</p>
    }
  </div>
}

view Route(registers: [Register]) {
  if registers.is_empty() { <span class="unsung">"Nothing yet"</span> }
  for i, register in registers key i {
    <span class="chip in-{register.name}">{register.label}</span>
  }
}

view Score(verdict: Verdict) {
  <div class="score">
    <strong>
      match verdict {
        :out_of_order => "No match"
        :matched(percent) => "{percent}% match"
      }
    </strong>
    <Stars count={verdict.stars()}/>
  </div>
}

// What a good throw leads to.
view Reward(song: SongId) {
  solo = game.last else return
  some(:matched(percent)) = game.verdict else return
  section = roster.shown.section(song)
  songs = piece.songs_in(library.book)

  <footer>
    <span>
      if section.has(solo.throw) {
        "In the choir"
      } else if section.singers.count(singer => singer.percent >= percent) == choir.seats {
        "The choir has three as good"
      } else {
        // A throw can be remembered when its singer's save was lost.
        "Not in the choir"
      }
    </span>
    if songs.find(game.current) is some(place) and songs.get(place + 1) is some(next) {
      <button class="link next" on.click={commands.choose(next)}>
        "Next song" <Icon name={icons.arrow_right}/>
      </button>
    }
  </footer>
}
