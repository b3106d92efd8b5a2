// The list of songs, which scrolls sideways when they don't all fit, and the way to the workshop.
import icons { Icon }
import widgets/tabs
import ./commands
import ./game
import ./repertoire
import ./roster
import ./stars { Stars }

pub view SongList() {
  task follow_choice {
    restart on game.current, repertoire.pieces

    loop {
      await next_draw()
      Window.scroll_into_view("chosen-song")
      await Window.wait_for(["resize"])
    }
  }

  <div class="song-list">
    <div class="song-scroller">
      <tabs.Tabs
        id="songs"
        class="songs"
        aria-label="Songs"
        items={repertoire.pieces}
        selected={game.current}
        on.select={commands.choose(value)}
      >
        view label(item) {
          <span class="name" id={if item == game.current { "chosen-song" } else { "" }}>
            {item.title()}
          </span>
          if item.id() is some(song) { <Stars count={roster.shown.section(song).stars()}/> }
        }
      </tabs.Tabs>
    </div>
    <button
      class="ghost write"
      aria-pressed={game.current == :workshop}
      on.click={commands.choose(:workshop)}
    >
      <Icon name={icons.pencil}/>"Write a song"
    </button>
  </div>
}
