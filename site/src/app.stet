// A game in which the player throws a whistling dart, so that it sings a phrase.
import widgets/tabs
import ./controls { Controls }
import ./game
import ./grip
import ./scene { Scene }
import ./songs { Song }

view Page() {
  <main class="page">
    <header>
      <h1>"The Whistle's " <em>"Flying Solo"</em></h1>
      <SongTabs/>
    </header>
    <tabs.Panel id="songs" class="game">
      <div class="stage"><Scene/></div>
      <div class="desk">
        <section class="panel">
          <h2>{game.song.title}</h2>
          <p class="tip">{songs.tip_for(game.song)}</p>
        </section>
        <Controls/>
      </div>
    </tabs.Panel>
  </main>
}

fn choose(song: Song) {
  grip.call_off()
  game.choose(song)
}

view SongTabs() {
  <tabs.Tabs
    id="songs"
    class="songs"
    aria-label="Songs"
    items={Song.all}
    selected={game.song}
    on.select={choose(value)}
  >
    view label(song) { {song.title} }
  </tabs.Tabs>
}
