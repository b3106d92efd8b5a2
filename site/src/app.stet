// A game in which the player throws a whistling dart, so that it sings a phrase.
import widgets/tabs
import ./game
import ./scene { Scene }
import ./songs { Song }

view Page() {
  <main class="page">
    <header>
      <h1>"The Whistle's " <em>"Flying Solo"</em></h1>
      <SongTabs/>
    </header>
    <tabs.Panel id="songs" class="game">
      <div class="stage"><Scene/></div>
      <div class="desk">
        <section class="panel">
          <h2>{game.song.title}</h2>
          <p class="tip">{songs.tip_for(game.song)}</p>
        </section>
      </div>
    </tabs.Panel>
  </main>
}

view SongTabs() {
  <tabs.Tabs
    id="songs"
    class="songs"
    aria-label="Songs"
    items={Song.all}
    selected={game.song}
    on.select={game.choose(value)}
  >
    view label(song) { {song.title} }
  </tabs.Tabs>
}
