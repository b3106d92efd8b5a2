// A game in which the player throws a whistling dart, so that it sings a phrase.
import icons { Icon }
import widgets/dialog
import widgets/tabs
import widgets/toasts
import ./arranging
import ./chart { Chart }
import ./choir_panel { ChoirPanel }
import ./commands
import ./controls { Controls }
import ./copier { BrowserCopier, Copier }
import ./game
import ./help { Help }
import ./keys
import ./repertoire
import ./result { Result }
import ./scene { Scene }
import ./song_list { SongList }
import ./speaker { BrowserSpeaker, Speaker }
import ./square_panel { SquarePanel }
import ./stage
import ./synth

with Speaker = BrowserSpeaker {}, Copier = BrowserCopier {}

// Nothing sounds but a show, which is where muting is heeded, and nothing is synthesized but a
// performer's own curve.
claim never uses Speaker.play except [stage.perform]
claim never uses synth.render except [stage.track_for]

// No view goes around the commands, which would leave a drag going on in another square.
claim never uses game.choose except [commands.choose, repertoire.keep]
claim never uses game.rebuild except [commands.rebuild, arranging.settle]

view Page() {
  <main class="page" on.keydown={keys.press(event)}>
    <header>
      <h1>"The Whistle's " <em>"Flying Solo"</em></h1>
      <SongList/>
      <div class="tools">
        <MuteButton/>
        <button class="ghost icon" aria-label="How to play" on.click={commands.show_help(true)}>
          <Icon name={icons.circle_help}/>
        </button>
      </div>
    </header>
    <tabs.Panel id="songs" class="game">
      <div class="stage">
        <Scene/>
        <Chart/>
      </div>
      <div class="desk">
        <Result/>
        <Controls/>
        if game.current == :workshop { <SquarePanel/> }
        <ChoirPanel/>
      </div>
    </tabs.Panel>
    if commands.shows_help { <Help on.close={commands.show_help(false)}/> }
    <dialog.ConfirmDialog/>
    <toasts.ToastList/>
  </main>
}

view MuteButton() {
  <button
    class="ghost icon"
    aria-label={if stage.is_muted { "Unmute" } else { "Mute" }}
    on.click={stage.toggle_mute()}
  >
    <Icon name={if stage.is_muted { icons.volume_x } else { icons.volume_2 }}/>
  </button>
}
