// Who sings when the choir performs, and starting that.
import ./part { Arrangement }
import ./roster
import ./songs { Song }
import ./stage

// The songs whose singers have been asked to sit out.
var resting = Set<Song>()

pub live performers = roster.shown.entries().filter(entry => not @resting.has(entry.song))
pub live is_on = stage.show == :choir

pub fn is_resting(song: Song) -> Bool { @resting.has(song) }

pub fn toggle_rest(song: Song) {
  stop()
  if @resting.has(song) { _ = @resting.swap_remove(song) } else { _ = @resting.add(song) }
}

pub fn start(arrangement: Arrangement) {
  // This lands a dart that's still in the air, so that it can join in if it was good.
  stage.stop()
  if @performers.is_empty() { return }
  stage.perform(:choir, part.arrange(@performers.map(entry => entry.solo()), arrangement))
}

pub fn stop() {
  if @is_on { stage.stop() }
}
