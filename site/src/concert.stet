// Who sings when the choir performs, and starting that.
import ./library
import ./part { Arrangement }
import ./piece
import ./roster
import ./songbook { SongId }
import ./stage

// The songs whose singers have been asked to sit out.
var resting = Set<SongId>()

pub live performers = roster.shown.entries().filter(
  entry => not @resting.has(entry.song) and piece.find(entry.song, library.book) is not none
)

pub live is_on = stage.show == :choir

pub fn is_resting(song: SongId) -> Bool { @resting.has(song) }

pub fn toggle_rest(song: SongId) {
  stop()
  if @resting.has(song) { _ = @resting.swap_remove(song) } else { _ = @resting.add(song) }
}

pub fn start(arrangement: Arrangement) {
  // This lands a dart that's still in the air, so that it can join in if it was good.
  stage.stop()
  if @performers.is_empty() { return }
  cast = part.arrange(@performers.filter_map(entry => entry.solo(library.book)), arrangement)
  stage.perform(:choir, cast, may_be_alike: @performers.any(entry => entry.song is :kept(_)))
}

pub fn stop() {
  if @is_on { stage.stop() }
}
