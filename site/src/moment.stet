// The moment of the last throw that the gauge reads.
import ./game
import ./reading { Reading }
import ./stage

pub live gauged = read_last_throw()

fn read_last_throw() -> Reading? {
  solo = try game.last
  match stage.show {
    none => Reading(solo, solo.notes.size - 1)
    some(:throw) => Reading(solo, solo.ticks_sung(stage.playhead) - 1)
    some(:phrase) | some(:choir) => none
  }
}
