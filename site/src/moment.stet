// The moment of the last throw that the gauge reads.
import ./game
import ./reading { Reading }
import ./stage

pub live gauged = read_last_throw()

// While the dart flies, it and the playhead show the moment, and there's no looking back.
pub live looked_at = if game.is_flying { none } else { @gauged }

fn read_last_throw() -> Reading? {
  solo = try game.last
  match stage.show {
    none => Reading(solo, game.moment else (solo.notes.size - 1))
    some(:throw) => Reading(solo, solo.tick_at(stage.playhead))
    some(:phrase) | some(:choir) => none
  }
}
