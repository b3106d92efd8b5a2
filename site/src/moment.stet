// The moment of the last throw that the gauge reads, and looking back at another.
import ./game
import ./reading { Reading }
import ./stage

// The tick that the slider has been moved to. Until it has, it's at the throw's last.
var chosen: Size? = none

pub live gauged = read_last_throw()

// While the dart flies, it and the playhead show the moment, and there's no looking back.
pub live looked_at = if game.is_flying { none } else { @gauged }

fn read_last_throw() -> Reading? {
  solo = try game.last
  match stage.show {
    none => Reading(solo, @chosen else (solo.notes.size - 1))
    some(:throw) => Reading(solo, solo.ticks_sung(stage.playhead) - 1)
    some(:phrase) | some(:choir) => none
  }
}

pub fn look_at(tick: Size) { @chosen = tick }

// Call this before the last throw becomes another, which may be shorter.
pub fn go_to_end() { @chosen = none }
