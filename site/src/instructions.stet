// What a new player is told to do, until the first throw.
import ./game

pub view Instructions() {
  <ol class="caption instructions">
    <li>
      if game.current == :workshop { "Drag the awnings" } else { "Hear the phrase" }
    </li>
    <li>"Drag the listener's balloon"</li>
    <li>"Drag anywhere else to aim, and let go to throw"</li>
  </ol>
}
