// The handles on the workshop's awnings, and what's shown while one is moved.
import ./arranging
import ./commands
import ./game
import ./grasp { Grasp, Handle }
import ./layout { Span }
import ./picture { point }
import ./square
import ./vector { Vector }

// These lie over the picture, so that they don't shrink with it. They take the keys, and leave the
// pointer to the picture, where `grip` finds the nearest.
pub view Handles() {
  <div class="handles">
    for index, span in game.layout.spans key index {
      shown = if arranging.proposal is some(it) and it.index == index { it.span } else { span }
      for handle in Handle.all { <Knob grasp={Grasp { index, handle }} span={shown}/> }
    }
  </div>
  <p id="handle-keys" hidden>"The arrow keys move it by 0.1 m, or by 1 m with Shift."</p>
  <div class="remarks">
    if arranging.proposal is some(it) { <p class="place">{it.span.label()}</p> }
    if arranging.fault is some(fault) { <p class="refusal" role="alert">{fault.reason}</p> }
  </div>
}

view Knob(grasp: Grasp, span: Span) {
  position = grasp.handle.position_on(span)

  <button
    class="plain handle {grasp.handle.name}"
    aria-label="Awning {grasp.index + 1}{grasp.handle.suffix}"
    aria-describedby="handle-keys"
    style.left="{100.0 * position.x / square.width}%"
    style.bottom="{100.0 * position.y / square.height}%"
    on.keydown={nudge(grasp, event)}
  >
    if grasp.handle == :whole { "{grasp.index + 1}" }
  </button>
}

table direction_of(key: Str) -> Vector? {
  "ArrowLeft"  => Vector { x: -1.0 }
  "ArrowRight" => Vector { x: 1.0 }
  "ArrowUp"    => Vector { y: 1.0 }
  "ArrowDown"  => Vector { y: -1.0 }
  else         => none
}

fn nudge(grasp: Grasp, event: KeyEvent) {
  direction = direction_of(event.key) else return
  if event.alt or event.ctrl or event.meta { return }
  event.prevent_default()
  commands.nudge(grasp, direction * (if event.shift { 1.0 } else { 0.1 }))
}

// The awning itself stays where darts meet it, until the drag is let go.
pub view Outline() {
  proposal = arranging.proposal else return
  awning = proposal.span.awning()

  <path
    class="outline"
    class.refused={proposal.fault is not none}
    d="M {point(awning.left)} L {point(awning.right)}"
  />
}
