// Dragging in the square. A drag that starts on the balloon carries the listener. Any other aims,
// and throws when it's let go.
import ./aiming
import ./concert
import ./game
import ./picture
import ./solo { Spot }
import ./square
import ./vector { Vector }

// `offset` is from the pointer to the listener, so that the balloon doesn't jump when it's taken.
type Hold = aiming | carrying(offset: Vector)

data Grip { pointer: Int, hold: Hold }

var grip: Grip? = none

pub live is_held = @grip is not none
pub live is_aiming = @grip?.hold == :aiming

pub fn press(event: PointerEvent) {
  if event.button != 0 or @is_held { return }
  if concert.is_on { return concert.stop() }
  offset = game.throw.listener.position() - position_of(event)
  hold = if is_on_balloon(event) { Hold.carrying(offset) } else { Hold.aiming }
  @grip = Grip { pointer: event.id, hold }
  game.begin_draft()
  drag(event)
}

pub fn drag(event: PointerEvent) {
  held = @grip else return
  if event.id != held.pointer { return }
  match held.hold {
    :aiming => game.set_aim(aiming.aim_at(game.setting.perch, position_of(event)))
    :carrying(offset) => game.place_listener(Spot.nearest(position_of(event) + offset))
  }
}

pub fn release(event: PointerEvent) {
  if @grip?.pointer != event.id { return }
  game.keep_draft()
  if @is_aiming { game.throw_dart() }
  @grip = none
}

pub fn lose(event: PointerEvent) {
  if @grip?.pointer == event.id { call_off() }
}

pub fn call_off() {
  if @is_held { concert.stop() }
  game.drop_draft()
  @grip = none
}

// A button that's let go in another window is never reported.
task call_off_on_blur {
  loop {
    await Window.wait_for(["blur"])
    call_off()
  }
}

fn meters_per_pixel(event: PointerEvent) -> F64 { square.width / max(event.width, 1.0) }

fn position_of(event: PointerEvent) -> Vector {
  scale = meters_per_pixel(event)
  Vector { x: event.x * scale, y: square.height - event.y * scale }
}

// On a small screen, the balloon can be taken from a little further off than it's drawn.
fn is_on_balloon(event: PointerEvent) -> Bool {
  middle = game.throw.listener.position() + Vector { y: picture.balloon_rise }
  reach = max(picture.balloon_reach, 30.0 * meters_per_pixel(event))
  (position_of(event) - middle).length() <= reach
}
