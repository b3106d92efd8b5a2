// Dragging in the square. A drag that starts on the balloon carries the listener, and one that
// starts on an awning in the workshop moves that. Any other aims, and throws when it's let go.
import ./aiming
import ./arranging
import ./concert
import ./game
import ./grasp { Grasp }
import ./layout { Span }
import ./picture { meters_per_pixel, position_of }
import ./solo { Spot }
import ./throwing
import ./vector { Vector }

// `offset` is from the pointer to the listener, so that the balloon doesn't jump when it's taken.
type Hold = aiming | carrying(offset: Vector) | moving(Grasp, from: Vector)

data Grip { pointer: Int, hold: Hold }

var grip: Grip? = none

pub live is_held = @grip is not none
pub live is_aiming = @grip?.hold == :aiming

pub fn press(event: PointerEvent) {
  if event.button != 0 or @is_held { return }
  if concert.is_on { return concert.stop() }
  hold = hold_at(event)
  @grip = Grip { pointer: event.id, hold }
  if hold is not :moving(_, _) { throwing.begin_draft() }
  drag(event)
}

// Handles are drawn over the balloon, and that over the awnings. A finger can take a handle from
// further off, if the balloon isn't there.
fn hold_at(event: PointerEvent) -> Hold {
  (point, pixel) = (position_of(event), meters_per_pixel(event))
  spans: List<Span> = if game.current == :workshop { game.layout.spans } else { [] }
  if grasp.handle_near(spans, point, 10.0 * pixel) is some(held) { return :moving(held, point) }
  if is_on_balloon(event) { return :carrying(throwing.throw.listener.position() - point) }
  reach = if event.touch { 22.0 } else { 14.0 }
  held = grasp.handle_near(spans, point, reach * pixel) else grasp.rail_near(spans, point)
  :moving(held else return :aiming, point)
}

pub fn drag(event: PointerEvent) {
  held = @grip else return
  if event.id != held.pointer { return }
  match held.hold {
    :aiming => throwing.set_aim(aiming.aim_at(game.layout.perch, position_of(event)))
    :carrying(offset) => throwing.place_listener(Spot.nearest(position_of(event) + offset))
    :moving(taken, from) => arranging.propose(taken, position_of(event) - from)
  }
}

pub fn release(event: PointerEvent) {
  if @grip?.pointer != event.id { return }
  throwing.keep_draft()
  arranging.settle()
  if @is_aiming { throwing.throw_dart() }
  @grip = none
}

pub fn lose(event: PointerEvent) {
  if @grip?.pointer == event.id { call_off() }
}

pub fn call_off() {
  if @is_held { concert.stop() }
  throwing.drop_draft()
  arranging.call_off()
  @grip = none
}

// A button that's let go in another window is never reported.
task call_off_on_blur {
  loop {
    await Window.wait_for(["blur"])
    call_off()
  }
}

// On a small screen, the balloon can be taken from a little further off than it's drawn.
fn is_on_balloon(event: PointerEvent) -> Bool {
  middle = throwing.throw.listener.position() + Vector { y: picture.balloon_rise }
  reach = max(picture.balloon_reach, 30.0 * meters_per_pixel(event))
  (position_of(event) - middle).length() <= reach
}
