// The markers for darts that are out of sight, and the dot for a moment that's looked back at.
import ./moment
import ./picture { x, y }
import ./register { Register }
import ./square
import ./stage
import ./vector { Vector }

// These lie over the picture and not in it, so that they don't shrink with it on a phone.
pub view Markers() {
  for i, part in stage.fliers key i {
    playhead = part.progress(stage.playhead)
    dart = part.solo.dart_at(playhead) else continue
    if dart.position.y <= square.height { continue }
    <Marker position={dart.position} register={part.solo.register_at(playhead)}/>
  }
  if moment.looked_at is some(reading) {
    if reading.position.y > square.height {
      <Marker position={reading.position} register={reading.register}/>
    } else {
      <Dot position={reading.position} register={reading.register}/>
    }
  }
}

view Marker(position: Vector, register: Register) {
  <div class="marker in-{register.name}" style.--across="{100.0 * position.x / square.width}%">
    <span class="pointer"></span>
    <span class="height">"{position.y.round()} m"</span>
  </div>
}

view Dot(position: Vector, register: Register) {
  <div
    class="moment-dot in-{register.name}"
    style.--across="{100.0 * x(position) / picture.width}%"
    style.--down="{100.0 * y(position) / picture.height}%"
  ></div>
}
