// What's drawn over the square to help the player: the wind, the hints, the first instructions,
// the markers for darts that are out of sight and the dot for a moment that's looked back at.
import icons { Icon }
import ./game
import ./moment
import ./picture { line_through, x, y }
import ./register { Register }
import ./square
import ./stage
import ./vector { Vector }

pub view Gusts(wind: Int) {
  <g class="gusts" class.leftward={wind < 0}>
    for i in 0..9 {
      <path
        d="M -110 {28 + i * 38} q 28 -7 55 0 t 55 0"
        style.animation-delay="{-(i * 2900 % 6700)}ms"
      />
    }
  </g>
}

pub view WindSign(wind: Int) {
  <p class="wind">
    <Icon name={icons.wind}/>
    "Wind {wind.abs()} m/s to the {if wind < 0 { "left" } else { "right" }}"
  </p>
}

// These lie over the picture and not in it, so that they don't shrink with it on a phone.
pub view Markers() {
  for i, part in stage.fliers key i {
    playhead = part.progress(stage.playhead)
    dart = part.solo.dart_at(playhead) else continue
    if dart.position.y <= square.height { continue }
    <Marker position={dart.position} register={part.solo.register_at(playhead)}/>
  }
  if moment.looked_at is some(reading) {
    if reading.position.y > square.height {
      <Marker position={reading.position} register={reading.register}/>
    } else {
      <Dot position={reading.position} register={reading.register}/>
    }
  }
}

view Marker(position: Vector, register: Register) {
  <div class="marker in-{register.name}" style.--across="{100.0 * position.x / square.width}%">
    <span class="pointer"></span>
    <span class="height">"{position.y.round()} m"</span>
  </div>
}

view Dot(position: Vector, register: Register) {
  <div
    class="moment-dot in-{register.name}"
    style.--across="{100.0 * x(position) / picture.width}%"
    style.--down="{100.0 * y(position) / picture.height}%"
  ></div>
}

pub view Hints() {
  phrase = game.phrase else return
  spot = phrase.throw.listener.position()

  if game.hint != :nothing {
    <polyline class="hinted-path" points={line_through(phrase.path)}/>
  }
  if game.hint == :path_and_spot {
    <g class="hinted-spot" transform="translate({x(spot)} {y(spot)})">
      <circle r="17"/>
      <text y="36">"Listen here"</text>
    </g>
  }
}

pub view Instructions() {
  <ol class="instructions">
    <li>
      if game.current == :workshop { "Drag the awnings" } else { "Hear the phrase" }
    </li>
    <li>"Drag the listener's balloon"</li>
    <li>"Drag anywhere else to aim, and let go to throw"</li>
  </ol>
}
