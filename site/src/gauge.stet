// The gauge of the dart's airspeed, and the slider for looking back through the last throw.
import ./curve
import ./game
import ./moment
import ./reading { Reading, Shortfall }
import ./register { Airspeed }
import ./speaker { Speaker }

pub view Instruments() {
  // If the slider goes while it has the focus, that waits here, so Tab leads back to it.
  <div class="instruments" tabindex="-1">
    if moment.gauged is some(reading) { <Gauge reading={reading}/> }
    if moment.looked_at is some(reading) and game.last is some(solo) {
      <Slider reading={reading} last_tick={solo.notes.size - 1}/>
    }
  </div>
}

view Gauge(reading: Reading) {
  <div class="gauge in-{reading.register.name}" role="group" aria-label="Airspeed gauge">
    <span class="time">{time_of(reading)}</span>
    <span class="airspeed">{speed(reading.airspeed)}</span>
    <span class="register">{reading.register.label}</span>
    if reading.shortfall is some(short) { <span class="shortfall">{short_of(short)}</span> }
  </div>
}

view Slider(reading: Reading, last_tick: Int) {
  // Looking back makes no sound, and changes nothing that's remembered.
  claim never uses Speaker
  claim never uses Storage

  <div class="slider">
    <span aria-hidden="true">"Moment"</span>
    <input
      type="range"
      aria-label="Moment"
      aria-valuetext={spoken(reading)}
      min="0"
      max={last_tick}
      value={Int(reading.tick)}
      on.input={game.look_at(value.clamp(0, last_tick))}
    />
  </div>
}

fn spoken(reading: Reading) -> Text {
  words = "{time_of(reading)}, {speed(reading.airspeed)}, {reading.register.label}"
  if reading.shortfall is some(short) { "{words}, {short_of(short)}" } else { words }
}

fn time_of(reading: Reading) -> Text { "{curve.seconds(reading.tick).to_fixed(2)} s" }
fn speed(airspeed: Airspeed) -> Text { "{(F64(airspeed) / 100.0).to_fixed(2)} m/s" }
fn short_of(short: Shortfall) -> Text { "{speed(short.airspeed)} short of {short.register.label}" }
