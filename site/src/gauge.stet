// The gauge of the dart's airspeed.
import ./curve
import ./moment
import ./reading { Reading, Shortfall }
import ./register { Airspeed }

pub view Instruments() {
  <div class="instruments">
    if moment.gauged is some(reading) { <Gauge reading={reading}/> }
  </div>
}

view Gauge(reading: Reading) {
  <div class="gauge in-{reading.register.name}" role="group" aria-label="Airspeed gauge">
    <span class="time">{time_of(reading)}</span>
    <span class="airspeed">{speed(reading.airspeed)}</span>
    <span class="register">{reading.register.label}</span>
    if reading.shortfall is some(short) { <span class="shortfall">{short_of(short)}</span> }
  </div>
}

fn time_of(reading: Reading) -> Text { "{curve.seconds(reading.tick).to_fixed(2)} s" }
fn speed(airspeed: Airspeed) -> Text { "{(F64(airspeed) / 100.0).to_fixed(2)} m/s" }
fn short_of(short: Shortfall) -> Text { "{speed(short.airspeed)} short of {short.register.label}" }
