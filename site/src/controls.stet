// The throw as four sliders, for fine changes and for the keyboard.
import icons { Icon }
import ./bounds { Bounds }
import ./flight { Aim }
import ./solo { Spot }
import ./throwing

pub view Controls() {
  (aim, spot) = (throwing.throw.aim, throwing.throw.listener)
  register = throwing.rehearsal.notes[0].register

  <section class="panel" aria-label="Your throw">
    <Slider
      label="Angle"
      reading="{aim.angle}°"
      bounds={flight.angles}
      number={aim.angle}
      on.slide={throwing.set_aim(Aim { ..aim, angle: value })}
    />
    <Slider
      label="Speed"
      reading="{tenths(aim.speed)} m/s"
      bounds={flight.speeds}
      number={aim.speed}
      on.slide={throwing.set_aim(Aim { ..aim, speed: value })}
    />
    <Slider
      label="Listener across"
      reading="{tenths(spot.across)} m"
      bounds={solo.places_across}
      number={spot.across}
      on.slide={throwing.place_listener(Spot { ..spot, across: value })}
    />
    <Slider
      label="Listener up"
      reading="{tenths(spot.up)} m"
      bounds={solo.places_up}
      number={spot.up}
      on.slide={throwing.place_listener(Spot { ..spot, up: value })}
    />
    <footer>
      <span class="start">"Starts in " <b class="in-{register.name}">{register.label}</b></span>
      <button class="primary" on.click={throwing.throw_dart()}>
        <Icon name={icons.send}/>"Throw"
      </button>
    </footer>
  </section>
}

fn tenths(number: Int) -> Text { (F64(number) / 10.0).to_fixed(1) }

view Slider(label: Str, reading: Str, bounds: Bounds, number: Int, on.slide: Int) {
  <div class="slider">
    <span aria-hidden="true">{label}</span>
    <input
      type="range"
      aria-label={label}
      aria-valuetext={reading}
      min={bounds.low}
      max={bounds.high}
      value={number}
      on.input={on.slide(value.clamp(bounds.low, bounds.high))}
    />
    <span class="reading" aria-hidden="true">{reading}</span>
  </div>
}
