// Where time and pitch go on the chart. It's 100 units each way, and is stretched to fit.
import ./curve { Note, Stretch, ticks_per_second }
import ./part { Part }
import ./register { Register }

// The chart is `ticks` long, and has room for the registers from `lowest` to `highest`.
pub data Plot { ticks: Int, lowest: Register, highest: Register }

// A chart of whole half seconds, with a little room after the `ending` of its curves. It zooms in
// on the registers that they use, so that small bends can be seen.
fn Plot.fitting(ending: Size, registers: [Register]) -> Plot {
  half_second = ticks_per_second / 2
  Plot {
    ticks: (ending + 5).ceil_div(half_second) * half_second,
    lowest: registers.min_by(register => register.cents) else :hum,
    highest: registers.max_by(register => register.cents) else :squeak,
  }
}

pub fn Plot.of(parts: [Part]) -> Plot {
  Plot.fitting(part.ending(parts), parts.flat_map(singer => curve.route(singer.solo.notes)))
}

pub fn Plot.registers(self) -> List<Register> {
  Register.all.filter(register => @lowest.cents <= register.cents <= @highest.cents)
}

// The seconds to label, of which there are few enough to fit a phone.
pub fn Plot.marked_seconds(self) -> List<Int> {
  seconds = @ticks.ceil_div(ticks_per_second)
  step = seconds.ceil_div(7)
  List.filled_by(seconds.ceil_div(step), i => i * step)
}

pub fn Plot.x(self, tick: F64) -> F64 { (100.0 * tick / F64(@ticks)).round_to(2) }

pub fn Plot.y(self, cents: Int) -> F64 {
  top = @highest.cents + furthest_bend(@highest)
  bottom = @lowest.cents - furthest_bend(@lowest)
  (100.0 * F64(top - cents) / F64(top - bottom)).round_to(2)
}

// A higher register is sung by a faster dart, which can bend it further.
table furthest_bend(register: Register) -> Int {
  :hum    => 250
  :chest  => 300
  :head   => 400
  :squeak => 450
}

// The points of a stretch's line. Its last note is held until the next begins, so even a stretch
// of one note can be seen.
pub fn Plot.line(self, notes: [Note], stretch: Stretch) -> Text {
  var points = List<Text>()
  for tick in stretch.from..=stretch.to {
    note = notes[min(tick, stretch.to - 1)]
    points.push("{@x(F64(tick))},{@y(note.cents)}")
  }

  points.join(" ")
}
