// Squares to throw in, and how the page draws them.
import random
import ../flight { Aim }
import ../layout { Layout, Span, Wind }
import ../solo { Spot, Throw }
import ../square { Perch }

pub const usual_drawn: List<Text> = [
  "4.8 3.3 8.2 2.5", "10.2 2.4 13.8 2.4", "15.8 2.5 19.2 3.3", "12.4 6.9 15.4 6.2",
  "20.6 3.9 23.4 5.7",
]

pub const two_stalls = Layout {
  perch: :balcony,
  wind: 2,
  spans: [Span(60, 20, 100, 20), Span(180, 30, 220, 50)],
}

pub const two_stalls_throw = Throw {
  aim: Aim { angle: 0, speed: 50 },
  listener: Spot { across: 120, up: 60 },
}

pub const two_stalls_link = "/?dare=balcony_2_60-20-100-20_180-30-220-50.0.50.120.60"

pub const two_stalls_drawn: List<Text> = ["6.0 2.0 10.0 2.0", "18.0 3.0 22.0 5.0"]
pub const on_balcony = "translate(76 216) scale(1 1)"

// A generated Layout would seldom keep to the limits, so tests generate one of these and build it.
pub data Sketch { perch: Perch, wind: Wind, seed: u32, tries: u8 }

// Puts up awnings at random, and keeps those that fit.
pub fn build(sketch: Sketch) -> Layout {
  var rng = random.new(sketch.seed)
  var built = Layout { perch: sketch.perch, wind: sketch.wind, spans: [] }
  for _ in 0..Int(sketch.tries) {
    (across, up, width) = (35 + rng.below(181), 10 + rng.below(71), 20 + rng.below(31))
    another = Span(across, up, across + width, up - width + rng.below(2 * width + 1))
    built = built.with_spans(built.spans + [another]) catch _ { continue }
  }

  built
}
