// A performance is a list of parts. A throw or a phrase has one, and the choir has many.
import ./layout { Span }
import ./solo { Solo }

// `entrance` is the tick at which its dart is thrown.
pub data Part { solo: Solo, entrance: Size = 0 }

// The ticks between one singer's entrance and the next.
pub table Arrangement | label: Str   | gap: Size {
  together            | "Together"   | 0
  round               | "In a round" | 30
}

pub fn arrange(solos: [Solo], arrangement: Arrangement) -> List<Part> {
  // Everyone sings their own solo, and in a round each comes in 30 ticks after the one before.
  claim result.size == solos.size
  claim every i, part in result {
    identical(part.solo, solos[i])
      and part.entrance == (if arrangement == :round { 30 * i } else { 0 })
  }

  var parts = List<Part>()
  for i, solo in solos { parts.push(Part { solo, entrance: i * arrangement.gap }) }
  parts
}

// The tick at which the last part to finish has done so.
pub fn ending(parts: [Part]) -> Size {
  claim every part in parts { part.entrance + part.solo.notes.size <= result }
  claim result == 0 or any part in parts { part.entrance + part.solo.notes.size == result }

  parts.map(part => part.entrance + part.solo.notes.size).max() else 0
}

// How far the part has got, when the whole performance is at `playhead`.
pub fn Part.progress(self, playhead: F64) -> F64 { playhead - F64(@entrance) }

// The awnings of the parts whose darts are in the air at `playhead`, with those that they share
// listed once. The last to land leaves its own there, to settle.
pub fn spans_at(parts: [Part], playhead: F64) -> List<Span> {
  tick = min(playhead.floor().to_int_clamped(0), ending(parts) - 1)
  var spans = List<Span>()
  for part in parts {
    if not (part.entrance <= tick < part.entrance + part.solo.notes.size) { continue }
    for span in part.solo.layout.spans {
      if not spans.has(span) { spans.push(span) }
    }
  }

  spans
}
