// How well a solo matches a phrase.
import ./curve { Note, route, route_of }

// A note may come this many ticks early or late, which is 0.16 s, at no cost.
pub const slack = 8

// A note this near in cents gets full credit, which falls to none at `out_of_tune`.
pub const in_tune = 20
pub const out_of_tune = 120

pub type Percent = Int where 0 <= it <= 100
pub type Verdict = out_of_order | matched(Percent)

pub table stars_for(percent: Percent) -> Int {
  0..=79  => 0
  80..=89 => 1
  90..=96 => 2
  else    => 3
}

pub fn Verdict.stars(self) -> Int {
  claim result == [80, 90, 97].count(bar => self is :matched(percent) and percent >= bar)

  match self {
    :out_of_order => 0
    :matched(percent) => stars_for(percent)
  }
}

// Each curve is checked against the other, so it costs as much to sing on after the phrase has
// ended as it does to stop short.
pub fn judge(phrase: [Note], solo: [Note]) -> Verdict {
  require not phrase.is_empty()

  // There's no score unless the registers change in the same order.
  claim (result == :out_of_order) == (route_of(phrase) != route_of(solo))

  // If they do, it's a full match just when the curves differ by no more than a little timing and
  // tuning.
  claim (result == :matched(100))
    == (route_of(phrase) == route_of(solo) and follows(phrase, solo) and follows(solo, phrase))

  // In between, the score is at least the share of notes that are matched like that, and at most
  // the share that have anything within 120 cents.
  claim if result is :matched(percent) {
    100 * (echoed(phrase, solo) + echoed(solo, phrase)) / (phrase.size + solo.size)
      <= percent
      <= 100 * (answered(phrase, solo) + answered(solo, phrase)) / (phrase.size + solo.size)
  }

  if route(phrase) != route(solo) { return :out_of_order }
  total = total_credit(phrase, solo) + total_credit(solo, phrase)
  :matched(total / (phrase.size + solo.size))
}

// No phrase is impossible: whoever sings it exactly gets full marks.
pub proof fn an_exact_copy_is_a_full_match(phrase: [Note]) {
  require not phrase.is_empty()
  claim judge(phrase, phrase) == :matched(100)
}

// Each of `notes` has one in `others` that's within 0.16 s and 20 cents, in the same register.
spec fn follows(notes: [Note], others: [Note]) -> Bool {
  every tick in 0..notes.size { is_echoed(notes[tick], tick, others) }
}

spec fn is_echoed(note: Note, tick: Int, others: [Note]) -> Bool {
  any i in 0..others.size {
    (i - tick).abs() <= 8
      and others[i].register == note.register
      and (Int(others[i].cents) - note.cents).abs() <= 20
  }
}

spec fn is_answered(note: Note, tick: Int, others: [Note]) -> Bool {
  any i in 0..others.size {
    (i - tick).abs() <= 8
      and others[i].register == note.register
      and (Int(others[i].cents) - note.cents).abs() < 120
  }
}

spec fn echoed(notes: [Note], others: [Note]) -> Int {
  range_list(0, notes.size).count(tick => is_echoed(notes[tick], tick, others))
}

spec fn answered(notes: [Note], others: [Note]) -> Int {
  range_list(0, notes.size).count(tick => is_answered(notes[tick], tick, others))
}

fn total_credit(notes: [Note], others: [Note]) -> Int {
  claim 0 <= result <= 100 * notes.size
  claim 100 * echoed(notes, others) <= result <= 100 * answered(notes, others)
  claim (result == 100 * notes.size) == follows(notes, others)

  var total = 0
  for tick, note in notes { total += credit(note, tick, others) }
  total
}

// The credit that a note gets from the best of the `others` that sound at about the same time.
pub fn credit(note: Note, tick: Size, others: [Note]) -> Percent {
  claim (result == 100) == is_echoed(note, tick, others)

  // Nothing is earned from another register, another moment or a pitch that's far off.
  claim (result > 0) == is_answered(note, tick, others)

  var best: Percent = 0
  for i in max(tick - slack, 0)..min(tick + slack + 1, others.size) {
    best = max(best, likeness(note, others[i]))
  }

  best
}

fn likeness(note: Note, other: Note) -> Percent {
  if note.register != other.register { return 0 }
  gap = (Int(note.cents) - other.cents).abs()
  ((out_of_tune - gap) * 100 / (out_of_tune - in_tune)).clamp(0, 100)
}
