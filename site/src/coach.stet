// One sentence about what to change next, from the biggest difference between solo and phrase.
import ./curve { Note, Stretch }
import ./judging
import ./register { Register }

pub fn advice(phrase: [Note], solo: [Note]) -> Text {
  verdict = judging.judge(phrase, solo)
  if verdict == :out_of_order { return on_order(curve.route(phrase), curve.route(solo)) }
  if verdict.stars() == 3 { return "Bravo! That's the phrase." }

  // Moving the listener can't mend the timing, so a large slip there comes first.
  slip = worst_slip(curve.stretches(phrase), curve.stretches(solo))
  if slip.ticks.abs() > 2 * judging.slack { return on_timing(slip) }
  on_tuning(phrase, solo) else on_timing(slip)
}

fn on_order(wanted: [Register], sung: [Register]) -> Text {
  var agreed = 0
  while agreed < min(wanted.size, sung.size) and wanted[agreed] == sung[agreed] { agreed += 1 }
  if agreed == 0 {
    change = if wanted[0].is_above(sung[0]) { "harder" } else { "more gently" }
    return "The phrase starts in {wanted[0].label}, so throw {change}."
  }

  from = wanted[agreed - 1]
  next = wanted.get(agreed)
    else return "The phrase ends in {from.label}, but the dart went on to {sung[agreed].label}."

  if next.is_above(from) {
    "After {from.label} it has to crack up to {next.label}. A fall or a bounce adds speed."
  } else {
    "After {from.label} it has to drop to {next.label}. A climb takes speed away."
  }
}

// How many ticks late a stretch ended. `into` is the next register, or none at the end of the solo.
data Slip { ticks: Int, into: Register? }

fn worst_slip(wanted: [Stretch], sung: [Stretch]) -> Slip {
  var worst = Slip { ticks: 0, into: none }
  for i, stretch in wanted {
    ticks = Int(sung[i].to) - stretch.to
    if ticks.abs() > worst.ticks.abs() { worst = Slip { ticks, into: wanted.get(i + 1)?.register } }
  }

  worst
}

fn on_timing(slip: Slip) -> Text {
  what = if slip.into is some(register) { "The change to {register.label}" } else { "The ending" }
  when = if slip.ticks > 0 { "late" } else { "early" }
  "{what} came {curve.seconds(slip.ticks.abs()).to_fixed(1)} s {when}. Adjust your aim a little."
}

// Tuning is weighed a fifth of a second at a time, so that one stray note isn't what's named.
const passage_ticks = 10

// It's none if every note that's in the right register is near enough.
fn on_tuning(phrase: [Note], solo: [Note]) -> Text? {
  var passages = List.filled(max(phrase.size, solo.size).ceil_div(passage_ticks), 0)
  for tick, note in solo {
    passages[tick / passage_ticks] += sharpness(note, tick, phrase)
  }

  for tick, note in phrase {
    passages[tick / passage_ticks] -= sharpness(note, tick, solo)
  }

  worst = try passages.max_by(cents => cents.abs())
  if worst == 0 { return none }
  moment = curve.seconds((try passages.find(worst)) * passage_ticks + passage_ticks / 2)
  (fault, side) = if worst > 0 { ("sharp", "behind") } else { ("flat", "ahead of") }
  "It's {fault} around {moment.to_fixed(1)} s. Put the listener more {side} the dart at that moment."
}

// How far a note is above the nearest of the `others` that the judge would pair it with. It's 0 if
// that's in tune, or if there's none.
fn sharpness(note: Note, tick: Size, others: [Note]) -> Int {
  var gaps = List<Int>()
  for i in max(tick - judging.slack, 0)..min(tick + judging.slack + 1, others.size) {
    if others[i].register == note.register { gaps.push(Int(note.cents) - others[i].cents) }
  }

  nearest = gaps.min_by(gap => gap.abs()) else return 0
  if nearest.abs() <= judging.in_tune { 0 } else { nearest }
}
