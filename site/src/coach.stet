// One sentence about what to change next, from the biggest difference between solo and phrase.
import ./curve { Note, Stretch }
import ./flight { Aim, Speed, speeds }
import ./judging
import ./register { Register }
import ./solo { Solo, Spot, Throw }
import ./vector { Vector }

// Which controls could do any good, since the curves alone don't show that.
data Room { in_speed: Bool = true, in_listener: Bool = true }

pub fn advise(phrase: Solo, solo: Solo) -> Text {
  room = Room {
    in_speed: can_start_in(phrase.notes[0].register, solo),
    in_listener: has_better_spot(phrase, solo),
  }

  advice(phrase.notes, solo.notes, room: room)
}

// Whether any speed would, at the solo's angle. A wind can rule out the lowest or the highest.
fn can_start_in(register: Register, solo: Solo) -> Bool {
  not first_register(solo, speeds.low).is_above(register)
    and not register.is_above(first_register(solo, speeds.high))
}

fn first_register(solo: Solo, speed: Speed) -> Register {
  Solo(solo.layout, Throw { ..solo.throw, aim: Aim { ..solo.throw.aim, speed } }).notes[0].register
}

// Tries the same flight from the phrase's own spot, and from eight directions at these distances.
const meters_tried = [0.3, 1.0, 3.0]

fn has_better_spot(phrase: Solo, solo: Solo) -> Bool {
  :matched(percent) = judging.judge(phrase.notes, solo.notes) else return false
  var spots: List<Spot> = [phrase.throw.listener]
  for meters in meters_tried {
    for degrees in 0..360 by 45 {
      step = Vector.toward(F64(degrees)) * meters
      spots.push(Spot.nearest(solo.throw.listener.position() + step))
    }
  }

  spots.any(listener => {
    moved = Solo(solo.layout, Throw { ..solo.throw, listener })
    judging.judge(phrase.notes, moved.notes) is :matched(other) and other > percent
  })
}

fn advice(phrase: [Note], solo: [Note], room: Room = Room {}) -> Text {
  verdict = judging.judge(phrase, solo)
  if verdict == :out_of_order {
    return on_order(curve.route(phrase), curve.route(solo), room)
  }

  if verdict.stars() == 3 { return "Bravo! That's the phrase." }

  // Moving the listener can't mend the timing, so a large slip there comes first.
  slip = worst_slip(curve.stretches(phrase), curve.stretches(solo))
  if slip.ticks.abs() > 2 * judging.slack { return on_timing(slip) }
  if room.in_listener and on_tuning(phrase, solo) is some(words) { return words }
  if slip.ticks.abs() > judging.slack { return on_timing(slip) }
  "The listener is well placed for this path. Adjust your aim a little."
}

fn on_order(wanted: [Register], sung: [Register], room: Room) -> Text {
  var agreed = 0
  while agreed < min(wanted.size, sung.size) and wanted[agreed] == sung[agreed] { agreed += 1 }
  if agreed == 0 {
    start = "The phrase starts in {wanted[0].label}"
    if not room.in_speed { return "{start}, so in this wind throw more steeply." }
    return "{start}, so throw {if wanted[0].is_above(sung[0]) { "harder" } else { "more gently" }}."
  }

  from = wanted[agreed - 1]
  next = wanted.get(agreed)
    else return "The phrase ends in {from.label}, but the dart went on to {sung[agreed].label}."

  if sung.get(agreed) is some(got) and next.is_above(from) == got.is_above(next) {
    "After {from.label} it has to go to {next.label}, but a bounce skipped to {got.label}. Try a softer one."
  } else if next.is_above(from) {
    "After {from.label} it has to crack up to {next.label}. A fall or a bounce adds speed."
  } else {
    "After {from.label} it has to drop to {next.label}. A climb takes speed away."
  }
}

// How many ticks late a stretch ended. `into` is the next register, or none at the end of the solo.
data Slip { ticks: Int, into: Register? }

fn worst_slip(wanted: [Stretch], sung: [Stretch]) -> Slip {
  var worst = Slip { ticks: 0, into: none }
  for i, stretch in wanted {
    ticks = Int(sung[i].to) - stretch.to
    if ticks.abs() > worst.ticks.abs() { worst = Slip { ticks, into: wanted.get(i + 1)?.register } }
  }

  worst
}

fn on_timing(slip: Slip) -> Text {
  what = if slip.into is some(register) { "The change to {register.label}" } else { "The ending" }
  when = if slip.ticks > 0 { "late" } else { "early" }
  "{what} came {curve.seconds(slip.ticks.abs()).to_fixed(1)} s {when}. Adjust your aim a little."
}

// Tuning is weighed a fifth of a second at a time, so that one stray note isn't what's named.
const passage_ticks = 10

// It's none if every note that's in the right register is near enough.
fn on_tuning(phrase: [Note], solo: [Note]) -> Text? {
  var passages = List.filled(max(phrase.size, solo.size).ceil_div(passage_ticks), 0)
  for tick, note in solo {
    passages[tick / passage_ticks] += sharpness(note, tick, phrase)
  }

  for tick, note in phrase {
    passages[tick / passage_ticks] -= sharpness(note, tick, solo)
  }

  worst = try passages.max_by(cents => cents.abs())
  if worst == 0 { return none }
  moment = curve.seconds((try passages.find(worst)) * passage_ticks + passage_ticks / 2)
  (fault, side) = if worst > 0 { ("sharp", "behind") } else { ("flat", "ahead of") }
  "It's {fault} around {moment.to_fixed(1)} s. Put the listener more {side} the dart at that moment."
}

// How far a note is above the nearest of the `others` that the judge would pair it with. It's 0 if
// that's in tune, or if there's none.
fn sharpness(note: Note, tick: Size, others: [Note]) -> Int {
  var gaps = List<Int>()
  for i in max(tick - judging.slack, 0)..min(tick + judging.slack + 1, others.size) {
    if others[i].register == note.register { gaps.push(Int(note.cents) - others[i].cents) }
  }

  nearest = gaps.min_by(gap => gap.abs()) else return 0
  if nearest.abs() <= judging.in_tune { 0 } else { nearest }
}
