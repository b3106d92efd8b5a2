import ./helpers/sound { held }
import ./flight { Aim, Speed }
import ./solo { Solo, Spot, Throw }
import ./songs { Song }

fn phrase() -> List<Note> { held(:chest, 50) + held(:head, 50) }

test "a wrong first register says which way to change the speed" {
  expect advice(phrase(), held(:hum, 9)) == "The phrase starts in Chest, so throw harder."
  expect advice(phrase(), held(:head, 9)) == "The phrase starts in Chest, so throw more gently."
}

test "a missing or wrong change names the one that's wanted" {
  up = "After Chest it has to crack up to Head. A fall or a bounce adds speed."
  expect advice(phrase(), held(:chest, 9)) == up
  expect advice(phrase(), held(:chest, 9) + held(:hum, 9)) == up
  expect advice(phrase() + held(:hum, 9), phrase())
    == "After Head it has to drop to Hum. A climb takes speed away."
}

test "an extra change is named" {
  expect advice(phrase(), phrase() + held(:squeak, 1))
    == "The phrase ends in Head, but the dart went on to Squeak."
}

test "a large slip in timing comes before the tuning" {
  expect advice(phrase(), held(:chest, 75, bend: 90) + held(:head, 30))
    == "The change to Head came 0.5 s late. Adjust your aim a little."
  expect advice(phrase(), held(:chest, 50) + held(:head, 20))
    == "The ending came 0.6 s early. Adjust your aim a little."
}

test "a small slip is named if the tuning is right" {
  expect advice(phrase(), held(:chest, 35) + held(:head, 65))
    == "The change to Head came 0.3 s early. Adjust your aim a little."
}

test "the worst tuning says where to move the listener" {
  expect advice(phrase(), held(:chest, 50, bend: -40) + held(:head, 50, bend: 90))
    == "It's sharp around 1.1 s. Put the listener more behind the dart at that moment."
  expect advice(phrase(), held(:chest, 50, bend: -90) + held(:head, 50, bend: 40))
    == "It's flat around 0.1 s. Put the listener more ahead of the dart at that moment."
}

test "if no listener can help, a slip is named only if it's one that costs" {
  stuck = Room { in_listener: false }
  expect advice(phrase(), held(:chest, 41, bend: 90) + held(:head, 59), room: stuck)
    == "The change to Head came 0.2 s early. Adjust your aim a little."
  expect advice(phrase(), held(:chest, 42, bend: 90) + held(:head, 58), room: stuck)
    == "The listener is well placed for this path. Adjust your aim a little."
}

test "a bounce that's a little early isn't mistaken for a sharp note" {
  wanted = held(:head, 24, bend: -200) + held(:head, 40, bend: 200)
  sung = held(:head, 20, bend: -200) + held(:head, 44, bend: 130)
  expect advice(wanted, sung).starts_with("It's flat")
}

test "only three stars get a bravo" (song: Song, throw: Throw, keeps_aim: Bool) {
  attempt = if keeps_aim { Throw { ..throw, aim: song.model.aim } } else { throw }
  (wanted, sung) = (song.phrase().notes, Solo(song.layout(), attempt).notes)
  expect advice(wanted, sung).starts_with("Bravo") == (judging.judge(wanted, sung).stars() == 3)
}

// The rest ask whether a player who does as they're told can gain by it.

test "speed is only added or taken away where the dart had too little or too much" {
  (from, next, got) = (each(Register.all), each(Register.all), each(Register.all))
  if next == from or got == next { return }
  words = advice(held(from, 9) + held(next, 9), held(from, 9) + held(got, 9))
  expect words.contains("adds speed") == (next.is_above(from) and next.is_above(got))
  expect words.contains("takes speed away") == (from.is_above(next) and got.is_above(next))
}

test "a harder or gentler throw is asked for only if one would start in the right register" {
  song = each(Song.all)
  dare = Throw { ..song.model, aim: Aim { angle: 85, speed: each(30, 80, 120, 180) } }
  aim = Aim { angle: each(-80, -20, 0, 40), speed: each(30, 35, 80, 120, 175, 180) }
  (wanted, throw) = (Solo(song.layout(), dare), Throw { ..song.model, aim })
  words = advise(wanted, Solo(song.layout(), throw))
  first = wanted.notes[0].register
  if words.ends_with("throw harder.") {
    expect any_speed_starts_in(first, song, throw, throw.aim.speed, 180)
  } else if words.ends_with("throw more gently.") {
    expect any_speed_starts_in(first, song, throw, 30, throw.aim.speed)
  } else if words.ends_with("throw more steeply.") {
    steep = Throw { ..throw, aim: Aim { ..throw.aim, angle: 85 } }
    expect not any_speed_starts_in(first, song, throw, 30, 180)
    expect any_speed_starts_in(first, song, steep, 30, 180)
  }
}

fn any_speed_starts_in(first: Register, song: Song, throw: Throw, low: Speed, high: Speed) -> Bool {
  for speed in low..=high {
    other = Throw { ..throw, aim: Aim { ..throw.aim, speed } }
    if Solo(song.layout(), other).notes[0].register == first { return true }
  }

  false
}

type Nudge = Int where -12 <= it <= 12

test "the listener is moved only if there's a better place for them" (
  song: Song,
  steeper: Nudge,
  harder: Nudge,
) {
  set_time_limit(120s)
  wanted = song.phrase()
  aim = Aim {
    angle: max(song.model.aim.angle + steeper, -80),
    speed: song.model.aim.speed + harder,
  }

  // This player has already looked about for a good place.
  sung = best_heard(wanted, aim, step: 10)
  if advise(wanted, sung).contains("Put the listener") {
    expect percent_of(wanted, best_heard(wanted, aim, step: 1)) > percent_of(wanted, sung)
  }
}

test "a player who has the song's own aim is never sent away from it" (song: Song, listener: Spot) {
  words = advise(song.phrase(), Solo(song.layout(), Throw { ..song.model, listener }))
  expect words.starts_with("Bravo") or words.contains("Put the listener")
}

fn best_heard(wanted: Solo, aim: Aim, step: Int) -> Solo {
  var best = Solo(wanted.layout, Throw { ..wanted.throw, aim })
  if judging.judge(wanted.notes, best.notes) == :out_of_order { return best }
  var most = percent_of(wanted, best)
  for across in 10..=230 by step {
    for up in 8..=100 by step {
      other = Solo(wanted.layout, Throw { aim, listener: Spot { across, up } })
      percent = percent_of(wanted, other)
      if percent > most { (best, most) = (other, percent) }
    }
  }

  best
}

fn percent_of(wanted: Solo, sung: Solo) -> Int {
  if judging.judge(wanted.notes, sung.notes) is :matched(percent) { percent } else { 0 }
}
