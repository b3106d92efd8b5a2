import ./helpers { held }
import ./solo { Solo, Throw }
import ./songs { Song }

fn phrase() -> List<Note> { held(:chest, 50) + held(:head, 50) }

test "a wrong first register says which way to change the speed" {
  expect advice(phrase(), held(:hum, 9)) == "The phrase starts in Chest, so throw harder."
  expect advice(phrase(), held(:head, 9)) == "The phrase starts in Chest, so throw more gently."
}

test "a missing or wrong change names the one that's wanted" {
  up = "After Chest it has to crack up to Head. A fall or a bounce adds speed."
  expect advice(phrase(), held(:chest, 9)) == up
  expect advice(phrase(), held(:chest, 9) + held(:hum, 9)) == up
  expect advice(phrase() + held(:hum, 9), phrase())
    == "After Head it has to drop to Hum. A climb takes speed away."
}

test "an extra change is named" {
  expect advice(phrase(), phrase() + held(:squeak, 1))
    == "The phrase ends in Head, but the dart went on to Squeak."
}

test "a large slip in timing comes before the tuning" {
  expect advice(phrase(), held(:chest, 75, bend: 90) + held(:head, 30))
    == "The change to Head came 0.5 s late. Adjust your aim a little."
  expect advice(phrase(), held(:chest, 50) + held(:head, 20))
    == "The ending came 0.6 s early. Adjust your aim a little."
}

test "a small slip is named if the tuning is right" {
  expect advice(phrase(), held(:chest, 35) + held(:head, 65))
    == "The change to Head came 0.3 s early. Adjust your aim a little."
}

test "the worst tuning says where to move the listener" {
  expect advice(phrase(), held(:chest, 50, bend: -40) + held(:head, 50, bend: 90))
    == "It's sharp around 1.1 s. Put the listener more behind the dart at that moment."
  expect advice(phrase(), held(:chest, 50, bend: -90) + held(:head, 50, bend: 40))
    == "It's flat around 0.1 s. Put the listener more ahead of the dart at that moment."
}

test "a bounce that's a little early isn't mistaken for a sharp note" {
  wanted = held(:head, 24, bend: -200) + held(:head, 40, bend: 200)
  sung = held(:head, 20, bend: -200) + held(:head, 44, bend: 130)
  expect advice(wanted, sung).starts_with("It's flat")
}

test "only three stars get a bravo" (song: Song, throw: Throw, keeps_aim: Bool) {
  attempt = if keeps_aim { Throw { ..throw, aim: song.model.aim } } else { throw }
  (wanted, sung) = (song.phrase().notes, Solo(song.setting(), attempt).notes)
  expect advice(wanted, sung).starts_with("Bravo") == (judging.judge(wanted, sung).stars() == 3)
}
