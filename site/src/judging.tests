import ./helpers/sound { held }

fn phrase() -> List<Note> { held(:chest, 50) + held(:head, 50) }

test "a change that's early or late by 0.16 s costs nothing" {
  expect judge(phrase(), held(:chest, 42) + held(:head, 58)) == :matched(100)
  expect judge(phrase(), held(:chest, 58) + held(:head, 50)) == :matched(100)
}

test "a change that's later than that costs the notes beyond the slack" {
  // Ten of the phrase's notes and ten of the solo's have no partner, out of 200.
  expect judge(phrase(), held(:chest, 68) + held(:head, 32)) == :matched(90)
  expect judge(phrase(), held(:chest, 59) + held(:head, 41)) == :matched(99)
}

test "credit falls as the tuning gets worse, either way" {
  sign = each(-1, 1)
  (bend, percent) = each((20, 100), (21, 99), (70, 50), (120, 0), (400, 0))
  solo = held(:chest, 50, bend: bend * sign) + held(:head, 50, bend: bend * sign)
  expect judge(phrase(), solo) == :matched(percent)
}

test "stopping short and singing on both cost" {
  // 32 of 160 notes have no partner, and then 92 of 300.
  expect judge(phrase(), held(:chest, 50) + held(:head, 10)) == :matched(80)
  expect judge(phrase(), held(:chest, 50) + held(:head, 150)) == :matched(69)
}

test "a missing, extra or swapped change is no match, however brief" {
  solo = each(
    held(:chest, 100),
    held(:head, 50) + held(:chest, 50),
    phrase() + held(:squeak, 1),
    held(:hum, 1) + phrase(),
    List<Note>(),
  )

  expect judge(phrase(), solo) == :out_of_order
}

test "bending to the right pitch doesn't stand in for the right register" {
  expect judge(phrase(), held(:chest, 50) + held(:chest, 50, bend: 500)) == :out_of_order
}

test "stars come at 80, 90 and 97 percent" {
  expect [79, 80, 89, 90, 96, 97].map(n => Verdict.matched(n).stars()) == [0, 1, 1, 2, 2, 3]
  expect Verdict.out_of_order.stars() == 0
}
