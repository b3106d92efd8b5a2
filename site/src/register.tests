test "the whistle cracks up at each jumping speed, and not just under it" {
  expect Register.hum.at(649) == :hum and Register.hum.at(650) == :chest
  expect Register.chest.at(1049) == :chest and Register.chest.at(1050) == :head
  expect Register.head.at(1449) == :head and Register.head.at(1450) == :squeak
}

test "the whistle holds a register below the speed that it jumped at" {
  expect Register.squeak.at(1300) == :squeak and Register.squeak.at(1299) == :head
  expect Register.head.at(900) == :head and Register.head.at(899) == :chest
  expect Register.chest.at(500) == :chest and Register.chest.at(499) == :hum
}

test "a sudden change of speed skips registers" {
  expect Register.hum.at(2000) == :squeak
  expect Register.squeak.at(0) == :hum
  expect Register.squeak.at(550) == :chest
}
