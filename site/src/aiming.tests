test "pointing at the tip of the arrow gives the same aim" (perch: Perch, aim: Aim) {
  expect aim_at(perch, point_for(perch, aim)) == aim
}

test "pointing too near, too far or behind gives the nearest aim that's allowed" {
  hand = Perch.tower.hand()
  expect aim_at(:tower, hand - Vector { x: 0.1 }) == Aim { angle: 0, speed: 30 }
  expect aim_at(:tower, hand - Vector { x: 20.0 }) == Aim { angle: 0, speed: 180 }
  expect aim_at(:tower, hand + Vector { x: 3.0, y: -4.0 }) == Aim { angle: -80, speed: 100 }
}
