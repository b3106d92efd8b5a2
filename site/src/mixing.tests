fn steady(level: F32, delay: F64) -> Track { Track { samples: List.filled(2400, level), delay } }

test "voices are turned down just as far as those that sound at once could pass full scale" {
  expect safe_gain([steady(0.75, 0.0)]) == 1.0
  expect safe_gain(List.filled(16, steady(0.125, 0.0))) == 0.25
  expect safe_gain(List.filled(16, steady(0.5, 0.0))) == 0.125
  expect safe_gain(List.filled_by(16, i => steady(0.5, F64(i)))) == 0.25

  // These cancel only if they're panned alike.
  expect safe_gain(List.filled(8, steady(0.5, 0.0)) + List.filled(8, steady(-0.5, 0.05))) == 0.125
}
