test "the last check refuses an angle past a limit, and a long step that isn't a flip" {
  gimbal = Gimbal { order: :zyx, travel: [:endless, :between(-90, 30), :endless], max_step: 5 }
  flip = Flip { sample: 1, start_ms: 0, end_ms: 10, kind: :swing }
  expect is_safe_for_motors(Plan { angles: [[0, 30, 0], [5, 25, -5]], flips: [] }, gimbal)
  expect is_safe_for_motors(Plan { angles: [[0, 30, 0], [90, 30, 0]], flips: [flip] }, gimbal)
  expect not is_safe_for_motors(Plan { angles: [[0, 30.000001, 0]], flips: [] }, gimbal)
  expect not is_safe_for_motors(Plan { angles: [[0, 0, 0], [0, 0, -5.000001]], flips: [] }, gimbal)
}
