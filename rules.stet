// The rules that a plan keeps, and the last check that it goes through.

part of gimbal

spec fn is_in_order(track: [Sample]) -> Bool {
  every at in 1..track.size { track[at - 1].time_ms < track[at].time_ms }
}

// The flip lasts from one sample to the next, and the camera isn't recording at any time in that.
spec fn is_unseen(flip: Flip, track: [Sample], recording: [Window]) -> Bool {
  0 < flip.sample < track.size
    and flip.start_ms == track[flip.sample - 1].time_ms
    and flip.end_ms == track[flip.sample].time_ms
    and every ms in flip.start_ms..=flip.end_ms { not windows.is_recording(recording, ms) }
}

spec fn is_within_limits(pose: [Degrees; 3], gimbal: Gimbal) -> Bool {
  every axis in 0..3 {
    if gimbal.travel[axis] is :between(low, high) { low <= pose[axis] <= high }
  }
}

spec fn keeps_to_step(made: Plan, gimbal: Gimbal) -> Bool {
  every at in 1..made.angles.size {
    is_step(made.angles[at - 1], made.angles[at], gimbal)
      or any flip in made.flips { flip.sample == at }
  }
}

spec fn is_step(from: [Degrees; 3], to: [Degrees; 3], gimbal: Gimbal) -> Bool {
  every axis in 0..3 { -gimbal.max_step <= to[axis] - from[axis] <= gimbal.max_step }
}

// The search's arithmetic isn't proved, so this keeps a slip in it from ever reaching a motor.
fn is_safe_for_motors(made: Plan, gimbal: Gimbal) -> Bool {
  claim if result {
    every pose in made.angles { is_within_limits(pose, gimbal) }
  }

  claim if result { keeps_to_step(made, gimbal) }

  var next_flip = 0
  for at, pose in made.angles {
    is_flip = made.flips.get(next_flip)?.sample == at
    if is_flip { next_flip += 1 }
    for axis in 0..3 {
      if gimbal.travel[axis] is :between(low, high) and not (low <= pose[axis] <= high) {
        return false
      }

      if at > 0
          and not is_flip
          and (pose[axis] - made.angles[at - 1][axis]).abs() > gimbal.max_step {
        return false
      }
    }
  }

  true
}
