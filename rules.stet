// The rules that `plan` keeps, in the words that its claims use.

part of gimbal

spec fn is_in_order(track: [Sample]) -> Bool {
  every at in 1..track.size { track[at - 1].time_ms < track[at].time_ms }
}

spec fn is_well_formed(track: [Sample], gimbal: Gimbal, recording: [Window]) -> Bool {
  gimbal.max_step >= 0
    and gimbal.lock_tolerance >= 0
    and (every travel in gimbal.travel { is_usable(travel) })
    and (if gimbal.timing is some(timing) {
      every speed in timing.speeds { speed >= 1 }
    })
    and settling(gimbal) >= 0
    and is_in_order(track)
    and (every sample in track { gimbal.solutions_for(sample) is not none })
    and every window in recording { window.start_ms < window.end_ms }
}

spec fn is_usable(travel: Travel) -> Bool {
  if travel is :between(low, high) { -1_000_000_000_000 <= low <= high <= 1_000_000_000_000 }
}

// An error about the input points at something that really is wrong with it.
spec fn is_true_of_input(
  error: PlanError,
  track: [Sample],
  gimbal: Gimbal,
  recording: [Window],
) -> Bool {
  match error {
    :out_of_order(at) => 0 < at < track.size and track[at].time_ms <= track[at - 1].time_ms
    :not_a_rotation(at) => 0 <= at < track.size and gimbal.solutions_for(track[at]) is none
    :empty_window(window) => recording.has(window) and window.end_ms <= window.start_ms
    :bad_travel(axis) => 0 <= axis < 3 and not is_usable(gimbal.travel[axis])
    :negative_step => gimbal.max_step < 0
    :negative_tolerance => gimbal.lock_tolerance < 0
    :bad_speed(axis) => 0 <= axis < 3 and gimbal.timing is some(timing) and timing.speeds[axis] < 1
    :negative_settling => settling(gimbal) < 0
    :blocked(_) | :out_of_reach(_) | :too_fast(_) => true  // These are about the shot.
  }
}

spec fn settling(gimbal: Gimbal) -> Int {
  if gimbal.timing is some(timing) { timing.settling_ms } else { 0 }
}

// The camera isn't recording at any time in the flip, or in the settling time after it.
spec fn is_unseen(flip: Flip, track: [Sample], gimbal: Gimbal, recording: [Window]) -> Bool {
  spans_move(flip, track) and every ms in flip.start_ms..=flip.end_ms + settling(gimbal) {
    not windows.is_recording(recording, ms)
  }
}

// The flip lasts from one sample to the next.
spec fn spans_move(flip: Flip, track: [Sample]) -> Bool {
  0 < flip.sample < track.size
    and flip.start_ms == track[flip.sample - 1].time_ms
    and flip.end_ms == track[flip.sample].time_ms
}

spec fn is_within_limits(pose: [Degrees; 3], gimbal: Gimbal) -> Bool {
  every axis in 0..3 {
    if gimbal.travel[axis] is :between(low, high) { low <= pose[axis] <= high }
  }
}

spec fn is_nearly_within_limits(pose: [Degrees; 3], gimbal: Gimbal) -> Bool {
  every axis in 0..3 {
    if gimbal.travel[axis] is :between(low, high) { low - 0.001 <= pose[axis] <= high + 0.001 }
  }
}

// `made` is the same as `wanted`, but has the limit itself for each angle that's past one.
spec fn is_stopped_at_limits(made: Plan, wanted: Plan, gimbal: Gimbal) -> Bool {
  made.flips == wanted.flips
    and made.angles.size == wanted.angles.size
    and every at, pose in wanted.angles {
      every axis in 0..3 {
        made.angles[at][axis] == stopped(pose[axis], gimbal.travel[axis])
      }
    }
}

spec fn stopped(angle: Degrees, travel: Travel) -> Degrees {
  match travel {
    :between(low, _) if angle < low => low
    :between(_, high) if angle > high => high
    else => angle
  }
}

spec fn exact(pose: [Degrees; 3]) -> Point {
  Point { first: pose[0].units, middle: pose[1].units, third: pose[2].units }
}

// The pose is one of those that were worked out for the sample's orientation.
spec fn gives(pose: [Degrees; 3], sample: Sample, gimbal: Gimbal) -> Bool {
  gimbal.solutions_for(sample) is some(all) and all.has(exact(pose))
}

// Whether the caller could use this plan, once it's stopped at the limits.
spec fn keeps_rules(made: Plan, track: [Sample], gimbal: Gimbal, recording: [Window]) -> Bool {
  follows(made, track, gimbal)
    and every flip in made.flips { is_unseen(flip, track, gimbal, recording) }
}

// The plan gives the track within the limits, or nearly so, and owns up to every flip, wherever
// those fall.
spec fn follows(made: Plan, track: [Sample], gimbal: Gimbal) -> Bool {
  made.angles.size == track.size
    and (every at, pose in made.angles {
      gives(pose, track[at], gimbal) and is_nearly_within_limits(pose, gimbal)
    })
    and route.are_ascending(flipped_samples(made))
    and every at in 1..track.size {
      flipped_samples(made).has(at) or is_smooth(made, at, track, gimbal)
    }
}

spec fn flipped_samples(made: Plan) -> [Int] { made.flips.map(flip => flip.sample) }

// Each motor's step for the move to this sample.
spec fn steps_for(sample: Int, track: [Sample], gimbal: Gimbal) -> Steps {
  ms = if 0 < sample < track.size { track[sample].time_ms - track[sample - 1].time_ms } else { 0 }
  most = gimbal.max_step.units
  timing = gimbal.timing else return [most; 3]
  [
    min(most, max(top_move(timing.speeds[0], ms), 0)),
    min(most, max(top_move(timing.speeds[1], ms), 0)),
    min(most, max(top_move(timing.speeds[2], ms), 0)),
  ]
}

// The move to this sample is within each motor's step and half a turn, and doesn't change solution.
// Into the lock or out of it, one outer axis turns no more than 45 degrees.
spec fn is_smooth(made: Plan, sample: Int, track: [Sample], gimbal: Gimbal) -> Bool {
  0 < sample < min(track.size, made.angles.size)
    and gimbal.solutions_for(track[sample - 1]) is some(from)
    and gimbal.solutions_for(track[sample]) is some(to)
    and solutions.is_step(
      from,
      exact(made.angles[sample - 1]),
      to,
      exact(made.angles[sample]),
      steps_for(sample, track, gimbal),
    )
}

// No other plan has fewer flips, or the same number with any of them later.
spec fn has_fewest_flips(made: Plan, track: [Sample], gimbal: Gimbal, recording: [Window]) -> Bool {
  every other: Plan {
    if keeps_rules(other, track, gimbal, recording) {
      route.are_no_worse(flipped_samples(made), flipped_samples(other))
    }
  }
}

// The move has to be a flip, and it's called the right kind. A swing also has to be the lock's
// fault, or it would only hide a track that's too fast.
spec fn is_true_flip(flip: Flip, made: Plan, track: [Sample], gimbal: Gimbal) -> Bool {
  not is_smooth(made, flip.sample, track, gimbal)
    and has_its_kind(flip, made, track, gimbal)
    and if flip.kind is :swing {
      is_by_lock(track[flip.sample - 1], gimbal) or is_by_lock(track[flip.sample], gimbal)
    }
}

spec fn has_its_kind(flip: Flip, made: Plan, track: [Sample], gimbal: Gimbal) -> Bool {
  (start, end) = (flip.sample - flip.moves, flip.sample)
  0 <= start < end < min(track.size, made.angles.size)
    and gimbal.solutions_for(track[start]) is some(from)
    and gimbal.solutions_for(track[end]) is some(to)
    and moves.is_kind(flip.kind, exact(made.angles[start]), exact(made.angles[end]), from, to)
}

spec fn is_by_lock(sample: Sample, gimbal: Gimbal) -> Bool {
  gimbal.solutions_for(sample) is some(all) and (all.is_locked or moves.is_beside_lock(all))
}

// No pose that's within the limits, or nearly so, gives this sample.
spec fn is_out_of_reach(sample: Int, track: [Sample], gimbal: Gimbal) -> Bool {
  0 <= sample < track.size and every pose: [Degrees; 3] {
    not (gives(pose, track[sample], gimbal) and is_nearly_within_limits(pose, gimbal))
  }
}

spec fn is_too_fast(sample: Int, track: [Sample], gimbal: Gimbal) -> Bool {
  0 < sample < track.size
    and gimbal.solutions_for(track[sample - 1]) is some(from)
    and gimbal.solutions_for(track[sample]) is some(to)
    and moves.outruns(from, to, steps_for(sample, track, gimbal))
}

// The camera records some of the move to this sample, or of the settling time after it.
spec fn is_recorded(sample: Int, track: [Sample], gimbal: Gimbal, recording: [Window]) -> Bool {
  0 < sample < track.size
    and any ms in track[sample - 1].time_ms..=track[sample].time_ms + settling(gimbal) {
      windows.is_recording(recording, ms)
    }
}

// The plan flips in the unbroken series of recorded moves that ends at this sample.
spec fn is_caught(
  made: Plan,
  sample: Int,
  track: [Sample],
  gimbal: Gimbal,
  recording: [Window],
) -> Bool {
  any flip in flipped_samples(made) {
    flip <= sample and every at in flip..=sample { is_recorded(at, track, gimbal, recording) }
  }
}

spec fn keeps_to_step(made: Plan, gimbal: Gimbal) -> Bool {
  every at in 1..made.angles.size {
    is_step(made.angles[at - 1], made.angles[at], gimbal)
      or any flip in made.flips { flip.sample == at }
  }
}

spec fn is_step(from: [Degrees; 3], to: [Degrees; 3], gimbal: Gimbal) -> Bool {
  every axis in 0..3 { -gimbal.max_step <= to[axis] - from[axis] <= gimbal.max_step }
}

// Only a listed flip turns both outer axes over 45 degrees on the way into the lock or out of it.
spec fn hides_no_flip_at_lock(made: Plan, track: [Sample], gimbal: Gimbal) -> Bool {
  made.angles.size == track.size and every at in 1..track.size {
    is_at_lock(track[at - 1], gimbal) == is_at_lock(track[at], gimbal)
      or -45 <= made.angles[at][0] - made.angles[at - 1][0] <= 45
      or -45 <= made.angles[at][2] - made.angles[at - 1][2] <= 45
      or any flip in made.flips { flip.sample == at }
  }
}

spec fn is_at_lock(sample: Sample, gimbal: Gimbal) -> Bool {
  gimbal.solutions_for(sample) is some(all) and all.is_locked
}

// Each conflict has a merged window that would see the move to its sample, and no window that would
// see one of those moves is left out. The windows are in order of time, so none is there twice.
spec fn names_windows(
  conflicts: [Conflict],
  track: [Sample],
  gimbal: Gimbal,
  merged: [Window],
) -> Bool {
  are_in_order(conflicts) and every conflict in conflicts {
    merged.has(conflict.window)
      and sees(conflict.window, conflict.sample, track, gimbal)
      and lists_all_that_see(conflicts, conflict.sample, track, gimbal, merged)
  }
}

spec fn are_in_order(conflicts: [Conflict]) -> Bool {
  every i in 1..conflicts.size {
    conflicts[i - 1].window.end_ms < conflicts[i].window.start_ms
  }
}

spec fn sees(window: Window, sample: Int, track: [Sample], gimbal: Gimbal) -> Bool {
  0 < sample < track.size
    and window.overlaps(track[sample - 1].time_ms, track[sample].time_ms + settling(gimbal))
}

spec fn lists_all_that_see(
  conflicts: [Conflict],
  sample: Int,
  track: [Sample],
  gimbal: Gimbal,
  merged: [Window],
) -> Bool {
  every window in merged {
    if sees(window, sample, track, gimbal) { is_listed(window, conflicts, sample) }
  }
}

// A window that sees several moves is listed for the first.
spec fn is_listed(window: Window, conflicts: [Conflict], sample: Int) -> Bool {
  any conflict in conflicts { conflict.window == window and conflict.sample <= sample }
}

spec fn names_lock(conflict: Conflict, track: [Sample], gimbal: Gimbal) -> Bool {
  0 < conflict.sample < track.size
    and gimbal.solutions_for(track[conflict.sample - 1]) is some(before)
    and gimbal.solutions_for(track[conflict.sample]) is some(after)
    and is_nearer_lock(conflict, before, after)
}

// The conflict has the lock that one end of the move is nearest to, and how near that is.
spec fn is_nearer_lock(conflict: Conflict, before: Solutions, after: Solutions) -> Bool {
  (any end in [before, after] {
    conflict.lock_angle.units == end.lock_angle
      and conflict.clearance.units == (end.principal[1] - end.lock_angle).abs()
  })
    and every end in [before, after] {
      conflict.clearance.units <= (end.principal[1] - end.lock_angle).abs()
    }
}
