// The rules that `plan` keeps, in the words that its claims use.

part of gimbal

spec fn is_in_order(track: [Sample]) -> Bool {
  every at in 1..track.size { track[at - 1].time_ms < track[at].time_ms }
}

spec fn is_well_formed(track: [Sample], gimbal: Gimbal, recording: [Window]) -> Bool {
  gimbal.max_step >= 0
    and gimbal.lock_tolerance >= 0
    and (every travel in gimbal.travel { is_usable(travel) })
    and has_usable_timing(gimbal)
    and has_usable_start(gimbal)
    and is_in_order(track)
    and (every sample in track { gimbal.solutions_for(sample) is not none })
    and every window in recording { window.start_ms < window.end_ms }
}

spec fn is_usable(travel: Travel) -> Bool {
  if travel is :between(low, high) { -1_000_000_000_000 <= low <= high <= 1_000_000_000_000 }
}

spec fn has_usable_timing(gimbal: Gimbal) -> Bool {
  if gimbal.timing is some(timing) {
    timing.settling_ms >= 0 and every speed in timing.speeds { speed >= 1 }
  }
}

spec fn has_usable_start(gimbal: Gimbal) -> Bool {
  if gimbal.start is some(start) {
    every angle in start { is_usable_angle(angle) }
  }
}

spec fn is_usable_angle(angle: Degrees) -> Bool { -1_000_000_000_000 <= angle <= 1_000_000_000_000 }

// An error about the input points at something that really is wrong with it.
spec fn is_true_of_input(
  error: PlanError,
  track: [Sample],
  gimbal: Gimbal,
  recording: [Window],
) -> Bool {
  match error {
    :out_of_order(at) => 0 < at < track.size and track[at].time_ms <= track[at - 1].time_ms
    :not_a_rotation(at) => 0 <= at < track.size and gimbal.solutions_for(track[at]) is none
    :empty_window(window) => recording.has(window) and window.end_ms <= window.start_ms
    :bad_travel(axis) => 0 <= axis < 3 and not is_usable(gimbal.travel[axis])
    :negative_step => gimbal.max_step < 0
    :negative_tolerance => gimbal.lock_tolerance < 0
    :bad_speed(axis) => 0 <= axis < 3 and gimbal.timing is some(timing) and timing.speeds[axis] < 1
    :negative_settling => settling(gimbal) < 0
    :bad_start(axis) =>
      0 <= axis < 3 and gimbal.start is some(start) and not is_usable_angle(start[axis])
    :start_past_limit(axis) => 0 <= axis < 3
      and not track.is_empty()
      and gimbal.start is some(start)
      and gimbal.travel[axis] is :between(low, high)
      and not (low <= start[axis] <= high)

    // These are about the shot.
    :blocked(_) | :out_of_reach(_) | :too_fast(_) | :start_off_track(_) => true
  }
}

spec fn settling(gimbal: Gimbal) -> Int {
  if gimbal.timing is some(timing) { timing.settling_ms } else { 0 }
}

// The camera isn't recording at any time in the flip, or in the settling time after it.
spec fn is_unseen(flip: Flip, track: [Sample], gimbal: Gimbal, recording: [Window]) -> Bool {
  spans_moves(flip, track) and every ms in flip.start_ms..=flip.end_ms + settling(gimbal) {
    not windows.is_recording(recording, ms)
  }
}

spec fn start_of(flip: Flip) -> Int { flip.sample - flip.moves }

// The move to this sample is part of a flip.
spec fn is_flipping(flips: [Flip], sample: Int) -> Bool {
  any flip in flips { start_of(flip) < sample <= flip.sample }
}

spec fn is_mid_flip(flips: [Flip], sample: Int) -> Bool {
  any flip in flips { start_of(flip) < sample < flip.sample }
}

// Each flip starts no earlier than the one before it ends.
spec fn are_one_at_a_time(flips: [Flip]) -> Bool {
  every i in 0..flips.size {
    every j in 0..i { flips[j].sample <= start_of(flips[i]) }
  }
}

// The flip lasts from one sample to a later one.
spec fn spans_moves(flip: Flip, track: [Sample]) -> Bool {
  0 <= start_of(flip) < flip.sample < track.size
    and flip.start_ms == track[start_of(flip)].time_ms
    and flip.end_ms == track[flip.sample].time_ms
}

spec fn is_within_limits(pose: [Degrees; 3], gimbal: Gimbal) -> Bool {
  every axis in 0..3 {
    if gimbal.travel[axis] is :between(low, high) { low <= pose[axis] <= high }
  }
}

spec fn is_nearly_within_limits(pose: [Degrees; 3], gimbal: Gimbal) -> Bool {
  every axis in 0..3 {
    if gimbal.travel[axis] is :between(low, high) { low - 0.001 <= pose[axis] <= high + 0.001 }
  }
}

// `made` is the same as `wanted`, but has the limit itself for each angle that's past one. That
// leaves out the samples in the middle of a flip.
spec fn is_stopped_at_limits(made: Plan, wanted: Plan, gimbal: Gimbal) -> Bool {
  made.flips == wanted.flips
    and made.angles.size == wanted.angles.size
    and every at, pose in wanted.angles {
      is_mid_flip(made.flips, at) or is_stopped(made.angles[at], pose, gimbal)
    }
}

spec fn is_stopped(pose: [Degrees; 3], wanted: [Degrees; 3], gimbal: Gimbal) -> Bool {
  every axis in 0..3 { pose[axis] == stopped(wanted[axis], gimbal.travel[axis]) }
}

spec fn stopped(angle: Degrees, travel: Travel) -> Degrees {
  match travel {
    :between(low, _) if angle < low => low
    :between(_, high) if angle > high => high
    else => angle
  }
}

spec fn point_of(pose: [Degrees; 3]) -> Point {
  Point { first: pose[0].units, middle: pose[1].units, third: pose[2].units }
}

// The pose is one of those that were worked out for the sample's orientation.
spec fn gives(pose: [Degrees; 3], sample: Sample, gimbal: Gimbal) -> Bool {
  gimbal.solutions_for(sample) is some(all) and all.has(point_of(pose))
}

// What a move, a flip or a conflict takes this sample's orientation to be. For the first sample,
// that's the start's if there is one.
spec fn solutions_at(sample: Int, track: [Sample], gimbal: Gimbal) -> Solutions? {
  if sample == 0 and gimbal.start is some(start) { return gimbal.solutions_of(start) }
  gimbal.solutions_for(try track.get(sample))
}

// The pose gives the sample within the limits, or nearly so. But with a start, the first pose has
// to be just that, and gets no allowance.
spec fn may_have(pose: [Degrees; 3], sample: Int, track: [Sample], gimbal: Gimbal) -> Bool {
  if sample == 0 and gimbal.start is some(start) {
    return pose == start
      and is_within_limits(pose, gimbal)
      and not is_out_of_reach(0, track, gimbal)
  }

  0 <= sample < track.size
    and gives(pose, track[sample], gimbal)
    and is_nearly_within_limits(pose, gimbal)
}

// Whether the caller could use this plan, once it's stopped at the limits.
spec fn keeps_rules(made: Plan, track: [Sample], gimbal: Gimbal, recording: [Window]) -> Bool {
  follows(made, track, gimbal)
    and (every flip in made.flips { is_unseen(flip, track, gimbal, recording) })
    and not is_start_seen_off_track(track, gimbal, recording)
}

spec fn is_start_seen_off_track(track: [Sample], gimbal: Gimbal, recording: [Window]) -> Bool {
  gimbal.start is some(start)
    and sees_start(track, gimbal, recording)
    and not gimbal.is_on_track(start, track[0])
}

// The first move counts as in a window. If there's only one sample, it goes by that.
spec fn sees_start(track: [Sample], gimbal: Gimbal, recording: [Window]) -> Bool {
  if track.size > 1 {
    is_recorded(1, track, gimbal, recording)
  } else {
    must_be_ready(0, track, gimbal, recording)
  }
}

spec fn is_first_to_see_start(
  window: Window,
  track: [Sample],
  gimbal: Gimbal,
  merged: [Window],
) -> Bool {
  merged.has(window) and sees_start(track, gimbal, [window]) and every other in merged {
    if sees_start(track, gimbal, [other]) { window.start_ms <= other.start_ms }
  }
}

// The plan gives the track from its start, and owns up to every flip, wherever those fall.
spec fn follows(made: Plan, track: [Sample], gimbal: Gimbal) -> Bool {
  made.angles.size == track.size
    and (every at, pose in made.angles {
      is_mid_flip(made.flips, at) or may_have(pose, at, track, gimbal)
    })
    and are_one_at_a_time(made.flips)
    and (every flip in made.flips { has_time(flip, made, track, gimbal) })
    and every at in 1..track.size {
      is_flipping(made.flips, at) or is_smooth(made, at, track, gimbal)
    }
}

// Without timing, a flip takes one move. With it, each motor can get from one end to the other.
spec fn has_time(flip: Flip, made: Plan, track: [Sample], gimbal: Gimbal) -> Bool {
  timing = gimbal.timing else return flip.moves == 1
  flip.moves >= 1 and is_in_time(made, start_of(flip), flip.sample, track, timing)
}

// No motor has further to go between these two samples than its speed allows.
spec fn is_in_time(made: Plan, from: Int, to: Int, track: [Sample], timing: Timing) -> Bool {
  0 <= from <= to < min(track.size, made.angles.size)
    and are_in_time(
      point_of(made.angles[from]),
      point_of(made.angles[to]),
      timing.speeds,
      track[to].time_ms - track[from].time_ms,
    )
}

spec fn keeps_to_speeds(made: Plan, track: [Sample], gimbal: Gimbal) -> Bool {
  if gimbal.timing is some(timing) {
    every at in 1..track.size { is_in_time(made, at - 1, at, track, timing) }
  }
}

// At each sample of the flip, each motor has gone the same part of its way as of the flip's time.
spec fn moves_evenly(flip: Flip, poses: [[Degrees; 3]], track: [Sample]) -> Bool {
  spans_moves(flip, track)
    and poses.size == track.size
    and every at in start_of(flip)..=flip.sample {
      is_pose_part_way(
        poses[at],
        poses[start_of(flip)],
        poses[flip.sample],
        track[at].time_ms - flip.start_ms,
        flip.end_ms - flip.start_ms,
      )
    }
}

spec fn is_pose_part_way(
  pose: [Degrees; 3],
  from: [Degrees; 3],
  to: [Degrees; 3],
  ms: Int,
  whole_ms: Int,
) -> Bool {
  opaque
  every axis in 0..3 {
    is_part_way(
      pose[axis].units - from[axis].units,
      to[axis].units - from[axis].units,
      ms,
      whole_ms,
    )
  }
}

// `gone` is `way * ms / whole_ms`, or less than a millionth of a degree below it.
spec fn is_part_way(gone: Int, way: Int, ms: Int, whole_ms: Int) -> Bool {
  0 <= way * ms - gone * whole_ms < whole_ms
}

// The camera is recording at this sample, or will be within the settling time.
spec fn must_be_ready(sample: Int, track: [Sample], gimbal: Gimbal, recording: [Window]) -> Bool {
  0 <= sample < track.size
    and any ms in track[sample].time_ms..=track[sample].time_ms + settling(gimbal) {
      windows.is_recording(recording, ms)
    }
}

// The gimbal is on the track at this sample, if it has to be.
spec fn is_ready(
  made: Plan,
  sample: Int,
  track: [Sample],
  gimbal: Gimbal,
  recording: [Window],
) -> Bool {
  if must_be_ready(sample, track, gimbal, recording) { points_along(made, sample, track, gimbal) }
}

// If a take or its settling time sees any of the move to this sample, both its ends are on the
// track. So it never sees the gimbal move onto the track, or off it.
spec fn is_recorded_on_track(
  made: Plan,
  sample: Int,
  track: [Sample],
  gimbal: Gimbal,
  recording: [Window],
) -> Bool {
  if is_recorded(sample, track, gimbal, recording) {
    points_along(made, sample - 1, track, gimbal) and points_along(made, sample, track, gimbal)
  }
}

// The plan's pose for this sample is on the track.
spec fn points_along(made: Plan, sample: Int, track: [Sample], gimbal: Gimbal) -> Bool {
  0 <= sample < min(track.size, made.angles.size)
    and if sample == 0 and gimbal.start is not none {
      gimbal.is_on_track(made.angles[0], track[0])
    } else {
      any wanted: [Degrees; 3] {
        gives(wanted, track[sample], gimbal)
          and is_nearly_within_limits(wanted, gimbal)
          and is_stopped(made.angles[sample], wanted, gimbal)
      }
    }
}

spec fn flipped_samples(made: Plan) -> [Int] { made.flips.map(flip => flip.sample) }

// Each motor's step for the move to this sample.
spec fn steps_for(sample: Int, track: [Sample], gimbal: Gimbal) -> Steps {
  ms = if 0 < sample < track.size { track[sample].time_ms - track[sample - 1].time_ms } else { 0 }
  most = gimbal.max_step.units
  timing = gimbal.timing else return [most; 3]
  [
    min(most, max(top_move(timing.speeds[0], ms), 0)),
    min(most, max(top_move(timing.speeds[1], ms), 0)),
    min(most, max(top_move(timing.speeds[2], ms), 0)),
  ]
}

// The move to this sample is within each motor's step and half a turn, and doesn't change solution.
// Into the lock or out of it, one outer axis turns no more than 45 degrees.
spec fn is_smooth(made: Plan, sample: Int, track: [Sample], gimbal: Gimbal) -> Bool {
  0 < sample < min(track.size, made.angles.size)
    and solutions_at(sample - 1, track, gimbal) is some(from)
    and solutions_at(sample, track, gimbal) is some(to)
    and solutions.is_step(
      from,
      point_of(made.angles[sample - 1]),
      to,
      point_of(made.angles[sample]),
      steps_for(sample, track, gimbal),
    )
}

// No other plan has fewer flips, or the same number with any of them later.
spec fn has_fewest_flips(made: Plan, track: [Sample], gimbal: Gimbal, recording: [Window]) -> Bool {
  every other: Plan {
    if keeps_rules(other, track, gimbal, recording) {
      untimed.are_no_worse(flipped_samples(made), flipped_samples(other))
    }
  }
}

// The move has to be a flip, and it's called the right kind. Without timing, a reposition could
// hide a track that's too fast, so it's only one if it passes over a nearer solution.
spec fn is_true_flip(flip: Flip, made: Plan, track: [Sample], gimbal: Gimbal) -> Bool {
  not is_smooth(made, flip.sample, track, gimbal)
    and has_its_kind(flip, made, track, gimbal)
    and if flip.kind is :reposition {
      solutions_at(flip.sample, track, gimbal) is some(to)
        and to.has_nearer(
          point_of(made.angles[flip.sample - 1]),
          point_of(made.angles[flip.sample]),
        )
    }
}

spec fn has_its_kind(flip: Flip, made: Plan, track: [Sample], gimbal: Gimbal) -> Bool {
  (start, end) = (start_of(flip), flip.sample)
  0 <= start < end < min(track.size, made.angles.size)
    and solutions_at(start, track, gimbal) is some(from)
    and solutions_at(end, track, gimbal) is some(to)
    and moves.is_kind(flip.kind, point_of(made.angles[start]), point_of(made.angles[end]), from, to)
}

// No pose that's within the limits, or nearly so, gives this sample.
spec fn is_out_of_reach(sample: Int, track: [Sample], gimbal: Gimbal) -> Bool {
  0 <= sample < track.size and every pose: [Degrees; 3] {
    not (gives(pose, track[sample], gimbal) and is_nearly_within_limits(pose, gimbal))
  }
}

spec fn is_too_fast(sample: Int, track: [Sample], gimbal: Gimbal) -> Bool {
  0 < sample < track.size
    and solutions_at(sample - 1, track, gimbal) is some(from)
    and solutions_at(sample, track, gimbal) is some(to)
    and moves.outruns(from, to, steps_for(sample, track, gimbal))
}

// The camera records some of the move to this sample, or of the settling time after it.
spec fn is_recorded(sample: Int, track: [Sample], gimbal: Gimbal, recording: [Window]) -> Bool {
  0 < sample < track.size
    and any ms in track[sample - 1].time_ms..=track[sample].time_ms + settling(gimbal) {
      windows.is_recording(recording, ms)
    }
}

// With timing, a flip may carry the gimbal over a move that's too fast, if the camera won't see it.
spec fn may_skip(sample: Int, track: [Sample], gimbal: Gimbal, recording: [Window]) -> Bool {
  gimbal.timing is not none and not is_recorded(sample, track, gimbal, recording)
}

// The plan flips in the unbroken series of recorded moves that ends at this sample.
spec fn is_caught(
  made: Plan,
  sample: Int,
  track: [Sample],
  gimbal: Gimbal,
  recording: [Window],
) -> Bool {
  any flip in flipped_samples(made) {
    flip <= sample and every at in flip..=sample { is_recorded(at, track, gimbal, recording) }
  }
}

spec fn keeps_to_step(made: Plan, gimbal: Gimbal) -> Bool {
  every at in 1..made.angles.size {
    is_within_max_step(made.angles[at - 1], made.angles[at], gimbal) or is_flipping(made.flips, at)
  }
}

spec fn is_within_max_step(from: [Degrees; 3], to: [Degrees; 3], gimbal: Gimbal) -> Bool {
  every axis in 0..3 { -gimbal.max_step <= to[axis] - from[axis] <= gimbal.max_step }
}

// Only a listed flip turns both outer axes over 45 degrees on the way into the lock or out of it.
spec fn hides_no_flip_at_lock(made: Plan, track: [Sample], gimbal: Gimbal) -> Bool {
  made.angles.size == track.size and every at in 1..track.size {
    is_at_lock(at - 1, track, gimbal) == is_at_lock(at, track, gimbal)
      or -45 <= made.angles[at][0] - made.angles[at - 1][0] <= 45
      or -45 <= made.angles[at][2] - made.angles[at - 1][2] <= 45
      or is_flipping(made.flips, at)
  }
}

spec fn is_at_lock(sample: Int, track: [Sample], gimbal: Gimbal) -> Bool {
  solutions_at(sample, track, gimbal) is some(all) and all.is_at_lock
}

// Each conflict has a merged window that's blocked at its sample, and no window that would
// see the move to one of those samples is left out. The windows are in order of time, so none is
// there twice.
spec fn names_windows(
  conflicts: [Conflict],
  track: [Sample],
  gimbal: Gimbal,
  merged: [Window],
) -> Bool {
  are_in_order(conflicts) and every conflict in conflicts {
    merged.has(conflict.window)
      and is_blocked_at(conflict.window, conflict.sample, track, gimbal, merged)
      and lists_all_that_see(conflicts, conflict.sample, track, gimbal, merged)
  }
}

// The window sees the move to this sample. Or with timing, that move ends a pause, and the window
// is the first to see the next.
spec fn is_blocked_at(
  window: Window,
  sample: Int,
  track: [Sample],
  gimbal: Gimbal,
  merged: [Window],
) -> Bool {
  sees(window, sample, track, gimbal)
    or (may_skip(sample, track, gimbal, merged)
      and sees(window, sample + 1, track, gimbal)
      and every other in merged {
        if sees(other, sample + 1, track, gimbal) { window.start_ms <= other.start_ms }
      })
}

spec fn are_in_order(conflicts: [Conflict]) -> Bool {
  every i in 1..conflicts.size {
    conflicts[i - 1].window.end_ms < conflicts[i].window.start_ms
  }
}

spec fn sees(window: Window, sample: Int, track: [Sample], gimbal: Gimbal) -> Bool {
  0 < sample < track.size
    and window.overlaps(track[sample - 1].time_ms, track[sample].time_ms + settling(gimbal))
}

spec fn lists_all_that_see(
  conflicts: [Conflict],
  sample: Int,
  track: [Sample],
  gimbal: Gimbal,
  merged: [Window],
) -> Bool {
  every window in merged {
    if sees(window, sample, track, gimbal) { is_listed(window, conflicts, sample) }
  }
}

// A window that sees several moves is listed for the first.
spec fn is_listed(window: Window, conflicts: [Conflict], sample: Int) -> Bool {
  any conflict in conflicts { conflict.window == window and conflict.sample <= sample }
}

spec fn names_lock(conflict: Conflict, track: [Sample], gimbal: Gimbal) -> Bool {
  0 < conflict.sample < track.size
    and solutions_at(conflict.sample - 1, track, gimbal) is some(before)
    and solutions_at(conflict.sample, track, gimbal) is some(after)
    and is_nearer_lock(conflict, before, after)
}

// The conflict has the lock that one end of the move is nearest to, and how near that is.
spec fn is_nearer_lock(conflict: Conflict, before: Solutions, after: Solutions) -> Bool {
  (any end in [before, after] {
    conflict.lock_angle.units == end.lock_angle
      and conflict.clearance.units == (end.principal[1] - end.lock_angle).abs()
  })
    and every end in [before, after] {
      conflict.clearance.units <= (end.principal[1] - end.lock_angle).abs()
    }
}
