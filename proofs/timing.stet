// Lemmas about flips that take several moves, and the motors' speeds.

part of gimbal

proof fn times_rise(track: [Sample], from: Int, to: Int) {
  require is_in_order(track), 0 <= from <= to < track.size
  claim track[from].time_ms + (to - from) <= track[to].time_ms
}

// Each millisecond of a flip or its settling time belongs to one of its moves.
proof fn free_flips_are_unseen(
  flips: [Flip],
  spans: [Span],
  may_flip: [Bool],
  track: [Sample],
  gimbal: Gimbal,
  recording: [Window],
) {
  require are_over(flips, spans), every span in spans { is_free(span, may_flip) }
  require may_flip.size == track.size, settling(gimbal) >= 0
  require every at in 1..track.size {
    may_flip[at] == not is_recorded(at, track, gimbal, recording)
  }

  require every flip in flips { spans_moves(flip, track) }
  claim every flip in flips { is_unseen(flip, track, gimbal, recording) }

  prove every i in 0..flips.size { is_unseen(flips[i], track, gimbal, recording) } by {
    moves_are_unseen(spans[i].low, spans[i].high, track, gimbal, recording)
  }
}

proof fn moves_are_unseen(
  start: Int,
  end: Int,
  track: [Sample],
  gimbal: Gimbal,
  recording: [Window],
) {
  require 0 <= start < end < track.size, settling(gimbal) >= 0
  require every at in start + 1..=end { not is_recorded(at, track, gimbal, recording) }
  claim every ms in track[start].time_ms..=track[end].time_ms + settling(gimbal) {
    not windows.is_recording(recording, ms)
  }

  if start + 1 < end { moves_are_unseen(start, end - 1, track, gimbal, recording) }
}

proof fn flips_are_unrecorded(
  made: Plan,
  sample: Int,
  track: [Sample],
  gimbal: Gimbal,
  recording: [Window],
) {
  require is_in_order(track), every flip in made.flips { is_unseen(flip, track, gimbal, recording) }
  claim if is_flipping(made.flips, sample) { not is_recorded(sample, track, gimbal, recording) }
}

// A recorded move is part of no flip, so a plan that keeps the rules makes it by a step.
proof fn recorded_move_keeps_up(
  made: Plan,
  sample: Int,
  track: [Sample],
  gimbal: Gimbal,
  recording: [Window],
) {
  require is_in_order(track)
  claim if keeps_rules(made, track, gimbal, recording)
      and is_recorded(sample, track, gimbal, recording) {
    not is_too_fast(sample, track, gimbal)
  }

  if keeps_rules(made, track, gimbal, recording) and is_recorded(sample, track, gimbal, recording) {
    flips_are_unrecorded(made, sample, track, gimbal, recording)
    prove is_smooth(made, sample, track, gimbal)
  }
}

proof fn ends_are_on_track(flips: [Flip], flip: Flip) {
  require are_one_at_a_time(flips), flips.has(flip), every other in flips { other.moves >= 1 }
  claim not is_mid_flip(flips, start_of(flip)) and not is_mid_flip(flips, flip.sample)
}

proof fn smooth_is_in_time(
  made: Plan,
  sample: Int,
  track: [Sample],
  gimbal: Gimbal,
  timing: Timing,
) {
  require gimbal.timing == timing, has_usable_timing(gimbal), is_in_order(track)
  require is_smooth(made, sample, track, gimbal)
  claim is_in_time(made, sample - 1, sample, track, timing)
}

proof fn times_add_up(made: Plan, from: Int, via: Int, to: Int, track: [Sample], timing: Timing) {
  require is_in_time(made, from, via, track, timing), is_in_time(made, via, to, track, timing)
  claim is_in_time(made, from, to, track, timing)
}

// Steps and flips both keep to the speeds, so any series of them does.
proof fn plan_is_in_time(
  made: Plan,
  from: Int,
  to: Int,
  track: [Sample],
  gimbal: Gimbal,
  timing: Timing,
) {
  require gimbal.timing == timing, has_usable_timing(gimbal), is_in_order(track)
  require follows(made, track, gimbal), 0 <= from <= to < track.size
  require not is_mid_flip(made.flips, from), not is_mid_flip(made.flips, to)
  claim is_in_time(made, from, to, track, timing)
  decreases to

  if from < to {
    if made.flips.first_where(flip => start_of(flip) < to <= flip.sample) is some(flip) {
      plan_is_in_time(made, from, start_of(flip), track, gimbal, timing)
      times_add_up(made, from, start_of(flip), to, track, timing)
    } else {
      smooth_is_in_time(made, to, track, gimbal, timing)
      plan_is_in_time(made, from, to - 1, track, gimbal, timing)
    }
  }
}

spec fn path_of(made: Plan) -> pauses.Path {
  pauses.Path { poses: made.angles.map(pose => point_of(pose)) }
}

proof fn plan_gets_through(
  made: Plan,
  shot: Shot,
  may_flip: [Bool],
  track: [Sample],
  gimbal: Gimbal,
  recording: [Window],
) {
  require is_shot_for(shot, track, gimbal), may_flip.size == track.size
  require is_in_order(track), has_usable_timing(gimbal)
  require every at in 1..track.size {
    may_flip[at] == not is_recorded(at, track, gimbal, recording)
  }

  require keeps_rules(made, track, gimbal, recording)
  claim path_of(made).gets_through(shot.choices, may_flip, shot.pace)

  prove every at in 1..track.size {
    if is_flipping(made.flips, at) { may_flip[at] }
  } by {
    flips_are_unrecorded(made, at, track, gimbal, recording)
  }

  prove every at in 0..track.size {
    if not is_mid_pause(at, may_flip) { not is_mid_flip(made.flips, at) }
  }

  if gimbal.timing is some(timing) {
    prove every to in 0..track.size {
      every from in 0..to {
        if not is_mid_pause(from, may_flip) and not is_mid_pause(to, may_flip) {
          is_in_time(made, from, to, track, timing)
        }
      }
    } by {
      plan_is_in_time(made, from, to, track, gimbal, timing)
    }
  }
}

// Stopping at the limits only shortens a move, and a flip's samples lie between its ends.
proof fn finishing_is_safe(
  made: Plan,
  wanted: Plan,
  track: [Sample],
  gimbal: Gimbal,
  recording: [Window],
) {
  require is_stopped_at_limits(made, wanted, gimbal), keeps_rules(wanted, track, gimbal, recording)
  require (every travel in gimbal.travel { is_usable(travel) }),
    has_usable_timing(gimbal),
    is_in_order(track)
  require keeps_to_step(wanted, gimbal), hides_no_flip_at_lock(wanted, track, gimbal)
  require every flip in made.flips { moves_evenly(flip, made.angles, track) }
  claim every pose in made.angles { is_within_limits(pose, gimbal) }
  claim keeps_to_step(made, gimbal)
  claim hides_no_flip_at_lock(made, track, gimbal)
  claim keeps_to_speeds(made, track, gimbal)
  claim every at in 0..track.size { is_ready(made, at, track, gimbal, recording) }
  claim every at in 1..track.size { is_recorded_on_track(made, at, track, gimbal, recording) }

  prove every at in 1..track.size {
    is_flipping(made.flips, at)
      or (is_stopped(made.angles[at - 1], wanted.angles[at - 1], gimbal)
        and is_stopped(made.angles[at], wanted.angles[at], gimbal))
  }

  prove every at, pose in made.angles { is_within_limits(pose, gimbal) } by {
    if made.flips.first_where(flip => start_of(flip) < at < flip.sample) is some(flip) {
      ends_are_on_track(made.flips, flip)
      flip_is_within_limits(made, flip, at, track, gimbal)
    }
  }

  if gimbal.timing is some(timing) {
    prove every at in 1..track.size { is_in_time(made, at - 1, at, track, timing) } by {
      if made.flips.first_where(flip => start_of(flip) < at <= flip.sample) is some(flip) {
        ends_are_on_track(made.flips, flip)
        stopping_saves_time(made, wanted, start_of(flip), flip.sample, track, gimbal, timing)
        flip_keeps_to_speeds(made, flip, at, track, timing)
      } else {
        smooth_is_in_time(wanted, at, track, gimbal, timing)
        stopping_saves_time(made, wanted, at - 1, at, track, gimbal, timing)
      }
    }
  }

  prove every at in 0..track.size { is_ready(made, at, track, gimbal, recording) } by {
    if made.flips.first_where(flip => start_of(flip) < at < flip.sample) is some(flip) {
      times_rise(track, start_of(flip), at)
      times_rise(track, at, flip.sample)
    } else {
      prove is_stopped(made.angles[at], wanted.angles[at], gimbal)
    }
  }

  prove every at in 1..track.size { is_recorded_on_track(made, at, track, gimbal, recording) } by {
    recorded_move_is_on_track(made, wanted, at, track, gimbal, recording)
  }
}

// A recorded move is part of no flip, so neither of its ends is in the middle of one.
proof fn recorded_move_is_on_track(
  made: Plan,
  wanted: Plan,
  sample: Int,
  track: [Sample],
  gimbal: Gimbal,
  recording: [Window],
) {
  require is_stopped_at_limits(made, wanted, gimbal), keeps_rules(wanted, track, gimbal, recording)
  require is_in_order(track), 0 < sample < track.size
  claim is_recorded_on_track(made, sample, track, gimbal, recording)

  flips_are_unrecorded(wanted, sample, track, gimbal, recording)
  if is_recorded(sample, track, gimbal, recording) {
    prove not is_mid_flip(made.flips, sample - 1) and not is_mid_flip(made.flips, sample)
    prove is_stopped(made.angles[sample - 1], wanted.angles[sample - 1], gimbal)
    prove is_stopped(made.angles[sample], wanted.angles[sample], gimbal)
  }
}

proof fn stopping_saves_time(
  made: Plan,
  wanted: Plan,
  from: Int,
  to: Int,
  track: [Sample],
  gimbal: Gimbal,
  timing: Timing,
) {
  require is_in_time(wanted, from, to, track, timing), made.angles.size == wanted.angles.size
  require every travel in gimbal.travel { is_usable(travel) }
  require is_stopped(made.angles[from], wanted.angles[from], gimbal),
    is_stopped(made.angles[to], wanted.angles[to], gimbal)
  claim is_in_time(made, from, to, track, timing)
}

proof fn flip_is_within_limits(made: Plan, flip: Flip, at: Int, track: [Sample], gimbal: Gimbal) {
  require is_in_order(track),
    moves_evenly(flip, made.angles, track),
    start_of(flip) < at < flip.sample
  require is_within_limits(made.angles[start_of(flip)], gimbal),
    is_within_limits(made.angles[flip.sample], gimbal)
  claim is_within_limits(made.angles[at], gimbal)

  times_rise(track, start_of(flip), at)  // The sample comes after the flip's start.
  times_rise(track, at, flip.sample)     // It comes before the end too.
  (from, pose, to) = (made.angles[start_of(flip)], made.angles[at], made.angles[flip.sample])

  // Each angle is between the flip's two ends, which are within the limits.
  prove every axis in 0..3 {
    min(from[axis], to[axis]) <= pose[axis] <= max(from[axis], to[axis])
  }
}

proof fn flip_keeps_to_speeds(made: Plan, flip: Flip, at: Int, track: [Sample], timing: Timing) {
  require is_in_order(track),
    moves_evenly(flip, made.angles, track),
    start_of(flip) < at <= flip.sample
  require is_in_time(made, start_of(flip), flip.sample, track, timing)
  claim is_in_time(made, at - 1, at, track, timing)

  (from, to) = (made.angles[start_of(flip)], made.angles[flip.sample])
  (before, after) = (made.angles[at - 1], made.angles[at])
  (before_ms, after_ms) = (track[at - 1].time_ms - flip.start_ms, track[at].time_ms - flip.start_ms)
  prove every axis in 0..3 {
    (after[axis].units - before[axis].units).abs()
      <= top_move(timing.speeds[axis], after_ms - before_ms)
  } by {
    start = from[axis].units
    parts_keep_to_speed(
      before[axis].units - start,
      before_ms,
      after[axis].units - start,
      after_ms,
      to[axis].units - start,
      flip.end_ms - flip.start_ms,
      1000 * timing.speeds[axis],
    )
  }
}

// The speed allows a whole number of millionths, so rounding both ends down can't pass it.
proof fn parts_keep_to_speed(
  a: Int,
  a_ms: Int,
  b: Int,
  b_ms: Int,
  way: Int,
  whole_ms: Int,
  per_ms: Int,
) {
  require is_part_way(a, way, a_ms, whole_ms), is_part_way(b, way, b_ms, whole_ms)
  require a_ms <= b_ms, way.abs() <= per_ms * whole_ms
  claim (b - a).abs() <= per_ms * (b_ms - a_ms)

  // The exact move is within the speed, and rounding adds less than a millionth to it.
  prove way * (b_ms - a_ms) <= per_ms * whole_ms * (b_ms - a_ms)
}
