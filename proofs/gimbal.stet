// Lemmas that connect the search's claims to those of `plan`.

part of gimbal

spec fn stand_for(limits: Limits, gimbal: Gimbal, samples: Int) -> Bool {
  every axis in 0..3 {
    origin = if gimbal.start is some(start) { start[axis].units } else { 0 }
    stands_for(limits[axis], gimbal.travel[axis], origin, samples)
  }
}

// The limit is the axis's own with its allowance, or is left out since so few samples can't get to
// it from the origin.
spec fn stands_for(limit: Span?, travel: Travel, origin: Int, samples: Int) -> Bool {
  :between(low, high) = travel else return limit is none
  span =
    limit else return min(origin - low.units, high.units - origin) >= angles.half_turn * samples
  span.low == low.units - 1000 and span.high == high.units + 1000
}

spec fn is_pace_of(pace: Pace, track: [Sample], gimbal: Gimbal) -> Bool {
  pace.max_step == gimbal.max_step.units
    and pace.speeds == gimbal.timing?.speeds
    and pace.times.size == track.size
    and (every at, sample in track { pace.times[at] == sample.time_ms })
    and every at in 1..track.size { pace.steps_to(at) == steps_for(at, track, gimbal) }
}

spec fn is_shot_for(shot: Shot, track: [Sample], gimbal: Gimbal) -> Bool {
  shot.choices.size == track.size and shot.is_whole() and is_shot_so_far(shot, track, gimbal)
}

// The shot is for this gimbal, and the samples that it has so far are the track's.
spec fn is_shot_so_far(shot: Shot, track: [Sample], gimbal: Gimbal) -> Bool {
  is_pace_of(shot.pace, track, gimbal)
    and stand_for(shot.limits, gimbal, track.size)
    and shot.start?.pose == gimbal.start.map(in_units)
    and (if not shot.choices.is_empty() and gimbal.start is some(start) {
      may_have(start, 0, track, gimbal)
    })
    and every at, choice in shot.choices {
      identical(solutions_at(at, track, gimbal), some(choice.solutions))
    }
}

spec fn has_lock_of(all: Solutions, gimbal: Gimbal) -> Bool {
  solutions.is_nearest_lock(all.lock_angle, gimbal.order, all.principal[1])
}

// A limit that was left out is at least half a turn from the start, so whole turns bring any angle
// within it.
proof fn has_pose_in_reach(
  own: PoseSet,
  start: [Degrees; 3],
  limits: Limits,
  track: [Sample],
  gimbal: Gimbal,
) {
  require not track.is_empty(), gimbal.start == start, stand_for(limits, gimbal, track.size)
  require has_usable_start(gimbal), every travel in gimbal.travel { is_usable(travel) }
  require identical(gimbal.solutions_for(track[0]), some(own.solutions)),
    own.is_all_within(limits),
    has_a_pose(own)
  claim not is_out_of_reach(0, track, gimbal)

  prove every pose: Point {
    if own.has(pose) { not is_out_of_reach(0, track, gimbal) }
  } by {
    near = [
      brought_near(pose.first, start[0], limits[0]),
      brought_near(pose.middle, start[1], limits[1]),
      brought_near(pose.third, start[2], limits[2]),
    ]

    found = [Degrees.units(near[0]), Degrees.units(near[1]), Degrees.units(near[2])]
    prove gives(found, track[0], gimbal) and is_nearly_within_limits(found, gimbal)
  }
}

spec fn brought_near(angle: Int, start: Degrees, limit: Span?) -> Int {
  if limit is not none { return angle }
  angle + angles.turn * (start.units - angle + angles.half_turn).floor_div(angles.turn)
}

proof fn smooth_hides_nothing(made: Plan, track: [Sample], gimbal: Gimbal) {
  require made.angles.size == track.size
  require every at in 1..track.size {
    is_flipping(made.flips, at) or is_smooth(made, at, track, gimbal)
  }

  claim hides_no_flip_at_lock(made, track, gimbal)
}

// Each flip is over the span of samples that has its place in the list.
spec fn are_over(flips: [Flip], spans: [Span]) -> Bool {
  flips.size == spans.size and every i, flip in flips {
    start_of(flip) == spans[i].low and flip.sample == spans[i].high
  }
}

// The move to the sample is recorded. Or with timing, the sample ends a pause.
spec fn can_block(sample: Int, track: [Sample], gimbal: Gimbal, recording: [Window]) -> Bool {
  0 < sample < track.size
    and (is_recorded(sample, track, gimbal, recording)
      or (gimbal.timing is not none
        and (sample == track.size - 1 or is_recorded(sample + 1, track, gimbal, recording))))
}

spec fn route_of(made: Plan) -> runs.Route {
  runs.Route { poses: made.angles.map(pose => point_of(pose)), flips: flipped_samples(made) }
}

proof fn plan_fits(made: Plan, shot: Shot, track: [Sample], gimbal: Gimbal) {
  require is_shot_for(shot, track, gimbal), follows(made, track, gimbal)
  require gimbal.timing is none or made.flips.is_empty()
  claim route_of(made).fits(shot.choices, shot.pace)
}

// What the two searches claim, about any other way through the samples.
spec fn beats_all(
  flips: [Span],
  blocked: [Int],
  choices: [PoseSet],
  may_flip: [Bool],
  pace: Pace,
) -> Bool {
  (every other: runs.Route {
    if other.fits(choices, pace) and (pace.speeds is none or other.flips.is_empty()) {
      untimed.beats(course.ends(flips), blocked, other, may_flip)
    }
  })
    and every other: pauses.Path {
      if pace.speeds is not none and other.gets_through(choices, may_flip, pace) {
        blocked.is_empty()
      }
    }
}

spec fn is_beaten(
  other: Plan,
  flips: [Int],
  blocked: [Int],
  track: [Sample],
  gimbal: Gimbal,
  recording: [Window],
) -> Bool {
  (if gimbal.timing is none {
    every sample in blocked { is_caught(other, sample, track, gimbal, recording) }
  })
    and if keeps_rules(other, track, gimbal, recording) {
      blocked.is_empty()
        and if gimbal.timing is none or other.flips.is_empty() {
          untimed.are_no_worse(flips, flipped_samples(other))
        }
    }
}

proof fn beats_plan(
  other: Plan,
  flips: [Span],
  blocked: [Int],
  shot: Shot,
  may_flip: [Bool],
  track: [Sample],
  gimbal: Gimbal,
  recording: [Window],
) {
  require is_shot_for(shot, track, gimbal), may_flip.size == track.size
  require is_in_order(track), has_usable_timing(gimbal)
  require every at in 1..track.size {
    may_flip[at] == not is_recorded(at, track, gimbal, recording)
  }

  require beats_all(flips, blocked, shot.choices, may_flip, shot.pace),
    follows(other, track, gimbal)
  claim is_beaten(other, course.ends(flips), blocked, track, gimbal, recording)

  if gimbal.timing is none or other.flips.is_empty() {
    plan_fits(other, shot, track, gimbal)
    prove untimed.beats(course.ends(flips), blocked, route_of(other), may_flip)
  } else if keeps_rules(other, track, gimbal, recording) {
    plan_gets_through(other, shot, may_flip, track, gimbal, recording)
  }
}

proof fn fewest_are_true(made: Plan, i: Int, track: [Sample], gimbal: Gimbal, recording: [Window]) {
  require gimbal.timing is none,
    0 <= i < made.flips.size,
    keeps_rules(made, track, gimbal, recording),
    has_fewest_flips(made, track, gimbal, recording)
  require has_its_kind(made.flips[i], made, track, gimbal),
    not is_too_fast(made.flips[i].sample, track, gimbal)
  claim is_true_flip(made.flips[i], made, track, gimbal)

  no_flip_is_smooth(made, i, track, gimbal, recording)
  at = made.flips[i].sample
  if solutions_at(at - 1, track, gimbal) is some(from)
      and solutions_at(at, track, gimbal) is some(to) {
    solutions.nearer_solution_is_step(
      from,
      point_of(made.angles[at - 1]),
      to,
      point_of(made.angles[at]),
      gimbal.max_step.units,
    )
  }
}

// Otherwise the plan would do just as well with one flip fewer.
proof fn no_flip_is_smooth(
  made: Plan,
  i: Int,
  track: [Sample],
  gimbal: Gimbal,
  recording: [Window],
) {
  require gimbal.timing is none,
    0 <= i < made.flips.size,
    keeps_rules(made, track, gimbal, recording),
    has_fewest_flips(made, track, gimbal, recording)
  claim not is_smooth(made, made.flips[i].sample, track, gimbal)

  fewer = Plan { ..made, flips: made.flips.without(i) }
  if is_smooth(made, made.flips[i].sample, track, gimbal) {
    prove every at in 1..track.size {
      is_flipping(fewer.flips, at) or is_smooth(fewer, at, track, gimbal)
    }

    prove keeps_rules(fewer, track, gimbal, recording)
  }
}
