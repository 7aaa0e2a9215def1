// Lemmas that connect the search's claims to those of `plan`.

part of gimbal

// The limit is the axis's own with its allowance, or is left out since so few samples can't get to
// it.
spec fn stands_for(limit: Span?, travel: Travel, samples: Int) -> Bool {
  :between(low, high) = travel else return limit is none
  span = limit else return min(-low.units, high.units) >= angles.half_turn * samples
  span.low == low.units - 1000 and span.high == high.units + 1000
}

spec fn is_pace_of(pace: Pace, track: [Sample], gimbal: Gimbal) -> Bool {
  pace.is_valid()
    and pace.max_step == gimbal.max_step.units
    and pace.speeds == gimbal.timing?.speeds
    and pace.times.size == track.size
    and every at in 1..track.size { pace.steps_to(at) == steps_for(at, track, gimbal) }
}

spec fn are_choices(choices: [PoseSet], limits: Limits, track: [Sample], gimbal: Gimbal) -> Bool {
  choices.size == track.size
    and (every axis in 0..3 { stands_for(limits[axis], gimbal.travel[axis], track.size) })
    and every at, choice in choices { is_choice(choice, track[at], gimbal, limits) }
}

spec fn is_choice(choice: PoseSet, sample: Sample, gimbal: Gimbal, limits: Limits) -> Bool {
  identical(gimbal.solutions_for(sample), some(choice.solutions)) and choice.is_all_within(limits)
}

proof fn stays_within_limits(
  choices: [PoseSet],
  limits: Limits,
  track: [Sample],
  gimbal: Gimbal,
  path: [Pose],
  at: Int,
) {
  require are_choices(choices, limits, track, gimbal), path.size == track.size, 0 <= at < path.size
  require choices[at].has(point(path[at]))
  require every axis in 0..3 {
    if limits[axis] is none { route.gains_half_turns(path, axis) }
  }

  claim is_nearly_within_limits(in_degrees(path[at]), gimbal)
}

proof fn smooth_hides_nothing(made: Plan, track: [Sample], gimbal: Gimbal) {
  require made.angles.size == track.size
  require every at in 1..track.size {
    flipped_samples(made).has(at) or is_smooth(made, at, track, gimbal)
  }

  claim hides_no_flip_at_lock(made, track, gimbal)
}

// Stopping at the limits only shortens a move.
proof fn stopping_is_safe(made: Plan, wanted: Plan, track: [Sample], gimbal: Gimbal) {
  require is_stopped_at_limits(made, wanted, gimbal),
    every travel in gimbal.travel { is_usable(travel) }
  require keeps_to_step(wanted, gimbal), hides_no_flip_at_lock(wanted, track, gimbal)
  claim every pose in made.angles { is_within_limits(pose, gimbal) }
  claim keeps_to_step(made, gimbal)
  claim hides_no_flip_at_lock(made, track, gimbal)
}

spec fn route_of(made: Plan) -> route.Route {
  route.Route { poses: made.angles.map(pose => exact(pose)), flips: flipped_samples(made) }
}

proof fn plan_fits(
  made: Plan,
  choices: [PoseSet],
  limits: Limits,
  pace: Pace,
  track: [Sample],
  gimbal: Gimbal,
) {
  require is_pace_of(pace, track, gimbal)
  require are_choices(choices, limits, track, gimbal), follows(made, track, gimbal)
  claim route_of(made).fits(choices, pace)
}

spec fn is_beaten(
  other: Plan,
  schedule: route.Schedule,
  track: [Sample],
  gimbal: Gimbal,
  recording: [Window],
) -> Bool {
  (every sample in schedule.blocked { is_caught(other, sample, track, gimbal, recording) })
    and if keeps_rules(other, track, gimbal, recording) {
      schedule.blocked.is_empty() and route.are_no_worse(schedule.flips, flipped_samples(other))
    }
}

proof fn beats_plan(
  other: Plan,
  schedule: route.Schedule,
  choices: [PoseSet],
  limits: Limits,
  pace: Pace,
  may_flip: [Bool],
  track: [Sample],
  gimbal: Gimbal,
  recording: [Window],
) {
  require are_choices(choices, limits, track, gimbal), may_flip.size == track.size
  require is_pace_of(pace, track, gimbal)
  require every at in 1..track.size {
    may_flip[at] == not is_recorded(at, track, gimbal, recording)
  }

  require if route_of(other).fits(choices, pace) {
    route.beats(schedule.flips, schedule.blocked, route_of(other), may_flip)
  }

  claim if follows(other, track, gimbal) { is_beaten(other, schedule, track, gimbal, recording) }

  if follows(other, track, gimbal) { plan_fits(other, choices, limits, pace, track, gimbal) }
}

proof fn fewest_are_true(made: Plan, i: Int, track: [Sample], gimbal: Gimbal, recording: [Window]) {
  require 0 <= i < made.flips.size,
    keeps_rules(made, track, gimbal, recording),
    has_fewest_flips(made, track, gimbal, recording)
  require has_its_kind(made.flips[i], made, track, gimbal),
    not is_too_fast(made.flips[i].sample, track, gimbal)
  claim is_true_flip(made.flips[i], made, track, gimbal)

  no_flip_is_smooth(made, i, track, gimbal, recording)
  at = made.flips[i].sample
  if gimbal.solutions_for(track[at - 1]) is some(from)
      and gimbal.solutions_for(track[at]) is some(to) {
    solutions.nearer_solution_is_step(
      from,
      exact(made.angles[at - 1]),
      to,
      exact(made.angles[at]),
      gimbal.max_step.units,
    )
  }
}

// Otherwise the plan would do just as well with one flip fewer.
proof fn no_flip_is_smooth(
  made: Plan,
  i: Int,
  track: [Sample],
  gimbal: Gimbal,
  recording: [Window],
) {
  require 0 <= i < made.flips.size,
    keeps_rules(made, track, gimbal, recording),
    has_fewest_flips(made, track, gimbal, recording)
  claim not is_smooth(made, made.flips[i].sample, track, gimbal)

  fewer = Plan { ..made, flips: made.flips.without(i) }
  if is_smooth(made, made.flips[i].sample, track, gimbal) {
    prove flipped_samples(fewer) == flipped_samples(made).without(i)
    prove every at in 1..track.size {
      flipped_samples(fewer).has(at) or is_smooth(fewer, at, track, gimbal)
    }

    prove keeps_rules(fewer, track, gimbal, recording)
  }
}
