// Lemmas that connect the search's claims to those of `plan`.

part of gimbal

// The limit is the axis's own, or is left out since so few samples can't get to it.
spec fn stands_for(limit: Span?, travel: Travel, samples: Int) -> Bool {
  :between(low, high) = travel else return limit is none
  span = limit else return min(-low.units, high.units) >= angles.half_turn * samples
  span.low == low.units and span.high == high.units
}

spec fn are_choices(choices: [PoseSet], track: [Sample], gimbal: Gimbal) -> Bool {
  choices.size == track.size and any limits: Limits {
    (every axis in 0..3 { stands_for(limits[axis], gimbal.travel[axis], track.size) })
      and every at, choice in choices { is_choice(choice, track[at], gimbal, limits) }
  }
}

spec fn is_choice(choice: PoseSet, sample: Sample, gimbal: Gimbal, limits: Limits) -> Bool {
  identical(gimbal.solutions_for(sample), some(choice.solutions))
    and (every pose: Point {
      choice.has(pose) == (choice.solutions.has(pose) and poses.is_inside(limits, pose))
    })
    and every axis in 0..3 {
      if limits[axis] is none { choice.is_endless(axis) }
    }
}

proof fn stays_within_limits(
  choices: [PoseSet],
  track: [Sample],
  gimbal: Gimbal,
  path: [Pose],
  at: Int,
) {
  require are_choices(choices, track, gimbal), path.size == track.size, 0 <= at < path.size
  require choices[at].has(point(path[at]))
  require every axis in 0..3 {
    if route.is_endless(choices, axis) { route.gains_half_turns(path, axis) }
  }

  claim is_within_limits(in_degrees(path[at]), gimbal)
}
