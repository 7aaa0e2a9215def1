// Puts a caller's track and gimbal in the terms of the search in core/.

part of gimbal

// Returns the shot with all the poses that each sample may have.
fn shot_for(track: [Sample], gimbal: Gimbal, may_flip: [Bool]) -> Shot fails PlanError {
  proved require gimbal.max_step >= 0 and has_usable_timing(gimbal) and is_in_order(track)
  proved require may_flip.size == track.size
  proved require has_usable_start(gimbal) and every travel in gimbal.travel { is_usable(travel) }
  proved require if not track.is_empty() and gimbal.start is some(start) {
    is_within_limits(start, gimbal)
  }

  claim if succeeds {
    is_shot_for(result, track, gimbal) and are_usable(result.choices)
  }

  claim if fails error {
    error is :out_of_reach(_) | :too_fast(_) | :not_a_rotation(_)
  }

  claim if fails :out_of_reach(at) { is_out_of_reach(at, track, gimbal) }
  claim if fails :too_fast(at) {
    is_too_fast(at, track, gimbal) and not (gimbal.timing is not none and may_flip[at])
  }

  claim if succeeds {
    every at in 1..track.size {
      not is_too_fast(at, track, gimbal) or (gimbal.timing is not none and may_flip[at])
    }
  }

  claim if succeeds {
    every sample in track { gimbal.solutions_for(sample) is not none }
  }

  claim if fails :not_a_rotation(at) {
    0 <= at < track.size and gimbal.solutions_for(track[at]) is none
  }

  start =
    gimbal.start.map(pose => Start { pose: in_units(pose), solutions: gimbal.solutions_of(pose) })
  var shot = Shot(gimbal.pace(track), gimbal.limits(track.size), start)
  for at in 0..track.size {
    invariant shot.choices.size == at and are_usable(shot.choices) and shot.is_whole()
    invariant is_shot_so_far(shot, track, gimbal)
    invariant every choice in shot.choices { has_lock_of(choice.solutions, gimbal) }
    invariant every done in 1..at {
      not is_too_fast(done, track, gimbal) or (gimbal.timing is not none and may_flip[done])
    }

    shot.add(poses_in_reach(at, track, gimbal, shot.limits))

    // With timing, the search finds out whether a flip can carry the gimbal over a move in a pause.
    if at == 0 or (gimbal.timing is not none and may_flip[at]) { continue }
    (from, to) = (shot.choices[at - 1].solutions, shot.choices[at].solutions)
    if moves.is_too_fast(from, to, shot.pace.steps(at)) { fail :too_fast(at) }
  }

  shot
}

// Returns the track's own poses for a sample. Even the first has to have some, with a start or not.
fn poses_in_reach(at: Int, track: [Sample], gimbal: Gimbal, limits: Limits) -> PoseSet
    fails PlanError {
  proved require 0 <= at < track.size and stand_for(limits, gimbal, track.size)
  proved require has_usable_start(gimbal) and every travel in gimbal.travel { is_usable(travel) }
  claim if succeeds {
    identical(gimbal.solutions_for(track[at]), some(result.solutions))
      and result.is_all_within(limits)
      and has_a_pose(result)
      and has_lock_of(result.solutions, gimbal)
  }

  claim if succeeds and at == 0 and gimbal.start is not none {
    not is_out_of_reach(0, track, gimbal)
  }

  claim if fails { is_out_of_reach(at, track, gimbal) }
  claim if fails error {
    error
      == if gimbal.solutions_for(track[at]) is none {
        :not_a_rotation(at)
      } else {
        :out_of_reach(at)
      }
  }

  all = gimbal.solutions_for(track[at]) else fail :not_a_rotation(at)
  own = PoseSet.within(all, limits)
  if own.is_empty() { fail :out_of_reach(at) }
  proof if at == 0 and gimbal.start is some(start) {
    has_pose_in_reach(own, start, limits, track, gimbal)
  }

  own
}

fn Gimbal.pace(self, track: [Sample]) -> Pace {
  proved require @max_step >= 0 and has_usable_timing(self) and is_in_order(track)
  claim is_pace_of(result, track, self)

  times = track.map(sample => sample.time_ms)
  Pace(@max_step.units, @timing?.speeds, times)
}

// Returns none if the sample's orientation can't be normalized.
fn Gimbal.solutions_for(self, sample: Sample) -> Solutions? {
  claim (result is none) == (sample.orientation.normalize() is none)
  claim if result is some(all) {
    solutions.is_nearest_lock(all.lock_angle, @order, all.principal[1])
  }

  solutions.solve(try sample.orientation.normalize(), @order, @lock_tolerance.units)
}

fn Gimbal.solutions_of(self, pose: [Degrees; 3]) -> Solutions {
  solutions.of_pose(in_units(pose), @order, @lock_tolerance.units)
}

fn in_units(pose: [Degrees; 3]) -> Pose { [pose[0].units, pose[1].units, pose[2].units] }

fn in_degrees(pose: Pose) -> [Degrees; 3] {
  [Degrees.units(pose[0]), Degrees.units(pose[1]), Degrees.units(pose[2])]
}
