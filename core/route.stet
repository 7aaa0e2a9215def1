// Chooses one pose for each sample, once the flips are scheduled.

import ./angles { Pose, half_turn, point }
import ./course { Course, are_arrivals, are_flips, arrivals_for, ends, is_flipping, is_mid_flip }
import ./dead_ends
import ./pace { Pace }
import ./picker { Picker }
import ./poses { Limits, PoseSet, are_tighter }
import ./runs { runs_through, runs_through_same }
import ./shot { Shot, are_alike, are_usable, is_step_to }
import ./span { Span }

// Returns a pose for each sample, given the first and last sample of each flip in a schedule that
// gets through. The samples between those two repeat the first one's pose. The samples at lock keep
// within the first of the `preferred` limits that leaves a way through. It narrows the shot.
pub fn choose(edit shot: Shot, flips: [Span], preferred: [Limits]) -> List<Pose> {
  proved require shot.is_whole() and can_take(shot, flips)
  proved require if shot.pace.speeds is none { has_runs(shot, flips) }
  proved require every tighter in preferred { are_tighter(tighter, shot.limits) }
  claim is_way_through(result, old shot.choices, flips, shot.pace)
  claim are_alike(shot.choices, old shot.choices)
  claim if shot.start is some(start) and not result.is_empty() { result[0] == start.pose }
  claim gains_half_turns(result, shot)

  for tighter in preferred {
    invariant are_alike(shot.choices, old shot.choices) and shot.is_whole()

    shot.tighten_at_lock(tighter)
    if follow(edit shot, flips) is some(route) { return route }
    shot.restore()
  }

  // Without timing, the choices that were made again still have the schedule's way through.
  proof if shot.pace.speeds is none {
    runs_through_same(old shot.choices, shot.choices, ends(flips), shot.pace)
  }

  route = follow(edit shot, flips)
  prove if shot.pace.speeds is none { route is not none }  // So the panic can't happen then.
  route else panic("the schedule found a way through")
}

// Returns a pose for each sample, or none if there's no way through with just these flips.
fn follow(edit shot: Shot, flips: [Span]) -> List<Pose>? {
  proved require can_take(shot, flips) and shot.is_endless_where_unlimited()
  claim if shot.pace.speeds is none and has_runs(old shot, flips) { result is not none }
  claim if result is some(route) {
    is_way_through(route, old shot.choices, flips, shot.pace) and gains_half_turns(route, shot)
  }

  claim are_alike(shot.choices, old shot.choices)

  arrivals = arrivals_for(flips, shot.choices.size)
  if not dead_ends.drop(edit shot.choices, arrivals, flips, shot.pace) { return none }
  pick_poses(Course(shot, arrivals), flips)
}

fn pick_poses(course: Course, flips: [Span]) -> List<Pose> {
  spec choices = course.shot.choices
  spec arrivals = course.arrivals
  spec pace = course.shot.pace

  proved require are_flips(flips, choices.size, pace) and are_arrivals(arrivals, flips)
  claim is_way_through(result, choices, flips, pace) and gains_half_turns(result, course.shot)

  origin = course.shot.origin()
  var picker = Picker(course)
  var route = List<Pose>(), pose = origin
  for at, arrival in course.arrivals {
    invariant route.size == at and pose == if at == 0 { origin } else { route[at - 1] }
    invariant if at > 0 and at < choices.size and arrivals[at] is not :step {
      every flip in flips {
        if flip.low < at <= flip.high { route[flip.low] == pose }
      }
    }

    invariant every flip in flips {
      if flip.high < at {
        pace.allows(flip.low, point(route[flip.low]), flip.high, point(route[flip.high]))
      }
    }

    invariant every done in 1..at {
      arrivals[done] is not :step
        or is_step_to(choices, done, point(route[done - 1]), point(route[done]), pace)
    }

    next: Pose? = match arrival {
      :mid_flip => pose
      :step if at > 0 => picker.step(route)
      else => picker.land(route, pose)
    }

    // This is what shows that the claims don't rest on the panic.
    prove if pace.speeds is none { next is not none }
    pose = next else panic("the dead ends were dropped")
    route.push(pose)
  }

  route
}

// The route has one of each sample's poses, but for those in the middle of a flip. Every move
// outside the flips is a step, and with timing, each flip keeps to the speeds.
pub spec fn is_way_through(route: [Pose], choices: [PoseSet], flips: [Span], pace: Pace) -> Bool {
  route.size == choices.size
    and (every at, pose in route { is_mid_flip(flips, at) or choices[at].has(point(pose)) })
    and (every at in 1..route.size {
      is_flipping(flips, at)
        or is_step_to(choices, at, point(route[at - 1]), point(route[at]), pace)
    })
    and every flip in flips {
      0 <= flip.low < flip.high < route.size
        and pace.allows(flip.low, point(route[flip.low]), flip.high, point(route[flip.high]))
    }
}

// An axis with no limits starts within half a turn of the origin, and moves at most that for each
// sample.
pub spec fn gains_half_turns(route: [Pose], shot: Shot) -> Bool {
  every axis in 0..3 {
    if shot.limits[axis] is none {
      every at, pose in route {
        (pose[axis] - shot.origin()[axis]).abs() <= half_turn * (at + 1)
      }
    }
  }
}

// The shot has all its samples, and the flips are between those.
pub spec fn can_take(shot: Shot, flips: [Span]) -> Bool {
  shot.pace.times.size == shot.choices.size
    and are_usable(shot.choices)
    and are_flips(flips, shot.choices.size, shot.pace)
}

// Steps get from each flip to the next.
pub spec fn has_runs(shot: Shot, flips: [Span]) -> Bool {
  runs_through(shot.choices, ends(flips), shot.choices.size, shot.pace)
}
