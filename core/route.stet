// Chooses one pose for each sample, once the flips are scheduled.

import ./angles { Pose, half_turn, point }
import ./course { Course, are_arrivals, are_flips, arrivals_for, ends, is_flipping, is_mid_flip }
import ./dead_ends
import ./pace { Pace }
import ./picker { Picker }
import ./poses { Limits, PoseSet, are_tighter }
import ./runs { runs_through, runs_through_same }
import ./shot { are_alike, are_usable, is_endless, is_step_to }
import ./solutions { Solutions }
import ./span { Span }
import ./stays

const home: Pose = [0, 0, 0]

// Returns all the poses that this sample may have. A start takes the place of the first sample's.
fn choice_for(sample: Int, solutions: Solutions, limits: Limits, start: Pose?) -> PoseSet {
  claim identical(result.solutions, solutions) and is_whole(result, sample, limits, start)

  if sample == 0 and start is some(pose) { return PoseSet.parked(solutions, pose, limits) }
  PoseSet.within(solutions, limits)
}

// Returns a pose for each sample, given the first and last sample of each flip in a schedule that
// gets through. The samples between those two repeat the first one's pose.
// `choices` has what `choice_for` gives for each sample, and is used up. The samples at lock keep
// within the first of the `preferred` limits that leaves a way through. With a start, `own_first`
// is for the track's own first sample.
pub fn choose(
  edit choices: List<PoseSet>,
  flips: [Span],
  pace: Pace,
  limits: Limits,
  preferred: [Limits],
  start: Pose?,
  own_first: Solutions? = none,
) -> List<Pose> {
  proved require pace.times.size == choices.size
    and are_usable(choices)
    and are_flips(flips, choices.size, pace)
  proved require if pace.speeds is none { runs_through(choices, ends(flips), choices.size, pace) }
  proved require every at, choice in choices { is_whole(choice, at, limits, start) }
  proved require every tighter in preferred { are_tighter(tighter, limits) }
  claim is_way_through(result, old choices, flips, pace)
  claim are_alike(choices, old choices)
  claim if start is some(pose) and not result.is_empty() { result[0] == pose }
  claim every axis in 0..3 {
    if limits[axis] is none { gains_half_turns(result, start else home, axis) }
  }

  origin = start else home
  for tighter in preferred {
    invariant are_alike(choices, old choices)
      and every at, choice in choices { is_whole(choice, at, limits, start) }

    tighten_at_lock(edit choices, tighter, start)
    if follow(edit choices, flips, pace, limits, origin, own_first) is some(route) { return route }
    for at, edit choice in choices { choice = choice_for(at, choice.solutions, limits, start) }
  }

  // Without timing, the choices that were made again still have the schedule's way through.
  proof if pace.speeds is none { runs_through_same(old choices, choices, ends(flips), pace) }
  route = follow(edit choices, flips, pace, limits, origin, own_first)
  prove if pace.speeds is none { route is not none }  // So the panic can't happen then.
  route else panic("the schedule found a way through")
}

// A sample that has no pose within the `tighter` limits keeps those that it has.
fn tighten_at_lock(edit choices: List<PoseSet>, tighter: Limits, start: Pose?) {
  proved require are_usable(choices)
  claim are_alike(choices, old choices) and are_usable(choices)
  claim every at, choice in choices {
    identical(choice, (old choices)[at]) or is_whole(choice, at, tighter, start)
  }

  for at, edit choice in choices {
    if not choice.solutions.is_locked { continue }
    inside = choice_for(at, choice.solutions, tighter, start)
    if not inside.is_empty() { choice = inside }
  }
}

// Returns a pose for each sample, or none if there's no way through with just these flips.
// The first is as near to `origin` as it can be. It narrows `choices`.
fn follow(
  edit choices: List<PoseSet>,
  flips: [Span],
  pace: Pace,
  limits: Limits,
  origin: Pose,
  own_first: Solutions? = none,
) -> List<Pose>? {
  spec has_way =
    pace.speeds is none and runs_through(old choices, ends(flips), old choices.size, pace)

  proved require pace.times.size == choices.size and are_usable(choices)
  proved require are_flips(flips, choices.size, pace)
  proved require every axis in 0..3 {
    if limits[axis] is none { is_endless(choices, axis) }
  }

  claim if has_way { result is not none }
  claim if result is some(route) { is_way_through(route, old choices, flips, pace) }
  claim are_alike(choices, old choices)

  // An endless axis starts within half a turn of the origin, and moves at most that for each
  // sample.
  claim if result is some(route) {
    every axis in 0..3 {
      if limits[axis] is none { gains_half_turns(route, origin, axis) }
    }
  }

  arrivals = arrivals_for(flips, choices.size)
  if not dead_ends.drop(edit choices, arrivals, flips, pace) { return none }
  pick_poses(Course(choices, arrivals, pace), flips, limits, origin, own_first)
}

fn pick_poses(
  course: Course,
  flips: [Span],
  limits: Limits,
  origin: Pose,
  own_first: Solutions?,
) -> List<Pose> {
  spec choices = course.choices
  spec arrivals = course.arrivals
  spec pace = course.pace

  proved require are_flips(flips, choices.size, pace) and are_arrivals(arrivals, flips)
  proved require every axis in 0..3 {
    if limits[axis] is none { is_endless(choices, axis) }
  }

  claim is_way_through(result, choices, flips, pace)
  claim every axis in 0..3 {
    if limits[axis] is none { gains_half_turns(result, origin, axis) }
  }

  var picker = Picker(course, limits, stays.find(own_first, course))
  var route = List<Pose>(), pose = origin
  for at, arrival in course.arrivals {
    invariant route.size == at and pose == if at == 0 { origin } else { route[at - 1] }
    invariant every done, chosen in route {
      arrivals[done] is :mid_flip or choices[done].has(point(chosen))
    }

    invariant if at > 0 and at < choices.size and arrivals[at] is not :step {
      every flip in flips {
        if flip.low < at <= flip.high { route[flip.low] == pose }
      }
    }

    invariant every flip in flips {
      if flip.high < at {
        pace.allows(flip.low, point(route[flip.low]), flip.high, point(route[flip.high]))
      }
    }

    invariant every done in 1..at {
      arrivals[done] is not :step
        or is_step_to(choices, done, point(route[done - 1]), point(route[done]), pace)
    }

    invariant every axis in 0..3 {
      if limits[axis] is none { gains_half_turns(route, origin, axis) }
    }

    next: Pose? = match arrival {
      :mid_flip => pose
      :step if at > 0 => picker.step(route)
      else => picker.land(route, pose)
    }

    // This is what shows that the claims don't rest on the panic.
    prove if pace.speeds is none { next is not none }
    pose = next else panic("the dead ends were dropped")
    route.push(pose)
  }

  route
}

// The route has one of each sample's poses, but for those in the middle of a flip. Every move
// outside the flips is a step, and with timing, each flip keeps to the speeds.
pub spec fn is_way_through(route: [Pose], choices: [PoseSet], flips: [Span], pace: Pace) -> Bool {
  route.size == choices.size
    and (every at, pose in route { is_mid_flip(flips, at) or choices[at].has(point(pose)) })
    and (every at in 1..route.size {
      is_flipping(flips, at)
        or is_step_to(choices, at, point(route[at - 1]), point(route[at]), pace)
    })
    and every flip in flips {
      0 <= flip.low < flip.high < route.size
        and pace.allows(flip.low, point(route[flip.low]), flip.high, point(route[flip.high]))
    }
}

// This is the set that `choice_for` gives.
pub spec fn is_whole(choice: PoseSet, sample: Int, limits: Limits, start: Pose?) -> Bool {
  if sample == 0 and start is some(pose) {
    choice.is_parked(pose, limits)
  } else {
    choice.is_all_within(limits)
  }
}

pub spec fn gains_half_turns(route: [Pose], origin: Pose, axis: Int) -> Bool {
  0 <= axis < 3
    and every at, pose in route { (pose[axis] - origin[axis]).abs() <= half_turn * (at + 1) }
}
