// Chooses one pose for each sample, with as few flips as possible. A flip is known by the sample
// that it arrives at.

part proofs/route

import ./angles { Point, Pose, half_turn, point }
import ./poses { PoseSet }
import ./solutions { is_step }

const home: Pose = [0, 0, 0]

// `blocked` has the samples that can only be reached by a flip that isn't allowed.
pub data Schedule { flips: List<Int>, blocked: List<Int> }

// Whether the gimbal can go from `a` to `b` without a flip, as it arrives at this sample.
pub spec fn is_step_to(choices: [PoseSet], sample: Int, a: Point, b: Point, max_step: Int) -> Bool {
  0 < sample < choices.size
    and is_step(choices[sample - 1].solutions, a, choices[sample].solutions, b, max_step)
}

pub spec fn is_endless(choices: [PoseSet], axis: Int) -> Bool {
  every choice in choices { choice.is_endless(axis) }
}

pub spec fn gains_half_turns(route: [Pose], axis: Int) -> Bool {
  0 <= axis < 3 and every at, pose in route { pose[axis].abs() <= half_turn * (at + 1) }
}

// Follows all the possible poses until none is left, and then goes back to the last chance to flip.
// A flip may end on any pose, so no earlier one could have got further. Each sample is visited at
// most twice.
pub fn schedule(choices: [PoseSet], may_flip: [Bool], max_step: Int) -> Schedule {
  proved require max_step >= 0
  require may_flip.size == choices.size
  claim every flip in result.flips { 0 < flip < choices.size and may_flip[flip] }
  claim every sample in result.blocked { 0 < sample < choices.size and not may_flip[sample] }
  claim every i in 1..result.blocked.size { result.blocked[i - 1] < result.blocked[i] }

  var flips = List<Int>(), blocked = List<Int>()
  var start = 0
  while start < choices.size {
    end = run_end(choices, start, max_step)
    if end == choices.size { break }
    if may_flip[start + 1..=end].find_last_where(allowed => allowed) is some(offset) {
      start += 1 + offset
      flips.push(start)
    } else {
      // The search carries on, so that one report can name every window that's in trouble.
      start = end
      blocked.push(end)
    }
  }

  Schedule { flips, blocked }
}

// Returns the first sample that can't be reached from `start` without a flip, or the number of
// samples if all can be.
fn run_end(choices: [PoseSet], start: Int, max_step: Int) -> Int {
  proved require max_step >= 0
  claim start < result <= choices.size

  var reach = choices[start]
  for at in start + 1..choices.size {
    reach = choices[at].near(reach, max_step)
    if reach.is_empty() { return at }
  }

  choices.size
}

// Returns a pose for each sample, given the flips of a schedule in which nothing is blocked.
// It narrows `choices` in place, since a copy would double a long track's memory.
pub fn follow(edit choices: List<PoseSet>, flips: [Int], max_step: Int) -> List<Pose> {
  proved require max_step >= 0
  claim result.size == choices.size and choices.size == old choices.size
  claim every at, pose in result { (old choices)[at].has(point(pose)) }
  claim every at in 1..result.size {
    flips.has(at) or is_step_to(old choices, at, point(result[at - 1]), point(result[at]), max_step)
  }

  claim every at, choice in choices { identical(choice.solutions, (old choices)[at].solutions) }

  // An endless axis starts within half a turn of zero, and moves at most that for each sample.
  claim every axis in 0..3 {
    if is_endless(old choices, axis) { gains_half_turns(result, axis) }
  }

  var is_flip = List.filled(choices.size, false)
  for done, flip in flips {
    invariant every at, marked in is_flip { marked == flips[..done].has(at) }

    is_flip[flip] = true
  }

  // Dead ends are dropped first, so that any pose that's left will last until the next flip.
  for at in reverse 1..choices.size {
    invariant are_narrowed(choices, old choices)

    if not is_flip[at] {
      choices[at - 1] = choices[at - 1].near(choices[at], max_step)
    }
  }

  var route = List<Pose>(), pose = home
  for at, choice in choices {
    invariant route.size == at and pose == if at == 0 { home } else { route[at - 1] }
    invariant every done, chosen in route { choices[done].has(point(chosen)) }
    invariant every done in 1..at {
      is_flip[done]
        or is_step_to(old choices, done, point(route[done - 1]), point(route[done]), max_step)
    }

    invariant every axis in 0..3 {
      if is_endless(old choices, axis) { gains_half_turns(route, axis) }
    }

    next = if at == 0 or is_flip[at] {
      choice.nearest(pose)
    } else {
      choice.near(choices[at - 1].only(pose), max_step).nearest(pose)
    }

    pose = next else panic("the schedule found a way through")
    route.push(pose)
  }

  route
}
