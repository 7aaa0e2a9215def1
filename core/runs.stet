// How far the gimbal can run without a flip. Here a flip is known by the sample that it arrives at.

part proofs/runs

import ./angles { Point }
import ./pace { Pace }
import ./poses { PoseSet }
import ./shot { are_alike, are_usable, is_step_to }
import ./solutions

// Returns the first sample that can't be reached from `start` without a flip, or the number of
// samples if all can be.
pub fn run_end(choices: [PoseSet], start: Int, pace: Pace) -> Int {
  proved require pace.times.size == choices.size and are_usable(choices)
  claim start < result <= choices.size
  claim every at in start..result { is_run(choices, start, at, pace) }
  claim every other: Route {
    if result < choices.size and other.fits(choices, pace) {
      flips_between(other.flips, start, result)
    }
  }

  var reach = choices[start]
  prove every pose: Point {
    if reach.has(pose) { can_reach(choices, start, start, pose, pace) }
  } by {
    reach_start(choices, start, pose, pace)
  }

  for at in start + 1..choices.size {
    invariant every pose: Point {
      if reach.has(pose) { can_reach(choices, start, at - 1, pose, pace) }
    }

    invariant identical(reach.solutions, choices[at - 1].solutions)
    invariant every other: Route {
      if other.fits(choices, pace) {
        flips_between(other.flips, start, at - 1) or reach.has(other.poses[at - 1])
      }
    }

    prove every from: Point {
      every to: Point {
        if reach.has(from) and is_step_to(choices, at, from, to, pace) and choices[at].has(to) {
          can_reach(choices, start, at, to, pace)
        }
      }
    } by {
      reach_next(choices, start, at, from, to, pace)
    }

    reach = choices[at].near(reach, pace.steps(at))

    prove every pose: Point {
      if reach.has(pose) { can_reach(choices, start, at, pose, pace) }
    }

    if reach.is_empty() { return at }
  }

  choices.size
}

// Any way through the samples, and not only the one that's chosen.
pub spec data Route { poses: List<Point>, flips: List<Int> }

// The route has one of each sample's poses, and every move that isn't one of its flips is a step.
pub spec fn Route.fits(self, choices: [PoseSet], pace: Pace) -> Bool {
  @poses.size == choices.size
    and are_ascending(@flips)
    and (every at, pose in @poses { choices[at].has(pose) })
    and every at in 1..choices.size {
      @flips.has(at) or is_step_to(choices, at, @poses[at - 1], @poses[at], pace)
    }
}

pub spec fn are_ascending(samples: [Int]) -> Bool {
  every i in 0..samples.size {
    every j in 0..i { samples[j] < samples[i] }
  }
}

// Up to `end`, steps can get to each sample from the last flip before it, or else from the start.
pub spec fn runs_through(choices: [PoseSet], flips: [Int], end: Int, pace: Pace) -> Bool {
  every start in 0..end {
    every at in start..end {
      if (start == 0 or flips.has(start)) and not flips_between(flips, start, at) {
        is_run(choices, start, at, pace)
      }
    }
  }
}

pub spec fn flips_between(flips: [Int], start: Int, end: Int) -> Bool {
  any flip in flips { start < flip <= end }
}
