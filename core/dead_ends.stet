// Drops the poses that lead nowhere, so that any pose that's left will last until the next flip.

import ./course { Arrival, are_arrivals, are_flips, ends, has_no_dead_ends, leads_on }
import ./pace { Pace }
import ./poses { PoseSet }
import ./runs { is_alive, runs_through, starts_alive, stays_alive }
import ./shot { are_parts_of, are_usable, has_a_pose, is_endless }
import ./span { Span }

// Returns whether there's a way through with just these flips. It narrows `choices` in place, since
// a copy would double a long track's memory.
pub fn drop(edit choices: List<PoseSet>, arrivals: [Arrival], flips: [Span], pace: Pace) -> Bool {
  spec has_runs =
    pace.speeds is none and runs_through(old choices, ends(flips), old choices.size, pace)

  proved require pace.times.size == choices.size == arrivals.size and are_usable(choices)
  proved require are_flips(flips, choices.size, pace) and are_arrivals(arrivals, flips)
  claim if has_runs { result }
  claim are_narrowed(choices, old choices)
  claim if result { has_no_dead_ends(choices, arrivals, pace) }

  // If there's a way, steps lead to some pose of the last sample.
  proof if has_runs and not choices.is_empty() {
    starts_alive(choices, ends(flips), choices.size - 1, pace)
  }

  for at in reverse 1..choices.size {
    invariant are_narrowed(choices, old choices)
    invariant if has_runs {
      every left in 0..at - 1 { identical(choices[left], (old choices)[left]) }
    }

    invariant every done in at..choices.size {
      arrivals[done] is not :step or leads_on(choices[done - 1], choices[done], pace.steps_to(done))
    }

    // Dropping dead ends never loses that way.
    invariant if has_runs and not choices.is_empty() {
      is_alive(choices[at - 1], old choices, ends(flips), at - 1, pace)
    }

    if arrivals[at] is :step {
      choices[at - 1] = choices[at - 1].near(choices[at], pace.steps(at))
      proof if has_runs {
        stays_alive(choices[at - 1], choices[at], old choices, ends(flips), at, pace)
      }

      if choices[at - 1].is_empty() { return false }
    } else if arrivals[at] is :flip(start) and pace.speeds is not none {
      choices[start] = choices[start].in_reach(choices[at], pace.reach(start, at))
      if choices[start].is_empty() { return false }
    } else {
      proof if has_runs { starts_alive(old choices, ends(flips), at - 1, pace) }
    }
  }

  true
}

pub spec fn are_narrowed(choices: [PoseSet], before: [PoseSet]) -> Bool {
  are_parts_of(choices, before) and every axis in 0..3 {
    if is_endless(before, axis) { is_endless(choices, axis) }
  }
}
