// Schedules flips for a gimbal with no timing. Each takes one move, and is known by the sample that
// it arrives at. Flips that have to keep to the speeds are scheduled in timed.stet.

import ./pace { Pace }
import ./poses { PoseSet }
import ./runs { Route, are_ascending, run_end, runs_through }
import ./shot { are_usable }

// `blocked` has the samples that can only be reached by a flip that isn't allowed.
pub data Schedule { flips: List<Int>, blocked: List<Int> }

// Follows all the possible poses until none is left, and then goes back to the last chance to flip.
// A flip may end on any pose, so no earlier one could have got further. Each sample is visited at
// most twice.
pub fn schedule(choices: [PoseSet], may_flip: [Bool], pace: Pace) -> Schedule {
  proved require pace.times.size == choices.size and are_usable(choices)
  require may_flip.size == choices.size
  claim if result.blocked.is_empty() { runs_through(choices, result.flips, choices.size, pace) }
  claim every flip in result.flips { 0 < flip < choices.size and may_flip[flip] }
  claim every sample in result.blocked { 0 < sample < choices.size and not may_flip[sample] }
  claim are_ascending(result.flips) and are_ascending(result.blocked)
  claim every other: Route {
    if other.fits(choices, pace) { beats(result.flips, result.blocked, other, may_flip) }
  }

  var flips = List<Int>(), blocked = List<Int>()
  var start = 0
  while start < choices.size {
    invariant (every flip in flips { flip <= start })
      and every sample in blocked { sample <= start }
    invariant if blocked.is_empty() {
      (start == 0 or flips.has(start)) and runs_through(choices, flips, start, pace)
    }

    end = run_end(choices, start, pace)
    if end == choices.size { break }
    if may_flip[start + 1..=end].find_last_where(allowed => allowed) is some(offset) {
      start += 1 + offset
      flips.push(start)
    } else {
      // The search carries on, so that one report can name every window that's in trouble.
      prove every other: Route {
        if other.fits(choices, pace) { is_caught(other.flips, end, may_flip) }
      }

      start = end
      blocked.push(end)
    }
  }

  Schedule { flips, blocked }
}

pub spec fn are_allowed(flips: [Int], may_flip: [Bool]) -> Bool {
  every flip in flips { 0 < flip < may_flip.size and may_flip[flip] }
}

// `other` has at least as many flips, and each comes no later than its counterpart here.
pub spec fn are_no_worse(flips: [Int], other: [Int]) -> Bool {
  flips.size <= other.size and every i, flip in flips { other[i] <= flip }
}

// One of the flips is among the moves that lead up to this sample with no chance to flip.
pub spec fn is_caught(flips: [Int], sample: Int, may_flip: [Bool]) -> Bool {
  sample < may_flip.size and any flip in flips {
    0 < flip <= sample and every at in flip..=sample { not may_flip[at] }
  }
}

// The other route is caught wherever this schedule is blocked. If it's never caught, it has no
// fewer flips, and no later ones.
pub spec fn beats(flips: [Int], blocked: [Int], other: Route, may_flip: [Bool]) -> Bool {
  (every sample in blocked { is_caught(other.flips, sample, may_flip) })
    and if are_allowed(other.flips, may_flip) { are_no_worse(flips, other.flips) }
}
