// With timing, a flip has to fit in a pause. A step keeps to the speeds too, so whatever the gimbal
// can do in a pause, it can do with one flip across all of it.

import ./angles { Point, are_near }
import ./pace { Pace, longest_flip_ms, longest_reach }
import ./poses { PoseSet }
import ./runs
import ./shot { is_step_to }
import ./span { Span }

// A pause's first and last sample, and the poses that the gimbal could have as it begins.
pub data Pause { samples: Span, poses: PoseSet }

// `samples` has those at which the gimbal has no pose left. Each is in a window or ends a pause.
// `pauses` are listed by their last sample.
pub data Blocked { samples: List<Int> = [], pauses: Map<Int, Pause> = Map() }

// Returns the first and last sample of each unbroken series of moves that may be flips.
pub fn find(may_flip: [Bool]) -> List<Span> {
  claim are_in_order(result) and every pause in result { is_free(pause, may_flip) }

  var pauses = List<Span>()
  for at in 1..may_flip.size {
    if not may_flip[at] { continue }
    if pauses.last()?.high == at - 1 {
      pauses[pauses.size - 1].high = at
    } else {
      pauses.push(Span { low: at - 1, high: at })
    }
  }

  pauses
}

// Follows every pose that the gimbal could have, with a flip across each pause. Where none is left,
// it goes on from any pose.
pub fn find_blocked(choices: [PoseSet], may_flip: [Bool], pace: Pace) -> Blocked {
  require may_flip.size == choices.size
  claim runs.are_ascending(result.samples)
  claim every sample in result.samples {
    0 < sample < choices.size and not is_mid_pause(sample, may_flip)
  }

  claim every other: Path {
    if other.gets_through(choices, may_flip, pace) { result.samples.is_empty() }
  }

  var blocked = Blocked {}
  if choices.is_empty() { return blocked }
  var poses = choices[0], last = 0
  for at in 1..choices.size {
    invariant 0 <= last < at and not is_mid_pause(last, may_flip)
    invariant last == at - 1 or (at < choices.size and may_flip[at])
    invariant identical(poses.solutions, choices[last].solutions)
    invariant every sample in blocked.samples {
      0 < sample < at and not is_mid_pause(sample, may_flip)
    }

    invariant every other: Path {
      if other.gets_through(choices, may_flip, pace) {
        blocked.samples.is_empty() and poses.has(other.poses[last])
      }
    }

    if may_flip[at] and may_flip.get(at + 1) == true { continue }
    if may_flip[at] {
      blocked.pauses[at] = Pause { samples: Span { low: last, high: at }, poses }
      poses = choices[at].in_reach(poses, pace.reach(last, at))
    } else {
      poses = choices[at].near(poses, pace.steps(at))
    }

    if poses.is_empty() {
      blocked.samples.push(at)
      poses = choices[at]
    }

    last = at
  }

  blocked
}

// Returns the fewest extra milliseconds that a flip across this pause needs, for steps to go on
// from it to a later sample. It's none if no amount would do.
pub fn Pause.shortfall(self, sample: Int, choices: [PoseSet], pace: Pace) -> Int? {
  goal = walk(choices[sample], sample, @samples.high, choices, pace)
  if goal.is_empty() { return none }

  var too_little = -1, enough = longest_flip_ms
  while enough - too_little > 1 {
    extra = (too_little + enough) / 2
    if goal.in_reach(@poses, pace.reach(@samples.low, @samples.high, extra)).is_empty() {
      too_little = extra
    } else {
      enough = extra
    }
  }

  enough
}

// Returns the poses that steps lead to from these, on the way from one sample to another. That may
// be backward in time.
pub fn walk(take poses: PoseSet, from: Int, to: Int, choices: [PoseSet], pace: Pace) -> PoseSet {
  var at = from
  while at != to and not poses.is_empty() {
    next = at + (to - at).sign()
    poses = choices[next].near(poses, pace.steps(max(at, next)))
    at = next
  }

  poses
}

// A pause has the moves on both sides of this sample, so a flip may pass over it.
pub spec fn is_mid_pause(sample: Int, may_flip: [Bool]) -> Bool {
  0 < sample < may_flip.size - 1 and may_flip[sample] and may_flip[sample + 1]
}

// A pose for each sample, from any plan and not only the one that's chosen.
pub spec data Path { poses: List<Point> }

// Outside the pauses it follows the track by steps, and it gets across each pause in time.
pub spec fn Path.gets_through(self, choices: [PoseSet], may_flip: [Bool], pace: Pace) -> Bool {
  @poses.size == choices.size == may_flip.size
    and (every at, pose in @poses {
      if not is_mid_pause(at, may_flip) { choices[at].has(pose) }
    })
    and (every at in 1..choices.size {
      may_flip[at] or is_step_to(choices, at, @poses[at - 1], @poses[at], pace)
    })
    and every to, b in @poses {
      every from in 0..to {
        if not is_mid_pause(from, may_flip) and not is_mid_pause(to, may_flip) {
          pace.allows(from, @poses[from], to, b) and are_near(@poses[from], b, longest_reach)
        }
      }
    }
}

// The span has at least one move, and each of its moves may be a flip.
pub spec fn is_free(moves: Span, may_flip: [Bool]) -> Bool {
  0 <= moves.low < moves.high < may_flip.size
    and every at in moves.low + 1..=moves.high { may_flip[at] }
}

// No two have a move in common, though one may start at the sample where another ends.
pub spec fn are_in_order(spans: [Span]) -> Bool {
  every i in 0..spans.size {
    every j in 0..i { spans[j].high <= spans[i].low }
  }
}
