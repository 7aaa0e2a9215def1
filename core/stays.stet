// Finds the gimbal's stays at lock, and the track's own angles in those where it goes through.

import ./angles { Pose, degree, half_turn, quarter_turn, separation }
import ./poses { PoseSet }
import ./route { Arrival }
import ./solutions { Solutions }
import ./span { Span }

// Outer angles that are this near to each other are taken to be in the same solution.
const most_turn = 45 * degree

// An unbroken series of samples at lock, with the one before it and the one after, where there are
// any. A flip cuts a series into several stays.
pub data Stay {
  samples: Span,

  // The track's own angles at each of those, in a solution that goes through the lock.
  own: List<Pose>,
}

// Returns the stays of each series in which the track goes through the lock, in order of time.
// `first` is for the track's own first sample, since a start takes its place in `choices`.
pub fn find(first: Solutions?, choices: [PoseSet], arrivals: [Arrival]) -> List<Stay> {
  var stays = List<Stay>(), before = 0
  for at in 0..choices.size {
    after = min(at + 1, choices.size - 1)
    if not own_at(at, first, choices).is_locked {
      before = at
    } else if after == at or not choices[after].solutions.is_locked {
      series = Span { low: before, high: after }
      own = way_through(series, first, choices) else continue
      for samples in cut_at_flips(series, arrivals) {
        stays.push(Stay { samples, own: own[samples.low - before..=samples.high - before] })
      }
    }
  }

  stays
}

fn own_at(sample: Int, first: Solutions?, choices: [PoseSet]) -> Solutions {
  if sample == 0 and first is some(own) { own } else { choices[sample].solutions }
}

// Returns the track's own angles for these samples, if it goes through the lock between their ends.
fn way_through(series: Span, first: Solutions?, choices: [PoseSet]) -> List<Pose>? {
  (entry, exit) = (own_at(series.low, first, choices), own_at(series.high, first, choices))
  far_side = exit.mirror(exit.principal)
  if entry.is_on_lock() or exit.is_on_lock() or outer_move(entry.principal, far_side) > most_turn {
    return none
  }

  var own = List<Pose>(), pose = entry.principal
  for at in series.low..=series.high {
    all = own_at(at, first, choices)
    (near, far) = (all.principal, all.mirror(all.principal))
    pose = if all.is_on_lock() {
      [pose[0], near[1], pose[2]]  // Such a sample has no outer angles of its own.
    } else if outer_move(pose, far) < outer_move(pose, near) {
      far
    } else {
      near
    }

    own.push(pose)
  }

  if pose != far_side { return none }
  own
}

fn outer_move(a: Pose, b: Pose) -> Int { max(separation(a[0], b[0]), separation(a[2], b[2])) }

fn cut_at_flips(series: Span, arrivals: [Arrival]) -> List<Span> {
  var parts = List<Span>()
  for at in series.low..=series.high {
    if arrivals[at] is :mid_flip { continue }
    if arrivals[at] is :step and not parts.is_empty() {
      parts[parts.size - 1].high = at
    } else {
      parts.push(Span.point(at))
    }
  }

  parts
}

// Whether a gimbal that begins the stay at `pose`, which is one of `all`, is in the other solution
// from `own`. One that has drifted may be on the wrong side of the lock, so its third axis comes
// first.
pub fn Stay.is_mirrored_by(self, pose: Pose, all: Solutions) -> Bool {
  turned = separation(pose[2], @own[0][2])
  if all.is_on_lock() or min(turned, half_turn - turned) <= most_turn {
    return turned > quarter_turn
  }

  not all.share_side(pose[1], @own[0][1])
}

// Returns those of a sample's poses that are on the track's side of the lock, in one solution.
pub fn Stay.on_side(self, poses: PoseSet, sample: Int, is_mirrored: Bool) -> PoseSet {
  own = @own[sample - @samples.low]
  poses.on_side(if is_mirrored { poses.solutions.mirror(own)[1] } else { own[1] })
}
