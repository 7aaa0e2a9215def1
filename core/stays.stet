// Finds the gimbal's stays at lock, and the track's own angles in those where it goes through.

import ./angles { Pose, degree, half_turn, quarter_turn, separation, turn }
import ./course { Arrival, Course }
import ./pace { longest_reach }
import ./poses { PoseSet }
import ./shot { Shot }
import ./solutions { Solutions }
import ./span { Span }

// Outer angles that are this near to each other are taken to be in the same solution.
const most_turn = 45 * degree

// An unbroken series of samples at lock, with the one before it and the one after, where there are
// any. A flip cuts a series into several stays.
pub data Stay {
  samples: Span,

  // The track's own angles at each of those, in a solution that goes through the lock. It's empty
  // if the track doesn't go through in this series.
  own: List<Pose>,

  // The number of the first stay that's cut from the same series.
  first_of_series: Int,
}

pub fn Stay.goes_through(self) -> Bool { not @own.is_empty() }

// Returns the stays in order of time.
pub fn find(course: Course) -> List<Stay> {
  var stays = List<Stay>(), before = 0
  for at in 0..course.size() {
    after = min(at + 1, course.size() - 1)
    if not course.shot.track_at(at).is_at_lock {
      before = at
    } else if after == at or not course.shot.track_at(after).is_at_lock {
      series = Span { low: before, high: after }
      (angles_through, first_of_series) = (own_angles_through(series, course.shot), stays.size)
      for samples in cut_at_flips(series, course.arrivals) {
        own: List<Pose> = if angles_through is some(all) {
          all[samples.low - before..=samples.high - before]
        } else {
          []
        }

        stays.push(Stay { samples, own, first_of_series })
      }
    }
  }

  stays
}

// Returns the track's own angles for these samples, if it goes through the lock between their ends.
fn own_angles_through(series: Span, shot: Shot) -> List<Pose>? {
  (entry, exit) = (shot.track_at(series.low), shot.track_at(series.high))
  far_side = exit.mirror(exit.principal)
  if entry.is_on_lock() or exit.is_on_lock() or outer_move(entry.principal, far_side) > most_turn {
    return none
  }

  var own = List<Pose>(), pose = entry.principal
  for at in series.low..=series.high {
    all = shot.track_at(at)
    (near, far) = (all.principal, all.mirror(all.principal))
    pose = if all.is_on_lock() {
      [pose[0], near[1], pose[2]]  // Such a sample has no outer angles of its own.
    } else if outer_move(pose, far) < outer_move(pose, near) {
      far
    } else {
      near
    }

    own.push(pose)
  }

  if pose == far_side { return own }

  // The track has gone around the lock, and not over it. So we cross next to the nearest sample, on
  // the move that turns further around.
  crossing = List.filled_by(own.size - 1, at => at + 1).min_by(at => {
    clearances = [at - 1, at].map(end => shot.track_at(series.low + end).clearance())
    (min(clearances[0], clearances[1]), -outer_move(own[at - 1], own[at]))
  }) else panic("the ends are different samples")

  for at in crossing..own.size { own[at] = shot.track_at(series.low + at).mirror(own[at]) }

  own
}

fn outer_move(a: Pose, b: Pose) -> Int { max(separation(a[0], b[0]), separation(a[2], b[2])) }

fn cut_at_flips(series: Span, arrivals: [Arrival]) -> List<Span> {
  var parts = List<Span>()
  for at in series.low..=series.high {
    if arrivals[at] is :mid_flip { continue }
    if arrivals[at] is :step and not parts.is_empty() {
      parts[parts.size - 1].high = at
    } else {
      parts.push(Span.point(at))
    }
  }

  parts
}

// Returns the `poses` of one sample that are in line with some of the `others`, in the same stay.
// Once the first axis has taken the spin, neither outer axis has over a quarter of a turn to go.
pub fn in_line(poses: PoseSet, at: Int, others: PoseSet, other_at: Int, course: Course) -> PoseSet {
  spun = others.shifted([spin(other_at, at, course), 0, 0])
  poses.in_reach(spun, [quarter_turn, longest_reach, quarter_turn])
}

// Returns how far the first axis turns from one sample of a stay to another, with the third still.
fn spin(from: Int, to: Int, course: Course) -> Int {
  var total = 0
  for at in min(from, to)..max(from, to) {
    (here, next) = (course.poses(at).solutions, course.poses(at + 1).solutions)
    slope = if here.is_at_lock { here.slope } else { next.slope }
    move = next.principal[0] - here.principal[0] - slope * (next.principal[2] - here.principal[2])
    total += (move + half_turn).floor_mod(turn) - half_turn
  }

  total * (to - from).sign()
}

// Whether the route begins this stay in the other solution from `own`. A gimbal that has drifted
// may be on the wrong side of the lock, so its third axis comes first.
pub fn Stay.is_mirrored_in(self, poses: [Pose], course: Course) -> Bool {
  (pose, all) = (poses[@samples.low], course.poses(@samples.low).solutions)
  turned = separation(pose[2], @own[0][2])
  if all.is_on_lock() or min(turned, half_turn - turned) <= most_turn {
    return turned > quarter_turn
  }

  not all.share_side(pose[1], @own[0][1])
}

// Returns those of the first sample's poses that begin the stay in one solution, on its side of the
// lock. If `is_close`, their third axis is near the track's too.
pub fn Stay.entering(self, poses: PoseSet, is_mirrored: Bool, is_close: Bool) -> PoseSet {
  own = PoseSet.parked(
    poses.solutions,
    @own_at(@samples.low, poses.solutions, is_mirrored),
    [none; 3],
  )

  // Any further, and the third axis is within `most_turn` of the other solution's. Then
  // `is_mirrored_in` would take the pose for that one, whichever side it's on.
  furthest = if is_close { most_turn } else { half_turn - most_turn - 1 }
  @on_side(poses, @samples.low, is_mirrored).in_reach(own, [half_turn, half_turn, furthest])
}

// Returns those of a sample's poses that are on the track's side of the lock, in one solution.
pub fn Stay.on_side(self, poses: PoseSet, sample: Int, is_mirrored: Bool) -> PoseSet {
  poses.on_side(@own_at(sample, poses.solutions, is_mirrored)[1])
}

// Returns the track's own middle angle at each of the stay's samples, in one solution.
pub fn Stay.sides(self, is_mirrored: Bool, course: Course) -> List<Int> {
  List.filled_by(@own.size, offset => {
    sample = @samples.low + offset
    @own_at(sample, course.poses(sample).solutions, is_mirrored)[1]
  })
}

fn Stay.own_at(self, sample: Int, all: Solutions, is_mirrored: Bool) -> Pose {
  own = @own[sample - @samples.low]
  if is_mirrored { all.mirror(own) } else { own }
}
