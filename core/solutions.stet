// The poses that give an orientation, whatever the gimbal's limits.
//
// An orientation is at lock if it's within half the lock tolerance of one. It's then either on the
// lock, or beside it. moves.stet has a much wider test, for being near the lock.

part proofs/solutions

import extra/space
import ./angles { Point, Pose, Steps, half_turn, is_whole_turns, point, quarter_turn, signed, turn }

// A pose counts as exact if it points the camera this near to the orientation. That's enough for
// the rounding of 32-bit floats, whatever the lock tolerance is.
const most_exact_drift = angles.degree / 10_000

// A move that keeps to one side of the lock is plain if an outer axis turns no more than this. A
// plain move is never a change of solution.
const most_plain_turn = 45 * angles.degree

// Away from gimbal lock there are two solutions, `principal` and its `mirror`, and any axis may add
// whole turns. At lock the outer axes turn about the same line, so they may also slide: the first
// moves by any amount, and the third by `slope` times that.
pub type Solutions {
  pub readonly principal: Pose,
  pub readonly lock_angle: Int,  // The middle axis's angle at the nearest lock.
  pub readonly slope: Int,
  pub readonly is_at_lock: Bool,
}
  claim @slope == 1 or @slope == -1

// `orientation` has to be normalized. It counts as at lock if no slide would take the camera
// further than `tolerance` from it.
pub fn solve(orientation: space.Quat<F64>, order: space.EulerOrder, tolerance: Int) -> Solutions {
  claim is_nearest_lock(result.lock_angle, order, result.principal[1])

  (first, middle, third) = orientation.to_euler(order)
  principal = [angles.from_radians(first), angles.from_radians(middle), angles.from_radians(third)]
  from_principal(principal, order, tolerance)
}

// Returns the solutions for the orientation that `pose` gives. It uses no floats, so `pose` is
// exactly one of them, however many turns it has.
pub fn of_pose(pose: Pose, order: space.EulerOrder, tolerance: Int) -> Solutions {
  claim result.has(point(pose))
  claim is_nearest_lock(result.lock_angle, order, result.principal[1])

  // The principal solution has its middle axis between the two locks.
  low_lock = if order.repeats { 0 } else { -quarter_turn }
  past_lock = (pose[1].floor_mod(turn) - low_lock).floor_mod(turn)
  (first, third) = (pose[0].floor_mod(turn), pose[2].floor_mod(turn))
  principal = if past_lock <= half_turn {
    [first, low_lock + past_lock, third]
  } else {
    [first - half_turn, low_lock + turn - past_lock, third - half_turn]
  }

  from_principal(principal, order, tolerance)
}

fn from_principal(principal: Pose, order: space.EulerOrder, tolerance: Int) -> Solutions {
  lock_angle = nearest_lock(order, principal[1])
  slope = if are_outer_axes_aligned(order, lock_angle) { -1 } else { 1 }

  // Sliding takes the camera around a circle whose radius is its distance from the lock.
  is_at_lock = 2 * (principal[1] - lock_angle).abs() <= tolerance
  Solutions { principal, lock_angle, slope, is_at_lock }
}

// Returns how far from `orientation`, which has to be normalized, this pose points the camera.
pub fn pointing_error(pose: Pose, order: space.EulerOrder, orientation: space.Quat<F64>) -> Int {
  [first, middle, third] = pose
  given = space.Quat.from_euler(
    order,
    angles.to_radians(first),
    angles.to_radians(middle),
    angles.to_radians(third),
  )
  angles.from_radians(orientation.inverse().times(given).to_rotation_vector().length())
}

// An order has two locks, and the middle axis is no nearer to the other one than to `lock`.
pub spec fn is_nearest_lock(lock: Int, order: space.EulerOrder, middle: Int) -> Bool {
  low = if order.repeats { 0 } else { -quarter_turn }
  high = low + half_turn
  (lock == low or lock == high)
    and every other in [low, high] { (middle - lock).abs() <= (middle - other).abs() }
}

fn nearest_lock(order: space.EulerOrder, middle: Int) -> Int {
  if order.repeats {
    return if middle < quarter_turn { 0 } else { half_turn }
  }

  if middle < 0 { -quarter_turn } else { quarter_turn }
}

// Whether the outer axes point the same way at this lock, and not opposite ways.
fn are_outer_axes_aligned(order: space.EulerOrder, lock_angle: Int) -> Bool {
  if order.repeats { return lock_angle == 0 }
  is_cyclic = order.second == (order.first + 1) % 3
  is_cyclic == (lock_angle > 0)
}

// Returns how far the middle axis is from the nearest lock.
pub fn Solutions.clearance(self) -> Int { (@principal[1] - @lock_angle).abs() }

// Returns about how far `pose`, which is one of these, points the camera from the orientation.
// That's the arc of its slide, up to the width of the circle.
pub fn Solutions.drift(self, pose: Pose) -> Int {
  @clearance() * min(angles.separation(0, @slide_back(pose)), 2 * angles.radian) / angles.radian
}

// Returns the slide that takes `pose`, which is one of these, to the solution on its side of the
// lock.
pub fn Solutions.slide_back(self, pose: Pose) -> Int {
  solution = if (pose[1] - @principal[1]) % turn == 0 { @principal } else { @mirror(@principal) }
  (solution[0] - pose[0]).floor_mod(turn)
}

pub fn Solutions.is_exact(self, pose: Pose) -> Bool { @drift(pose) <= most_exact_drift }

// Whether it's at lock, but far enough from it that sliding makes the camera drift. Then some of
// these poses aren't exact, and are only allowed by the lock tolerance.
pub fn Solutions.is_beside_lock(self) -> Bool {
  @is_at_lock and 2 * @clearance() > most_exact_drift
}

// Whether it's at lock, and so near that it's on neither side.
pub fn Solutions.is_on_lock(self) -> Bool { @is_at_lock and not @is_beside_lock() }

// Whether two angles of the middle axis are on the same side of the lock.
pub fn Solutions.share_side(self, a: Int, b: Int) -> Bool {
  ((a - @lock_angle).floor_mod(turn) < half_turn) == ((b - @lock_angle).floor_mod(turn) < half_turn)
}

// Returns the least that the middle axis has to move, if it has no limits and may change solution.
pub fn Solutions.middle_move(self, next: Solutions) -> Int {
  proved require share_locks(self, next)
  claim every step: Int { middle_keeps_up(self, next, step) == (result <= step) } by {
    middle_move_is_least(self, next, result, step)
  }

  mirrored = next.mirror(next.principal)
  min(
    angles.separation(@principal[1], next.principal[1]),
    angles.separation(@principal[1], mirrored[1]),
  )
}

// Returns the other solution for the same orientation as `pose`.
pub fn Solutions.mirror(self, pose: Pose) -> Pose {
  [pose[0] + half_turn, 2 * @lock_angle - pose[1], pose[2] + half_turn]
}

// Whether the move from `a` to `b` changes solution. They're poses of `from` and of `to`.
pub fn is_switch(from: Solutions, a: Pose, to: Solutions, b: Pose) -> Bool {
  claim result == switches(from, point(a), to, point(b))

  angles.pose_separation(a, to.mirror(b)) < angles.pose_separation(a, b)
    and not is_plain(from, a, to, b)
}

pub fn is_plain(from: Solutions, a: Pose, to: Solutions, b: Pose) -> Bool {
  claim result == is_plain_move(from, point(a), to, point(b))

  if from.is_at_lock or to.is_at_lock { return false }
  to.share_side(a[1], b[1])
    and min(angles.separation(a[0], b[0]), angles.separation(a[2], b[2])) <= most_plain_turn
}

// Distance alone would take a long pan with a little roll for a change of solution.
pub spec fn switches(from: Solutions, a: Point, to: Solutions, b: Point) -> Bool {
  opaque
  to.has_nearer(a, b) and not is_plain_move(from, a, to, b)
}

// A move to `to`, which is one of these solutions, passes over a nearer one.
pub spec fn Solutions.has_nearer(self, from: Point, to: Point) -> Bool {
  opaque
  angles.distance(from, @mirrored(to)) < angles.distance(from, to)
}

// Both ends of the move are off the lock and on one side of it, and one outer axis turns no more
// than 45 degrees. Whole turns don't count.
pub spec fn is_plain_move(from: Solutions, a: Point, to: Solutions, b: Point) -> Bool {
  opaque
  not from.is_at_lock
    and not to.is_at_lock
    and to.is_above_lock(a.middle) == to.is_above_lock(b.middle)
    and min(angles.shorter_way(b.first - a.first), angles.shorter_way(b.third - a.third))
      <= 45 * angles.degree
}

// The two locks are half a turn apart, so they cut the middle axis's circle in two.
spec fn Solutions.is_above_lock(self, middle: Int) -> Bool {
  (middle - @lock_angle).floor_mod(turn) < half_turn
}

// Whether the gimbal can go from `a` to `b` without a flip. They're poses of `from` and of `to`.
pub spec fn is_step(from: Solutions, a: Point, to: Solutions, b: Point, steps: Steps) -> Bool {
  angles.are_within(a, b, steps)
    and angles.are_near(a, b, half_turn)
    and (from.is_at_lock or to.is_at_lock or not switches(from, a, to, b))
    and (from.is_at_lock == to.is_at_lock
      or min((a.first - b.first).abs(), (a.third - b.third).abs()) <= 45 * angles.degree)
}

// Whether motors with no limits are fast enough to go from one to the other.
pub spec fn can_keep_up(from: Solutions, to: Solutions, steps: Steps) -> Bool {
  any a: Point {
    any b: Point {
      from.has(a)
        and to.has(b)
        and angles.are_within(a, b, steps)
        and angles.are_near(a, b, half_turn)
    }
  }
}

// With no limits, some pose of each has the middle axis within a step of the other's.
pub spec fn middle_keeps_up(from: Solutions, to: Solutions, max_step: Int) -> Bool {
  any a: Point {
    any b: Point {
      from.has(a) and to.has(b) and (a.middle - b.middle).abs() <= max_step
    }
  }
}

// Their locks are the same, or half a turn apart, as they are for any two samples of one gimbal.
pub spec fn share_locks(a: Solutions, b: Solutions) -> Bool {
  is_whole_turns(2 * (a.lock_angle - b.lock_angle))
}

// Whether this pose gives the orientation.
pub spec fn Solutions.has(self, pose: Point) -> Bool {
  @comes_from(point(@principal), pose) or @comes_from(@mirrored(point(@principal)), pose)
}

// Whether whole turns, and at lock a slide, can take `base` to `pose`.
pub spec fn Solutions.comes_from(self, base: Point, pose: Point) -> Bool {
  slide = (pose.first - base.first).floor_mod(turn)
  (@is_at_lock or slide == 0)
    and is_whole_turns(pose.middle - base.middle)
    and is_whole_turns(pose.third - base.third - signed(@slope, slide))
}

pub spec fn Solutions.mirrored(self, pose: Point) -> Point {
  Point {
    first: pose.first + half_turn,
    middle: 2 * @lock_angle - pose.middle,
    third: pose.third + half_turn,
  }
}
