// What it means when a move between two samples is longer than the maximum step.

import ./angles { Point, Pose, Steps, are_near, degree, half_turn, point }
import ./poses { Limits, PoseSet }
import ./solutions { Solutions }

// Within this of a lock, the first axis may have to turn twice as fast as the camera, or more.
const near_lock = 30 * degree

pub type FlipKind =
  | other_solution  // The outer axes go half a turn, and the middle one goes across the lock.
  | unwind          // An axis goes the long way around, to stay within its limits.
  | swing           // The outer axes have to hurry, because the track is near the lock.
  | reposition      // The same, but away from the lock.

// `from` has to be one of `leaving`, and `to` one of `arriving`.
pub fn flip_kind(from: Pose, to: Pose, leaving: Solutions, arriving: Solutions) -> FlipKind {
  claim is_kind(result, point(from), point(to), leaving, arriving)
  claim if solutions.is_plain_move(leaving, point(from), arriving, point(to)) {
    result is not :other_solution
  }

  if solutions.is_switch(leaving, from, arriving, to) { return :other_solution }
  if [0, 1, 2].any(axis => (to[axis] - from[axis]).abs() > half_turn) { return :unwind }
  if [leaving, arriving].any(end => end.is_at_lock or end.clearance() <= near_lock) {
    :swing
  } else {
    :reposition
  }
}

// Whether the track outruns the motors, through no fault of the limits or the lock. Calling such a
// move a flip would only hide that.
pub fn is_too_fast(from: Solutions, to: Solutions, steps: Steps) -> Bool {
  proved require angles.are_steps(steps) and solutions.share_locks(from, to)
  claim result == outruns(from, to, steps)

  is_near = min(from.clearance(), to.clearance()) <= near_lock
  if is_near and from.middle_move(to) <= steps[1] { return false }

  endless: Limits = [none, none, none]
  not PoseSet.within(to, endless)
    .comes_within(PoseSet.within(from, endless), angles.capped(steps, half_turn))
}

pub spec fn is_kind(
  kind: FlipKind,
  from: Point,
  to: Point,
  leaving: Solutions,
  arriving: Solutions,
) -> Bool {
  switches = solutions.switches(leaving, from, arriving, to)
  match kind {
    :other_solution => switches
    :unwind => not switches and not are_near(from, to, half_turn)
    :swing | :reposition => not switches
      and are_near(from, to, half_turn)
      and (kind is :swing) == any end in [leaving, arriving] { end.is_at_lock or is_near_lock(end) }
  }
}

// The motors are too slow, whatever their limits, and the lock isn't to blame.
pub spec fn outruns(from: Solutions, to: Solutions, steps: Steps) -> Bool {
  not solutions.can_keep_up(from, to, steps)
    and not ((is_near_lock(from) or is_near_lock(to))
      and solutions.middle_keeps_up(from, to, steps[1]))
}

pub spec fn is_near_lock(all: Solutions) -> Bool {
  (all.principal[1] - all.lock_angle).abs() <= 30 * degree
}
