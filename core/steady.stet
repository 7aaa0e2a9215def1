// Keeps the gimbal on the track with its third axis still, wherever it can be. The lock tolerance
// allows poses that drift off the track, and those are often nearer, but they're a last resort.

import ./angles { Pose, Steps }
import ./course { Course }
import ./poses { PoseSet }
import ./shot { is_endless }
import ./solutions { Solutions }

// Returns each sample's poses from which the gimbal can follow the track exactly, with its third
// axis still except in a flip. They last at least until it's off the lock or flips, and further if
// any do. A sample off the lock is left out if any of its poses will do, and so is every sample of
// a track that can't drift.
pub fn find(course: Course) -> Map<Int, PoseSet> {
  claim every at, poses in result { is_among(poses, course, at) }

  var lasting = Map<Int, PoseSet>()
  if not course.can_drift() { return lasting }
  var next = course.size() - 1
  var through_lock = course.poses(next).exact()
  if through_lock.solutions.is_locked { lasting[next] = through_lock }
  for at in reverse 0..next {
    invariant is_among(through_lock, course, next)
    invariant every done, poses in lasting { is_among(poses, course, done) }

    if course.arrivals[at] is :mid_flip { continue }
    choice = course.poses(at)
    is_step = course.arrivals[next] is :step
    through_lock = if is_step and choice.solutions.is_locked {
      still_before(through_lock, choice, course.steps(next))
    } else {
      choice.exact()
    }

    // Without timing a flip may end on any pose, so it makes no difference where it starts.
    var poses = copy through_lock
    if lasting.get(next) is some(ahead) and (is_step or course.pace.speeds is not none) {
      further = if is_step {
        still_before(ahead, choice, course.steps(next))
      } else {
        choice.in_reach(ahead, course.pace.reach(at, next)).exact()
      }

      if not further.is_empty() { poses = further }
    }

    if choice.solutions.is_locked or poses != choice { lasting[at] = poses }
    next = at
  }

  lasting
}

// Returns the exact poses of `choice` that lead to some pose of `ahead` with the third axis still.
fn still_before(ahead: PoseSet, choice: PoseSet, steps: Steps) -> PoseSet {
  proved require angles.are_steps(steps)
  claim result.is_part_of(choice)
  claim every axis in 0..3 {
    if choice.is_endless(axis) and ahead.is_endless(axis) { result.is_endless(axis) }
  }

  choice.near(ahead, [steps[0], steps[1], 0]).exact()
}

// Returns the pose to begin with, or to end a flip on. It's in each of the `wishes` in turn, where
// that leaves any. Of those it's the nearest to `from`, unless the other side of the lock is exact
// with the same third angle.
pub fn enter(poses: PoseSet, wishes: [PoseSet], from: Pose) -> Pose? {
  claim (result is none) == poses.is_empty()
  claim if result is some(pose) {
    poses.has(angles.point(pose)) and every axis in 0..3 {
      if poses.is_endless(axis) and is_endless(wishes, axis) {
        (pose[axis] - from[axis]).abs() <= angles.half_turn
      }
    }
  }

  var best = poses
  for wish in wishes {
    invariant best.is_part_of(poses) and best.is_empty() == poses.is_empty()
    invariant every axis in 0..3 {
      if poses.is_endless(axis) and is_endless(wishes, axis) { best.is_endless(axis) }
    }

    both = best.among(wish)
    if not both.is_empty() { best = both }
  }

  nearest = try best.nearest(from)
  nearest_exact(best, from, nearest[2]) else nearest
}

// Returns one of the `steps` from `pose`, which is one of `from`, that's exact and leaves the third
// axis still. But a gimbal that has drifted only jumps back to the track to stay there.
pub fn exact_step(steps: PoseSet, from: Solutions, pose: Pose, lasting: read PoseSet?) -> Pose? {
  claim if result is some(next) { steps.has(angles.point(next)) }

  if lasting is some(poses) and nearest_exact(steps.among(poses), pose, pose[2]) is some(next) {
    return next
  }

  if from.is_exact(pose) { nearest_exact(steps, pose, pose[2]) } else { none }
}

// Returns one of the `steps` from `pose`, which is one of `from`, with little movement.
pub fn short_step(steps: PoseSet, from: Solutions, pose: Pose) -> Pose? {
  claim (result is none) == steps.is_empty()
  claim if result is some(next) { steps.has(angles.point(next)) }

  // A very long step may have a choice of sides, and crossing the lock can be the shorter way.
  try steps.candidates(pose).min_by(next => {
    (not solutions.is_plain(from, pose, steps.solutions, next), angles.effort(pose, next))
  })
}

// Returns an exact pose that has the third axis at `third`, if it finds one. Right beside the lock
// both sides count as exact, so the one that points better comes first, and then the nearer.
fn nearest_exact(poses: PoseSet, target: Pose, third: Int) -> Pose? {
  claim if result is some(pose) { poses.has_beside(pose, target) }

  exact =
    poses.candidates(target).filter(pose => pose[2] == third and poses.solutions.is_exact(pose))
  try exact.min_by(pose => (poses.solutions.drift(pose), angles.effort(target, pose)))
}

// They're some of this sample's poses, and are endless on each axis that the gimbal is.
pub spec fn is_among(poses: PoseSet, course: Course, sample: Int) -> Bool {
  0 <= sample < course.size()
    and poses.is_part_of(course.poses(sample))
    and course.keeps_endless(poses)
}
