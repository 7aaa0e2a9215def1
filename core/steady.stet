// Finds the steady poses, from which the gimbal can follow the track exactly, with its third axis
// still except in a flip. The lock tolerance allows others that drift off the track, and those are
// often nearer.

import ./angles { Steps }
import ./course { Course }
import ./poses { PoseSet }

// Returns each sample's steady poses. They last at least to the end of the stay, when the gimbal is
// off the lock or flips, and further if any do. A sample off the lock is left out if any of its
// poses will do, and so is every sample of a track that's never beside the lock.
pub fn find(course: Course) -> Map<Int, PoseSet> {
  claim every at, poses in result { is_among(poses, course, at) }

  var steady = Map<Int, PoseSet>()
  if not course.has_sample_beside_lock() { return steady }
  var next = course.size() - 1
  var for_the_stay = course.poses(next).exact()
  if for_the_stay.solutions.is_at_lock { steady[next] = for_the_stay }
  for at in reverse 0..next {
    invariant is_among(for_the_stay, course, next)
    invariant every done, poses in steady { is_among(poses, course, done) }

    if course.arrivals[at] is :mid_flip { continue }
    all = course.poses(at)
    steps_next = course.arrivals[next] is :step
    for_the_stay = if steps_next and all.solutions.is_at_lock {
      still_before(for_the_stay, all, course.steps(next))
    } else {
      all.exact()
    }

    // Without timing a flip may end on any pose, so it makes no difference where it starts.
    var poses = copy for_the_stay
    if steady.get(next) is some(ahead) and (steps_next or course.shot.pace.speeds is not none) {
      for_longer = if steps_next {
        still_before(ahead, all, course.steps(next))
      } else {
        all.in_reach(ahead, course.shot.pace.reach(at, next)).exact()
      }

      if not for_longer.is_empty() { poses = for_longer }
    }

    if all.solutions.is_at_lock or poses != all { steady[at] = poses }
    next = at
  }

  steady
}

// Returns the exact poses of `choice` that lead to some pose of `ahead` with the third axis still.
fn still_before(ahead: PoseSet, choice: PoseSet, steps: Steps) -> PoseSet {
  proved require angles.are_steps(steps)
  claim result.is_part_of(choice)
  claim every axis in 0..3 {
    if choice.is_endless(axis) and ahead.is_endless(axis) { result.is_endless(axis) }
  }

  choice.near(ahead, [steps[0], steps[1], 0]).exact()
}

// They're some of this sample's poses, and are endless on each axis that the gimbal is.
pub spec fn is_among(poses: PoseSet, course: Course, sample: Int) -> Bool {
  0 <= sample < course.size()
    and poses.is_part_of(course.poses(sample))
    and course.keeps_endless(poses)
}
