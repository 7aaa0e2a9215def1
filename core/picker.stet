// Picks each sample's pose in turn. The flips are settled and any pose that's left will do, so this
// is only about which is best. It's the one place that says which wins.
//
// Where the plan begins or a flip ends, these count, and an earlier one outranks all later ones:
//   1. The pose is steady: from there the gimbal can follow the track exactly (steady.stet).
//   2. It's an aim: from there the gimbal can go through the lock later (aims.stet).
//   3. Partway through the lock, it keeps the solution that the gimbal went in with.
//   4. If the gimbal is to go through the lock, it's exact.
//   5. It's the nearest.
// With timing, the flip has to be able to get there. If no sample is beside the lock, only the last
// of those counts for the plan's first pose.
//
// For a step, these count:
//   1. It's exact, leaves the third axis still, and ends on a steady pose.
//   2. It's exact, leaves the third axis still, and starts from an exact pose.
//   3. It keeps to the gimbal's way through the stay at lock that it's in (ways.stet).
//   4. On that way, it's on the track's side of the lock.
//   5. It keeps to its own side of the lock, and then is the least movement.

import ./aims { Aims }
import ./angles { Pose, half_turn, point }
import ./course { Course }
import ./poses { PoseSet }
import ./shot { is_step_to }
import ./solutions
import ./stays { Stay }
import ./steady
import ./ways { Way }

pub type Picker {
  pub readonly course: Course,
  steady: Map<Int, PoseSet>,
  stays: List<Stay>,
  aims: Aims,

  // `way` is for the stay numbered `current`, and is none if any step will do there.
  current: Int? = none,
  way: Way? = none,
}
  claim @aims.suit(@course)
  claim every at, poses in @steady { steady.is_among(poses, @course, at) }

pub fn Picker.new(course: Course) -> Picker {
  claim identical(result.course, course)

  all_stays = stays.find(course)
  Picker {
    course,
    steady: steady.find(course),
    aims: aims.find(all_stays, course),
    stays: all_stays,
  }
}

// Returns the pose for the sample after `path`, where the plan begins or a flip ends. `from` is the
// pose to keep near.
pub fn Picker.land(self, path: [Pose], from: Pose) -> Pose? {
  require path.size < @course.size()
  claim if @course.timed_flip_to(path.size) is none { result is not none }
  claim if result is some(pose) { @is_landing(pose, @course.poses(path.size), path.size, from) }

  at = path.size
  if @steady.get(at) is some(steady) and @land_in_time(steady, path, from) is some(pose) {
    return pose
  }

  @land_in_time(@course.poses(at), path, from)
}

// Returns the best of the `poses` that the motors can get to in the time that the flip has.
fn Picker.land_in_time(self, poses: PoseSet, path: [Pose], from: Pose) -> Pose? {
  proved require steady.is_among(poses, @course, path.size)
  claim if @course.timed_flip_to(path.size) is none { (result is none) == poses.is_empty() }
  claim if result is some(pose) { @is_landing(pose, poses, path.size, from) }

  // Ties are settled as they are without timing, unless the speeds rule that out.
  best = try @best_landing(poses, path, from)
  start = @course.timed_flip_to(path.size) else return best
  var reach = @course.shot.pace.reach(start, path.size)
  if [0, 1, 2].all(axis => (i128(best[axis]) - from[axis]).abs() <= reach[axis]) { return best }

  // An endless axis never has to go the long way around.
  for axis in 0..3 {
    if @course.shot.limits[axis] is none { reach[axis] = min(reach[axis], half_turn) }
  }

  @best_landing(poses.in_reach(@course.poses(start).only(from), reach), path, from)
}

// This is 2 to 5 of the first list.
fn Picker.best_landing(self, take poses: PoseSet, path: [Pose], from: Pose) -> Pose? {
  claim (result is none) == poses.is_empty()
  claim if result is some(pose) {
    poses.has(point(pose)) and every axis in 0..3 {
      if poses.is_endless(axis) and @course.shot.limits[axis] is none {
        (pose[axis] - from[axis]).abs() <= half_turn
      }
    }
  }

  at = path.size
  var best = poses

  // If the tolerance plays no part, the plan just begins near zero.
  if @aims.bear_on(at) and (at > 0 or @course.has_sample_beside_lock()) {
    if @aims.poses.get(at) is some(aim) { best = prefer(best, aim) }
    if @in_same_solution(path) is some(same) { best = prefer(best, same) }

    // From the track's own angles, the outer axes have the least to line up.
    best = prefer(best, @course.poses(at).exact())
  }

  // The other side of the lock is better than the nearest pose, if it's exact with that third
  // angle.
  nearest = try best.nearest(from)
  nearest_exact(best, from, nearest[2]) else nearest
}

// Returns the poses that keep the solution, if a flip after `path` ends partway through the lock.
// In the other one, the middle axis wouldn't have gone through.
fn Picker.in_same_solution(self, path: [Pose]) -> PoseSet? {
  claim if result is some(poses) { @course.keeps_endless(poses) }

  stay = @stays[try @aims.passable.get(path.size)]
  entry = @stays[stay.first_of_series]
  if entry.samples.low >= path.size { return none }
  stay.entering(@course.poses(path.size), entry.is_mirrored_in(path, @course), is_close: true)
}

// Returns the pose that the step from the end of `path` goes to.
pub fn Picker.step(edit self, path: [Pose]) -> Pose {
  proved require 0 < path.size < @course.size() and @course.arrivals[path.size] is :step
  proved require @course.poses(path.size - 1).has(point(path[path.size - 1]))
  claim @course.poses(path.size).has(point(result))
  claim is_step_to(
    @course.shot.choices,
    path.size,
    point(path[path.size - 1]),
    point(result),
    @course.shot.pace,
  )

  (at, from) = (path.size, path[path.size - 1])
  (leaving, steps) = (@course.poses(at - 1).solutions, @course.steps_from(from, at))
  if @steady.get(at) is some(steady)
      and nearest_exact(steps.among(steady), from, from[2]) is some(pose) {
    return pose
  }

  // A gimbal that has drifted only jumps back to the track to stay there.
  if leaving.is_exact(from) and nearest_exact(steps, from, from[2]) is some(pose) { return pose }

  // A very long step may have a choice of sides, and crossing the lock can be the shorter way.
  best = @keep_to_way(steps, path)
  pose = best.candidates(from).min_by(next => {
    (not solutions.is_plain(leaving, from, best.solutions, next), angles.effort(from, next))
  })

  prove pose is not none  // So the panic can't happen.
  pose else panic("the dead ends were dropped")
}

// This is 3 and 4 of the second list. It returns all of the `steps` if the gimbal has no way to
// keep to, or has left it to follow the track exactly.
fn Picker.keep_to_way(edit self, take steps: PoseSet, path: [Pose]) -> PoseSet {
  claim result.is_part_of(steps) and result.is_empty() == steps.is_empty()

  at = path.size
  index = @stays.partition_point(stay => stay.samples.high < at)
  stay = @stays.get(index) else return steps
  if at <= stay.samples.low { return steps }
  if @current != index {
    @current = index
    @way = ways.find(stay, @aims.poses.get(stay.samples.high), steps, path, @course)
  }

  way = @way else return steps
  onward = if way.poses_at(at) is some(poses) { steps.among(poses) } else { steps }
  if onward.is_empty() { return steps }
  on_side = stay.on_side(onward, at, way.is_mirrored else return onward)
  if on_side.is_empty() { onward } else { on_side }
}

// Returns the `poses` that are `wanted`, or all of them if none is.
fn prefer(take poses: PoseSet, wanted: PoseSet) -> PoseSet {
  claim result.is_part_of(poses) and result.is_empty() == poses.is_empty()
  claim every axis in 0..3 {
    if poses.is_endless(axis) and wanted.is_endless(axis) { result.is_endless(axis) }
  }

  both = poses.among(wanted)
  if both.is_empty() { poses } else { both }
}

// Returns an exact pose that has the third axis at `third`, if it finds one. Right beside the lock
// both sides count as exact, so the one that points better comes first, and then the nearer.
fn nearest_exact(poses: PoseSet, target: Pose, third: Int) -> Pose? {
  claim if result is some(pose) { poses.has_within_half_turn(pose, target) }

  exact =
    poses.candidates(target).filter(pose => pose[2] == third and poses.solutions.is_exact(pose))
  try exact.min_by(pose => (poses.solutions.drift(pose), angles.effort(target, pose)))
}

// The pose is one of these, and with timing, the flip to it keeps to the speeds. An endless axis
// doesn't go the long way around.
pub spec fn Picker.is_landing(self, pose: Pose, poses: PoseSet, sample: Int, from: Pose) -> Bool {
  poses.has(point(pose))
    and (if @course.timed_flip_to(sample) is some(start) {
      @course.shot.pace.allows(start, point(from), sample, point(pose))
    })
    and every axis in 0..3 {
      if @course.shot.limits[axis] is none { (pose[axis] - from[axis]).abs() <= half_turn }
    }
}
