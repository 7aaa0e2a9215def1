// Takes the middle axis through the lock wherever the track goes through. Once the gimbal has
// drifted within the lock tolerance, turning back is as little movement as going on.

import ./aims { Aims }
import ./angles { Pose }
import ./course { Course }
import ./poses { PoseSet }
import ./stays { Stay }

// How the gimbal is to get to the end of a stay. `left` has the poses that lead there, for each
// sample from the end back to where any will do. It only has a solution if it goes through the lock
// with the track.
data Way { is_mirrored: Bool?, left: List<PoseSet> }

// `way` is for the stay numbered `current`, and is none if any step will do there.
pub type Guide { stays: List<Stay>, aims: Aims, current: Int? = none, way: Way? = none }

pub fn Guide.new(take stays: List<Stay>, course: Course) -> Guide {
  claim result.suits(course)

  Guide { aims: aims.find(stays, course), stays }
}

// Returns sets of poses for the plan to begin with, or for a flip to end on, as it goes on from the
// end of `path`. The one that matters most comes first.
pub fn Guide.wishes(self, path: [Pose], course: Course) -> List<PoseSet> {
  proved require @suits(course)
  claim every wish in result { course.keeps_endless(wish) }

  at = path.size
  var wishes = List<PoseSet>()

  // If the tolerance plays no part, the plan begins near zero.
  if at == 0 and not course.can_drift() { return wishes }
  if @aims.poses.get(at) is some(aim) { wishes.push(aim) }
  if @aims.passable.get(at) is some(index) {
    // A flip within a series keeps the solution, or the middle axis wouldn't have gone through.
    entry = @stays[@stays[index].first_of_series]
    if entry.samples.low < at {
      is_mirrored = entry.is_mirrored_in(path, course)
      wishes.push(@stays[index].entering(course.poses(at), is_mirrored, is_close: true))
    }
  } else if wishes.is_empty() {
    return wishes
  }

  // From the track's own angles, the outer axes have the least to line up.
  wishes + [course.poses(at).exact()]
}

// Returns the best of the `steps` that the gimbal can take from the end of `path`. That's all of
// them, except in a stay that has to do with going through the lock.
pub fn Guide.steer(edit self, take steps: PoseSet, path: [Pose], course: Course) -> PoseSet {
  claim result.is_part_of(steps) and result.is_empty() == steps.is_empty()
  claim identical(@aims, old @aims)

  at = path.size
  index = @stays.partition_point(stay => stay.samples.high < at)
  stay = @stays.get(index) else return steps
  if at <= stay.samples.low { return steps }
  if @current != index {
    @current = index
    @way = find_way(stay, @aims.poses.get(stay.samples.high), steps, path, course)
  }

  way = @way else return steps
  onward = if way.left.get(stay.samples.high - at) is some(left) {
    steps.among(left)
  } else {
    steps
  }

  if onward.is_empty() { return steps }
  on_side = stay.on_side(onward, at, way.is_mirrored else return onward)
  if on_side.is_empty() { onward } else { on_side }
}

// Returns the best way that begins with one of the `steps` from the end of `path`. The `aim` may
// be out of reach from there, and going through in this stay comes first.
fn find_way(stay: Stay, aim: read PoseSet?, steps: PoseSet, path: [Pose], course: Course) -> Way? {
  (at, high) = (path.size, stay.samples.high)
  var goals = List<(PoseSet, Bool?)>()
  if stay.goes_through() {
    is_mirrored = stay.is_mirrored_in(path, course)
    if aim is some(poses) {
      here = course.poses(at - 1).only(path[at - 1])
      goals.push((stays.in_line(poses, high, here, at - 1, course), is_mirrored))
    }

    goals.push((course.poses(high), is_mirrored))
  }

  if aim is some(poses) { goals.push((poses, none)) }
  for (goal, is_mirrored) in goals {
    exits = if is_mirrored is some(mirrors) { stay.on_side(goal, high, mirrors) } else { goal }
    var left = List<PoseSet>()
    entries = course.walk_back(exits, high, at, (sample, poses) => {
      left.push(poses)
      poses == course.poses(sample)
    })

    if not steps.among(entries).is_empty() { return Way { is_mirrored, left } }
  }

  none
}

pub spec fn Guide.suits(self, course: Course) -> Bool { @aims.suit(course) }
