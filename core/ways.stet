// Finds the gimbal's way through a stay at lock, from where it has got to. It needs one once it has
// drifted within the lock tolerance, since turning back is then as little movement as going on.

import ./angles { Pose }
import ./course { Course }
import ./poses { PoseSet }
import ./stays { Stay }

// How the gimbal is to get to the end of a stay.
pub type Way {
  // Which solution it's in. That's none unless it goes through the lock with the track.
  pub readonly is_mirrored: Bool?,

  // The poses that are on the way, for each sample from `end` back to where any will do.
  end: Int,
  poses: List<PoseSet>,
}

// Returns the best way that begins with one of the `steps` from the end of `path`. The `aim` is for
// the end of the stay, and may be out of reach from there. Going through in this stay comes first.
pub fn find(stay: Stay, aim: read PoseSet?, steps: PoseSet, path: [Pose], course: Course) -> Way? {
  (at, end) = (path.size, stay.samples.high)
  if stay.goes_through() {
    is_mirrored = stay.is_mirrored_in(path, course)
    var goals = List<PoseSet>()
    if aim is some(poses) {
      here = course.poses(at - 1).only(path[at - 1])
      goals.push(stays.in_line(poses, end, here, at - 1, course))
    }

    goals.push(course.poses(end))
    for goal in goals {
      exits = stay.on_side(goal, end, is_mirrored)
      if trace_back(exits, end, steps, at, course) is some(poses) {
        return Way { is_mirrored, end, poses }
      }
    }
  }

  Way { is_mirrored: none, end, poses: try trace_back(try aim, end, steps, at, course) }
}

// Returns a Way's poses for getting to `goal`, or none if none of the `steps` to `at` leads there.
fn trace_back(goal: PoseSet, end: Int, steps: PoseSet, at: Int, course: Course) -> List<PoseSet>? {
  var found = List<PoseSet>()
  leading = course.walk_back(goal, end, at, (sample, poses) => {
    found.push(poses)
    poses == course.poses(sample)
  })

  if steps.among(leading).is_empty() { none } else { found }
}

// Returns this sample's poses that are on the way, or none if any will do.
pub fn Way.poses_at(self, sample: Int) -> read PoseSet? { @poses.get(@end - sample) }
