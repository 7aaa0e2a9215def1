// Takes the middle axis through the lock wherever the track goes through. Once the gimbal has
// drifted within the lock tolerance, turning back is as little movement as going on.

import ./aims { Aims, Course }
import ./angles { Pose }
import ./poses { PoseSet }
import ./route { is_endless_like }
import ./stays { Stay }

// How the gimbal is to get to the end of a stay. `left` has the poses that lead there, as
// `walk_back` returns them. It only has a solution if it goes through the lock with the track.
data Way { is_mirrored: Bool?, left: List<PoseSet> }

// `way` is for the stay numbered `current`, and is none if any step will do there.
pub type Guide { stays: List<Stay>, aims: Aims, current: Int? = none, way: Way? = none }

pub fn Guide.new(take stays: List<Stay>, course: Course) -> Guide {
  claim result.suits(course.choices)

  Guide { aims: aims.find(stays, course), stays }
}

// Returns sets of poses for the plan to begin with, or for a flip to end on, as it goes on from the
// end of `path`. The one that matters most comes first.
pub fn Guide.wishes(self, path: [Pose], choices: [PoseSet]) -> List<PoseSet> {
  proved require @suits(choices)
  claim every wish in result { is_endless_like(wish, choices) }

  at = path.size
  var wishes = List<PoseSet>()

  // If the tolerance plays no part, the plan begins near zero.
  if at == 0 and not choices.any(choice => choice.solutions.can_drift()) { return wishes }
  if @aims.poses.get(at) is some(aim) { wishes.push(aim) }
  if @aims.passable.get(at) is some(index) {
    // A flip within a series keeps the solution, or the middle axis wouldn't have gone through.
    entry = @stays[@stays[index].first_of_series]
    if entry.samples.low < at {
      is_mirrored = entry.is_mirrored_in(path, choices)
      wishes.push(@stays[index].entering(choices[at], is_mirrored, is_close: true))
    }
  } else if wishes.is_empty() {
    return wishes
  }

  // From the track's own angles, the outer axes have the least to line up.
  wishes + [choices[at].exact()]
}

// Returns the best of the `steps` that the gimbal can take from the end of `path`. That's all of
// them, except in a stay that has to do with going through the lock.
pub fn Guide.steer(edit self, take steps: PoseSet, path: [Pose], course: Course) -> PoseSet {
  claim result.is_part_of(steps) and result.is_empty() == steps.is_empty()
  claim identical(@aims, old @aims)

  at = path.size
  index = @stays.partition_point(stay => stay.samples.high < at)
  stay = @stays.get(index) else return steps
  if at <= stay.samples.low { return steps }
  if @current != index {
    @current = index
    @way = find_way(stay, @aims.poses.get(stay.samples.high), steps, path, course)
  }

  way = @way else return steps
  onward = if way.left.get(stay.samples.high - at) is some(left) {
    steps.among(left)
  } else {
    steps
  }

  if onward.is_empty() { return steps }
  on_side = stay.on_side(onward, at, way.is_mirrored else return onward)
  if on_side.is_empty() { onward } else { on_side }
}

// Returns the best way that begins with one of the `steps` from the end of `path`. The `aim` may
// be out of reach from there, and going through in this stay comes first.
fn find_way(stay: Stay, aim: read PoseSet?, steps: PoseSet, path: [Pose], course: Course) -> Way? {
  (at, high) = (path.size, stay.samples.high)
  var goals = List<(PoseSet, Bool?)>()
  if stay.goes_through() {
    is_mirrored = stay.is_mirrored_in(path, course.choices)
    if aim is some(poses) {
      here = course.choices[at - 1].only(path[at - 1])
      goals.push((course.in_line(poses, high, here, at - 1), is_mirrored))
    }

    goals.push((course.choices[high], is_mirrored))
  }

  if aim is some(poses) { goals.push((poses, none)) }
  for (goal, is_mirrored) in goals {
    exits = if is_mirrored is some(mirrors) { stay.on_side(goal, high, mirrors) } else { goal }
    left = walk_back(exits, high, at, course)
    if not steps.among(left.get(high - at) else course.choices[at]).is_empty() {
      return Way { is_mirrored, left }
    }
  }

  none
}

// Returns the poses from which steps lead to `goal`, for each sample from `from` back to `to`. It
// stops short where any pose will do, since every earlier pose leads to one of those.
fn walk_back(take goal: PoseSet, from: Int, to: Int, course: Course) -> List<PoseSet> {
  var sets: List<PoseSet> = [goal]
  for at in reverse to..from {
    ahead = sets[sets.size - 1]
    if ahead == course.choices[at + 1] { break }
    sets.push(course.step_back(ahead, at))
  }

  sets
}

pub spec fn Guide.suits(self, choices: [PoseSet]) -> Bool { @aims.suit(choices) }
