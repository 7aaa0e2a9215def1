// Takes the middle axis through the lock wherever the track goes through. Once the gimbal has
// drifted within the lock tolerance, turning back is as little movement as going on.

import ./angles { Pose }
import ./pace { Pace }
import ./poses { PoseSet }
import ./stays { Stay }

// How the gimbal is to get to the end of a stay, on the track's side of the lock in one solution.
// `left` has the poses that lead there, as `walk_back` returns them.
data Way { is_mirrored: Bool, left: List<PoseSet> }

// `way` is for the stay numbered `current`, and is none if the gimbal can't go through there.
pub type Guide { stays: List<Stay>, current: Int? = none, way: Way? = none }

pub fn Guide.new(take stays: List<Stay>) -> Guide { Guide { stays } }

// Returns the best of the `steps` that the gimbal can take from the end of `route`. That's all of
// them, except where it can go through the lock with the track.
pub fn Guide.steer(
  edit self,
  take steps: PoseSet,
  route: [Pose],
  choices: [PoseSet],
  pace: Pace,
) -> PoseSet {
  claim result.is_part_of(steps) and result.is_empty() == steps.is_empty()

  at = route.size
  index = @stays.partition_point(stay => stay.samples.high < at)
  stay = @stays.get(index) else return steps
  if at <= stay.samples.low { return steps }
  if @current != index {
    @current = index
    @way = find_way(stay, steps, route, choices, pace)
  }

  way = @way else return steps
  onward = if way.left.get(stay.samples.high - at) is some(left) {
    steps.among(left)
  } else {
    steps
  }

  if onward.is_empty() { return steps }
  on_side = stay.on_side(onward, at, way.is_mirrored)
  if on_side.is_empty() { onward } else { on_side }
}

// Returns a way that begins with one of the `steps` from the end of `route`.
fn find_way(stay: Stay, steps: PoseSet, route: [Pose], choices: [PoseSet], pace: Pace) -> Way? {
  (at, low, high) = (route.size, stay.samples.low, stay.samples.high)
  is_mirrored = stay.is_mirrored_by(route[low], choices[low].solutions)
  left = walk_back(stay.on_side(choices[high], high, is_mirrored), high, at, choices, pace)
  if steps.among(left.get(high - at) else choices[at]).is_empty() { return none }
  Way { is_mirrored, left }
}

// Returns the poses from which steps lead to `goal`, for each sample from `from` back to `to`. It
// stops short where any pose will do, since every earlier pose leads to one of those.
fn walk_back(
  take goal: PoseSet,
  from: Int,
  to: Int,
  choices: [PoseSet],
  pace: Pace,
) -> List<PoseSet> {
  var sets: List<PoseSet> = [goal]
  for at in reverse to..from {
    ahead = sets[sets.size - 1]
    if ahead == choices[at + 1] { break }
    sets.push(choices[at].near(ahead, pace.steps(at + 1)))
  }

  sets
}
