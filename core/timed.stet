// Schedules flips that keep to the motors' speeds. A flip is known by its first and last sample.
//
// Such a flip can't end on just any pose, so it may pay to flip before the gimbal is stuck. We
// first go backward through the track, to learn how many flips each pose needs to get to the end.
// Then we go forward, and put each flip off for as long as that costs no more of them.

import ./legs
import ./pace { Pace }
import ./pauses { are_in_order, is_free, walk }
import ./poses { PoseSet }
import ./runs
import ./shot { are_usable }
import ./span { Span }

// The poses of one sample that can get to the end of the track with no more than this many flips.
// In a list of layers, each has more flips than the one before, and more poses.
data Layer { flips: Int, poses: PoseSet }

// The poses that the gimbal may have at one end of a flip.
data End { sample: Int, poses: PoseSet }

// Returns the fewest flips that get through the track, or none if nothing does. Each in turn starts
// as late as it can, and then ends as early as it can.
pub fn schedule(choices: [PoseSet], may_flip: [Bool], pace: Pace) -> List<Span>? {
  proved require pace.times.size == choices.size and are_usable(choices)
  require may_flip.size == choices.size
  claim every other: runs.Route {
    if other.fits(choices, pace) and other.flips.is_empty() {
      result is some(flips) and flips.is_empty()
    }
  }

  claim if result is some(flips) {
    are_in_order(flips) and every flip in flips { is_free(flip, may_flip) }
  }

  var flips = List<Span>()
  if choices.is_empty() or runs.run_end(choices, 0, pace) == choices.size { return flips }
  all_pauses = pauses.find(may_flip)
  (fewest, ahead) = try count_flips(all_pauses, choices, pace)

  var poses = choices[0], at = 0
  for i, pause in all_pauses {
    invariant every flip in flips {
      every later in all_pauses[i..] { flip.high <= later.low }
    }

    left = fewest - flips.size
    if left == 0 { break }
    start = End { sample: pause.low, poses: walk(poses, at, pause.low, choices, pace) }
    poses = walk(start.poses, pause.low, pause.high, choices, pace)
    at = pause.high
    if with_flips(ahead[i], left) is some(enough) and enough.comes_within(poses, [0, 0, 0]) {
      continue
    }

    goal = with_flips(ahead[i], left - 1) else panic("a flip here was counted")
    latest = start.moved_toward(End { sample: pause.high, poses: goal }, choices, pace)
    earliest = End { sample: pause.high, poses: goal }.moved_toward(latest, choices, pace)
    flips.push(Span { low: latest.sample, high: earliest.sample })
    poses = earliest.reached_from(latest, pace)
    at = earliest.sample
  }

  flips
}

// Returns the fewest flips for the whole track, and the layers at the end of each pause.
fn count_flips(all_pauses: [Span], choices: [PoseSet], pace: Pace) -> (Int, List<List<Layer>>)? {
  var at = choices.size - 1, ahead = List<List<Layer>>()
  var layers: List<Layer> = [Layer { flips: 0, poses: choices[at] }]
  for pause in reverse all_pauses {
    after = distinct(walk_back(layers, at, pause.high, choices, pace))
    stayed = walk_back(after, pause.high, pause.low, choices, pace)
    flipped = after.map(layer => Layer {
      flips: layer.flips + 1,
      poses: choices[pause.low].in_reach(layer.poses, pace.reach(pause.low, pause.high)),
    })

    layers = distinct((flipped + stayed).sorted_by(layer => layer.flips))
    ahead.push(after)
    at = pause.low
  }

  ahead.reverse()
  best =
    try walk_back(layers, at, 0, choices, pace).first_where(layer => not layer.poses.is_empty())
  (best.flips, ahead)
}

fn walk_back(layers: [Layer], from: Int, to: Int, choices: [PoseSet], pace: Pace) -> List<Layer> {
  sets = legs.walk_back(layers.map(layer => layer.poses), from, to, choices, pace)
  List.filled_by(layers.size, at => Layer { flips: layers[at].flips, poses: sets[at] })
}

// Drops each layer that has no new pose, or there would be one more for every pause. They have to
// be in order of their flips.
fn distinct(layers: [Layer]) -> List<Layer> {
  var kept = List<Layer>()
  for layer in layers {
    if layer.poses.is_empty() { continue }
    if kept.is_empty() {
      kept.push(layer)
      continue
    }

    var poses = kept[kept.size - 1].poses
    if not poses.add_all(layer.poses) { continue }
    if kept[kept.size - 1].flips == layer.flips { _ = kept.pop() }
    kept.push(Layer { flips: layer.flips, poses })
  }

  kept
}

// Returns the poses that need no more than this many flips, if there are any.
fn with_flips(layers: [Layer], flips: Int) -> PoseSet? {
  layers.last_where(layer => layer.flips <= flips)?.poses
}

// Follows the track from this end of a flip toward the other, for as long as the flip can still be
// made. A flip can do whatever steps can, so once it's too short, any shorter one is too.
fn End.moved_toward(take self, other: End, choices: [PoseSet], pace: Pace) -> End {
  claim result.sample == @sample
    or min(@sample, other.sample) < result.sample < max(@sample, other.sample)

  var end = self, too_far = other.sample
  while (too_far - end.sample).abs() > 1 {
    sample = (end.sample + too_far) / 2
    moved = End { sample, poses: walk(end.poses, end.sample, sample, choices, pace) }
    if moved.reached_from(other, pace).is_empty() { too_far = sample } else { end = moved }
  }

  end
}

fn End.reached_from(self, other: End, pace: Pace) -> PoseSet {
  @poses.in_reach(other.poses, pace.reach(min(@sample, other.sample), max(@sample, other.sample)))
}
