// A shot as the search sees it, which is a set of poses to choose from for each sample. A start
// takes the place of the first sample's poses, and only this module has to know how.

import ./angles { Point, Pose }
import ./pace { Pace }
import ./poses { Limits, PoseSet, are_tighter }
import ./solutions { Solutions, is_step }

// Where the motors are at the first sample. `solutions` is for the way that they point the camera,
// which may be off the track.
pub data Start { pose: Pose, solutions: Solutions }

pub type Shot {
  // The poses that each sample may have. Choosing a route narrows them in place.
  pub choices: List<PoseSet> = [],

  pub readonly pace: Pace,
  pub readonly limits: Limits,
  pub readonly start: Start?,

  // The track's own first sample, whether or not there's a start.
  first_sample: Solutions? = none,
}

// Returns a shot that has no samples yet.
pub fn Shot.new(take pace: Pace, limits: Limits, start: Start?) -> Shot {
  Shot { pace, limits, start }
}

// Adds the track's next sample, given all its poses that are within the limits.
pub fn Shot.add(edit self, take own: PoseSet) {
  proved require own.is_all_within(@limits)
  claim @choices.size == (old @choices).size + 1
  claim every at, choice in old @choices { identical(@choices[at], choice) }
  claim @is_choice(@choices[@choices.size - 1], @choices.size - 1, own)

  if @choices.is_empty() { @first_sample = own.solutions }
  @choices.push(@choice_for(@choices.size, own))
}

// Returns the poses that a sample may have, given the track's own.
fn Shot.choice_for(self, sample: Int, take own: PoseSet) -> PoseSet {
  claim @is_choice(result, sample, own)

  if sample == 0 and @start is some(start) {
    return PoseSet.parked(start.solutions, start.pose, @limits)
  }

  own
}

// Returns the solutions for the track itself at this sample, even if the start is off the track.
pub fn Shot.track_at(self, sample: Int) -> Solutions {
  if sample == 0 and @first_sample is some(own) { own } else { @choices[sample].solutions }
}

// Returns the pose that a plan begins at, or as near to as it can.
pub fn Shot.origin(self) -> Pose { @start?.pose else [0, 0, 0] }

// Keeps the samples at lock within the `tighter` limits, but for those that would have no pose
// left.
pub fn Shot.tighten_at_lock(edit self, tighter: Limits) {
  proved require @is_whole() and are_usable(@choices) and are_tighter(tighter, @limits)
  claim are_parts_of(@choices, old @choices) and are_usable(@choices)
  claim @is_endless_where_unlimited()

  for at in 0..@choices.size {
    all = @choices[at].solutions
    if not all.is_at_lock { continue }
    inside = @choice_for(at, PoseSet.within(all, tighter))
    if not inside.is_empty() { @choices[at] = inside }
  }
}

// Gives every sample all its poses again.
pub fn Shot.restore(edit self) {
  proved require @begins_at_start()
  claim are_alike(@choices, old @choices) and @is_whole()

  for at in 0..@choices.size {
    invariant every done in 0..at { @has_all(@choices[done], done) }

    @choices[at] = @choice_for(at, PoseSet.within(@choices[at].solutions, @limits))
  }
}

// This is the set that `choice_for` gives.
pub spec fn Shot.is_choice(self, choice: PoseSet, sample: Int, own: PoseSet) -> Bool {
  if sample == 0 and @start is some(start) {
    identical(choice.solutions, start.solutions) and choice.is_parked(start.pose, @limits)
  } else {
    identical(choice, own)
  }
}

// No sample's poses have been narrowed.
pub spec fn Shot.is_whole(self) -> Bool {
  @begins_at_start() and every at, choice in @choices { @has_all(choice, at) }
}

pub spec fn Shot.has_all(self, choice: PoseSet, sample: Int) -> Bool {
  if sample == 0 and @start is some(start) {
    choice.is_parked(start.pose, @limits)
  } else {
    choice.is_all_within(@limits)
  }
}

pub spec fn Shot.begins_at_start(self) -> Bool {
  if @start is some(start) and not @choices.is_empty() {
    identical(@choices[0].solutions, start.solutions)
  }
}

// Each axis that has no limits is endless in every sample's poses.
pub spec fn Shot.is_endless_where_unlimited(self) -> Bool {
  every axis in 0..3 {
    if @limits[axis] is none { is_endless(@choices, axis) }
  }
}

// Whether the gimbal can go from `a` to `b` without a flip, as it arrives at this sample.
pub spec fn is_step_to(choices: [PoseSet], sample: Int, a: Point, b: Point, pace: Pace) -> Bool {
  0 < sample < choices.size
    and is_step(
      choices[sample - 1].solutions,
      a,
      choices[sample].solutions,
      b,
      pace.steps_to(sample),
    )
}

// Every sample has a pose, and they're all for one axis order, whose locks are half a turn apart.
pub spec fn are_usable(choices: [PoseSet]) -> Bool {
  (every choice in choices { has_a_pose(choice) }) and every at in 1..choices.size {
    solutions.share_locks(choices[at - 1].solutions, choices[at].solutions)
  }
}

pub spec fn has_a_pose(choice: PoseSet) -> Bool {
  any pose: Point { choice.has(pose) }
}

// They're for the same samples, and have only poses that the `wholes` have.
pub spec fn are_parts_of(choices: [PoseSet], wholes: [PoseSet]) -> Bool {
  choices.size == wholes.size and every at, choice in choices { choice.is_part_of(wholes[at]) }
}

// They're for the same samples, whichever of those samples' poses they have.
pub spec fn are_alike(choices: [PoseSet], others: [PoseSet]) -> Bool {
  choices.size == others.size
    and every at, choice in choices { identical(choice.solutions, others[at].solutions) }
}

pub spec fn is_endless(choices: [PoseSet], axis: Int) -> Bool {
  every choice in choices { choice.is_endless(axis) }
}
