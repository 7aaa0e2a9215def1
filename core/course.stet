// A shot whose flips are settled, and which is ready for its poses to be picked.

import ./angles { Point, Pose, Steps, point }
import ./pace { Pace }
import ./pauses { are_in_order }
import ./poses { PoseSet }
import ./shot { Shot, are_usable, has_a_pose, is_step_to }
import ./solutions
import ./span { Span }

// How the gimbal gets to a sample. A flip has the sample that it starts from.
pub type Arrival = step | flip(Int) | mid_flip

// The shot has no dead ends, so any of a sample's poses leads on to some pose of the next.
pub type Course { pub readonly shot: read Shot, pub readonly arrivals: [Arrival] }
  claim is_course(@shot, @arrivals)

pub fn Course.new(shot: Shot, arrivals: [Arrival]) -> Course {
  proved require is_course(shot, arrivals)

  Course { shot, arrivals }
}

pub fn arrivals_for(flips: [Span], samples: Size) -> List<Arrival> {
  proved require are_in_order(flips) and every flip in flips { 0 <= flip.low < flip.high < samples }
  claim result.size == samples and are_arrivals(result, flips)

  var arrivals = List.filled(samples, Arrival.step)
  for flip in flips {
    for at in flip.low + 1..flip.high { arrivals[at] = :mid_flip }
    arrivals[flip.high] = :flip(flip.low)
  }

  arrivals
}

pub fn Course.size(self) -> Size { @shot.choices.size }

// Returns all the poses that are left for this sample.
pub fn Course.poses(self, sample: Int) -> read PoseSet { @shot.choices[sample] }

// Returns the most that each motor may move on the way to this sample, except in a flip.
pub fn Course.steps(self, sample: Int) -> Steps { @shot.pace.steps(sample) }

// Returns the sample where a flip to this one starts, if there's such a flip and it has to keep to
// the speeds.
pub fn Course.timed_flip_to(self, sample: Int) -> Int? {
  if @shot.pace.speeds is not none and @arrivals.get(sample) is some(:flip(start)) {
    start
  } else {
    none
  }
}

// Returns this sample's poses that are a step from `pose`, which is one of the last sample's.
pub fn Course.steps_from(self, pose: Pose, sample: Int) -> PoseSet {
  proved require 0 < sample < @size() and @arrivals[sample] is :step
  proved require @poses(sample - 1).has(point(pose))
  claim not result.is_empty() and result.is_part_of(@poses(sample))
  claim every next: Point {
    if result.has(next) {
      is_step_to(@shot.choices, sample, point(pose), next, @shot.pace)
    }
  }

  (from, to) = (@poses(sample - 1), @poses(sample))
  steps = to.near(from.only(pose), @steps(sample))

  // The pose is no dead end, and a step is a step in either direction.
  prove every next: Point {
    if to.has(next)
        and solutions.is_step(to.solutions, next, from.solutions, point(pose), @steps(sample)) {
      steps.has(next)
    }
  } by {
    solutions.step_reverses(to.solutions, next, from.solutions, point(pose), @steps(sample))
  }

  steps
}

// Whether the lock tolerance lets the gimbal drift off the track anywhere.
pub fn Course.has_sample_beside_lock(self) -> Bool {
  @shot.choices.any(choice => choice.solutions.is_beside_lock())
}

// Returns the poses of sample `to` that lead to the `goal`, which has poses of the later sample
// `from`. That's by steps, and by the course's own flips.
//
// Each sample's poses on the way are shown to `is_every_pose`, until there are none. If it says
// that they're all that the sample has, the walk stops short, since any earlier pose leads to one.
//
// `sides` may have an angle of the middle axis for each sample from `to` on. Each step then starts
// from that side of the lock.
pub fn Course.walk_back(
  self,
  take goal: PoseSet,
  from: Int,
  to: Int,
  is_every_pose: fn(Int, PoseSet) -> Bool,
  sides: [Int] = [],
) -> PoseSet {
  claim if @keeps_endless(goal) { @keeps_endless(result) }

  var at = from, poses = goal
  while not poses.is_empty() {
    invariant if @keeps_endless(old goal) { @keeps_endless(poses) }

    if is_every_pose(at, poses) { return @poses(to) }
    if at == to { break }
    if @arrivals[at] is :flip(start) {
      if @shot.pace.speeds is none { return @poses(to) }  // Such a flip may start from any pose.
      poses = @poses(start).in_reach(poses, @shot.pace.reach(start, at))
      at = start
    } else {
      at -= 1
      poses = if sides.is_empty() {
        @poses(at).near(poses, @steps(at + 1))
      } else {
        @poses(at).on_side(sides[at - to]).near(poses, @steps(at + 1))
      }
    }
  }

  poses
}

// Returns what `walk_back` does, for a caller that needs nothing on the way.
pub fn Course.leading_to(self, take goal: PoseSet, from: Int, to: Int) -> PoseSet {
  claim if @keeps_endless(goal) { @keeps_endless(result) }

  @walk_back(goal, from, to, (at, poses) => poses == @poses(at))
}

// The poses are endless on each axis that the gimbal is.
pub spec fn Course.keeps_endless(self, poses: PoseSet) -> Bool {
  every axis in 0..3 {
    if @shot.limits[axis] is none { poses.is_endless(axis) }
  }
}

pub spec fn are_arrivals(arrivals: [Arrival], flips: [Span]) -> Bool {
  (every at, arrival in arrivals { is_arrival(arrival, flips, at) })
    and every flip in flips { arrivals.get(flip.high) == :flip(flip.low) }
}

spec fn is_arrival(arrival: Arrival, flips: [Span], sample: Int) -> Bool {
  match arrival {
    :step => not is_flipping(flips, sample)
    :flip(start) => any flip in flips { flip.low == start and flip.high == sample }
    :mid_flip => is_mid_flip(flips, sample)
  }
}

// They're in order, and only take more than one move if there's timing.
pub spec fn are_flips(flips: [Span], samples: Int, pace: Pace) -> Bool {
  are_in_order(flips) and every flip in flips {
    0 <= flip.low < flip.high < samples and (pace.speeds is not none or flip.high == flip.low + 1)
  }
}

pub spec fn ends(flips: [Span]) -> [Int] { flips.map(flip => flip.high) }

// The move to this sample is part of a flip.
pub spec fn is_flipping(flips: [Span], sample: Int) -> Bool {
  any flip in flips { flip.low < sample <= flip.high }
}

pub spec fn is_mid_flip(flips: [Span], sample: Int) -> Bool {
  any flip in flips { flip.low < sample < flip.high }
}

pub spec fn is_course(shot: Shot, arrivals: [Arrival]) -> Bool {
  are_usable(shot.choices)
    and shot.is_endless_where_unlimited()
    and has_no_dead_ends(shot.choices, arrivals, shot.pace)
}

// Every sample has a pose, and wherever a step comes next, each of its poses can take one.
pub spec fn has_no_dead_ends(choices: [PoseSet], arrivals: [Arrival], pace: Pace) -> Bool {
  arrivals.size == choices.size
    and (every choice in choices { has_a_pose(choice) })
    and every at in 1..choices.size {
      arrivals[at] is not :step or leads_on(choices[at - 1], choices[at], pace.steps_to(at))
    }
}

pub spec fn leads_on(from: PoseSet, to: PoseSet, steps: Steps) -> Bool {
  every pose: Point {
    if from.has(pose) { to.steps_to(from.solutions, pose, steps) }
  }
}
