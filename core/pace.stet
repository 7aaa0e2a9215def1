// How far each motor may turn between two samples.

import ./angles { Point, Steps, are_near, degree }

// Each motor's top speed, in degrees a second.
pub type Speeds = [Int; 3]

// How far each motor can turn in some time. That may be more than an Int holds.
pub type Reach = [i128; 3]

// No two angles are this far apart, so a longer reach would make no difference.
pub const longest_reach: i128 = 100_000_000_000_000_000_000

// A degree a second is this many millionths in a millisecond.
const per_ms = degree / 1000

// In this time, even the slowest motor has the longest reach.
pub const longest_flip_ms = Int(longest_reach / per_ms)

// `times` has each sample's time in milliseconds. Without `speeds`, only the maximum step counts.
pub type Pace {
  pub readonly max_step: Int,
  pub readonly speeds: Speeds?,
  pub readonly times: List<Int>,
}
  claim is_valid(@max_step, @speeds, @times)

pub fn Pace.new(max_step: Int, speeds: Speeds?, take times: List<Int>) -> Pace {
  proved require is_valid(max_step, speeds, times)

  Pace { max_step, speeds, times }
}

// Returns the most that each motor may move on the way to this sample, except in a flip.
pub fn Pace.steps(self, sample: Int) -> Steps {
  claim result == @steps_to(sample) and angles.are_steps(result)

  if @speeds is none { return [@max_step; 3] }
  [first, middle, third] = @reach(sample - 1, sample)
  most = i128(@max_step)
  [Int(min(first, most)), Int(min(middle, most)), Int(min(third, most))]
}

// Returns how far each motor can turn from one sample to a later one, given some extra time.
pub fn Pace.reach(self, from: Int, to: Int, extra_ms: Int = 0) -> Reach {
  require 0 <= from <= to < @times.size and extra_ms >= 0
  claim is_reach(result)
  claim @speeds is some(speeds) and every axis in 0..3 {
    result[axis] == min(top_move(speeds[axis], @times[to] - @times[from] + extra_ms), longest_reach)
  }

  claim if extra_ms == 0 {
    every a: Point {
      every b: Point {
        are_in_reach(a, b, result) == (@allows(from, a, to, b) and are_near(a, b, longest_reach))
      }
    }
  }

  [first, middle, third] = @speeds else panic("only a gimbal with timing has a reach")
  ms = i128(@times[to]) - @times[from] + extra_ms
  [reach_at(first, ms), reach_at(middle, ms), reach_at(third, ms)]
}

fn reach_at(speed: Int, ms: i128) -> i128 {
  proved require speed >= 1 and ms >= 0
  claim 0 <= result == min(top_move(speed, ms), longest_reach)

  per_ms * min(speed * min(ms, longest_flip_ms), longest_flip_ms)
}

// The furthest that a motor with this top speed turns in this time.
pub spec fn top_move(speed: Int, ms: Int) -> Int { 1000 * speed * ms }

pub spec fn is_reach(reach: Reach) -> Bool {
  every far in reach { 0 <= far <= longest_reach }
}

pub spec fn are_in_reach(a: Point, b: Point, reach: Reach) -> Bool {
  (a.first - b.first).abs() <= reach[0]
    and (a.middle - b.middle).abs() <= reach[1]
    and (a.third - b.third).abs() <= reach[2]
}

// The motors are fast enough to go from pose `a` at one sample to pose `b` at a later one.
pub spec fn Pace.allows(self, from: Int, a: Point, to: Int, b: Point) -> Bool {
  speeds = @speeds else return true
  0 <= from <= to < @times.size and are_in_time(a, b, speeds, @times[to] - @times[from])
}

pub spec fn are_in_time(a: Point, b: Point, speeds: Speeds, ms: Int) -> Bool {
  (a.first - b.first).abs() <= top_move(speeds[0], ms)
    and (a.middle - b.middle).abs() <= top_move(speeds[1], ms)
    and (a.third - b.third).abs() <= top_move(speeds[2], ms)
}

pub spec fn is_valid(max_step: Int, speeds: Speeds?, times: [Int]) -> Bool {
  max_step >= 0
    and (if speeds is some(all) {
      every speed in all { speed >= 1 }
    })
    and times.is_sorted()
}

pub spec fn Pace.steps_to(self, sample: Int) -> Steps {
  opaque
  [@step_to(sample, 0), @step_to(sample, 1), @step_to(sample, 2)]
}

spec fn Pace.step_to(self, sample: Int, axis: Int) -> Int {
  if @speeds is some(speeds) and 0 < sample < @times.size and 0 <= axis < 3 {
    min(@max_step, max(top_move(speeds[axis], @times[sample] - @times[sample - 1]), 0))
  } else {
    @max_step
  }
}
