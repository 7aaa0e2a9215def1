// How far each motor may turn between two samples.

import ./angles { Point, Steps, degree }

// Each motor's top speed, in degrees a second.
pub type Speeds = [Int; 3]

// How far each motor can turn in some time. That may be more than an Int holds.
pub type Reach = [i128; 3]

// No two angles are this far apart, so a longer reach would make no difference.
pub const longest_reach: i128 = 100_000_000_000_000_000_000

// A degree a second is this many millionths in a millisecond.
const per_ms = degree / 1000

// In this time, even the slowest motor has the longest reach.
pub const longest_flip_ms = Int(longest_reach / per_ms)

// `times` has each sample's time in milliseconds. Without `speeds`, only the maximum step counts.
pub data Pace { max_step: Int, speeds: Speeds?, times: List<Int> }

// Returns the most that each motor may move on the way to this sample, except in a flip.
pub fn Pace.steps(self, sample: Int) -> Steps {
  proved require @is_valid()
  claim if 0 < sample < @times.size { result == @steps_to(sample) }
  claim angles.are_steps(result)

  speeds = @speeds else return [@max_step; 3]
  [first, middle, third] = reach_in(speeds, @elapsed(sample - 1, sample))
  most = i128(@max_step)
  [Int(min(first, most)), Int(min(middle, most)), Int(min(third, most))]
}

// Returns the milliseconds from one sample to another.
pub fn Pace.elapsed(self, from: Int, to: Int) -> i128 { i128(@times[to]) - @times[from] }

// Returns how far each motor can turn from one sample to a later one.
pub fn Pace.reach(self, from: Int, to: Int) -> Reach {
  reach_in(@speeds else panic("only a gimbal with timing has a reach"), @elapsed(from, to))
}

pub fn reach_in(speeds: Speeds, ms: i128) -> Reach {
  claim every axis in 0..3 {
    result[axis] == min(top_move(speeds[axis], ms), longest_reach)
  }

  [reach_at(speeds[0], ms), reach_at(speeds[1], ms), reach_at(speeds[2], ms)]
}

fn reach_at(speed: Int, ms: i128) -> i128 {
  per_ms * min(speed * min(ms, longest_flip_ms), longest_flip_ms)
}

// The furthest that a motor with this top speed turns in this time.
pub spec fn top_move(speed: Int, ms: Int) -> Int { 1000 * speed * ms }

pub spec fn is_reach(reach: Reach) -> Bool {
  every far in reach { 0 <= far <= longest_reach }
}

pub spec fn are_in_reach(a: Point, b: Point, reach: Reach) -> Bool {
  (a.first - b.first).abs() <= reach[0]
    and (a.middle - b.middle).abs() <= reach[1]
    and (a.third - b.third).abs() <= reach[2]
}

// The motors are fast enough to go from pose `a` at one sample to pose `b` at a later one.
pub spec fn Pace.allows(self, from: Int, a: Point, to: Int, b: Point) -> Bool {
  speeds = @speeds else return true
  0 <= from <= to < @times.size and are_in_time(a, b, speeds, @times[to] - @times[from])
}

pub spec fn are_in_time(a: Point, b: Point, speeds: Speeds, ms: Int) -> Bool {
  (a.first - b.first).abs() <= top_move(speeds[0], ms)
    and (a.middle - b.middle).abs() <= top_move(speeds[1], ms)
    and (a.third - b.third).abs() <= top_move(speeds[2], ms)
}

pub spec fn Pace.is_valid(self) -> Bool {
  @max_step >= 0
    and (if @speeds is some(speeds) {
      every speed in speeds { speed >= 1 }
    })
    and every at in 1..@times.size { @times[at - 1] < @times[at] }
}

pub spec fn Pace.steps_to(self, sample: Int) -> Steps {
  opaque
  [@step_to(sample, 0), @step_to(sample, 1), @step_to(sample, 2)]
}

spec fn Pace.step_to(self, sample: Int, axis: Int) -> Int {
  if @speeds is some(speeds) and 0 < sample < @times.size and 0 <= axis < 3 {
    min(@max_step, max(top_move(speeds[axis], @times[sample] - @times[sample - 1]), 0))
  } else {
    @max_step
  }
}
