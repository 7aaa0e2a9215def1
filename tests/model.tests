// Compares the planner with a search of every pose, on shots whose angles, limits and steps are all
// whole notches of 30 degrees. At that size, tracks keep meeting the locks and the limits exactly.

import gimbal { Degrees, Gimbal, Sample, Travel, Window, plan }
import random
import extra/space
import ./matrices { degrees_apart, rotation }

type Notches = [Int; 3]
type Limit = (Int, Int)?

// The samples are 10 ms apart.
data Shot {
  order: space.EulerOrder,
  limits: [Limit; 3],
  step: Int,
  track: List<Notches>,
  recording: List<Window>,
}

// Each failure has the sample at fault.
type Outcome = flips(Int) | blocked(Int) | out_of_reach(Int) | too_fast(Int)

fn in_degrees(pose: Notches) -> [F64; 3] {
  [F64(30 * pose[0]), F64(30 * pose[1]), F64(30 * pose[2])]
}

fn Shot.apart(self, a: Notches, b: Notches) -> F64 {
  degrees_apart(rotation(@order, in_degrees(a)), rotation(@order, in_degrees(b)))
}

fn Shot.notches_from_lock(self, pose: Notches) -> Int {
  past = (pose[1] + if @order.repeats { 0 } else { 3 }).floor_mod(6)
  min(past, 6 - past)
}

// Returns, for each sample, every pose within one turn that gives its orientation.
fn Shot.equivalents(self) -> List<List<Notches>> {
  all = List.filled_by(12 * 12 * 12, n => [n / 144, n / 12 % 12, n % 12])
  rotations = all.map(pose => rotation(@order, in_degrees(pose)))
  @track.map(sample => {
    wanted = rotation(@order, in_degrees(sample))
    var found = List<Notches>()
    for at, pose in all {
      if degrees_apart(rotations[at], wanted) < 1.0 { found.push(pose) }
    }

    found
  })
}

fn within_limits(limits: [Limit; 3], take poses: List<Notches>) -> List<Notches> {
  for axis, limit in limits {
    (low, high) = limit else continue
    var allowed = List<Notches>()
    for pose in poses {
      for angle in low..=high {
        var moved = pose
        moved[axis] = angle
        if (angle - pose[axis]) % 12 == 0 { allowed.push(moved) }
      }
    }

    poses = allowed
  }

  poses
}

fn is_step(limits: [Limit; 3], step: Int, a: Notches, b: Notches) -> Bool {
  [0, 1, 2].all(axis => {
    move = (a[axis] - b[axis]).abs()
    move <= step or (limits[axis] is none and 12 - move <= step)
  })
}

fn Shot.is_seen(self, sample: Int) -> Bool {
  for ms in 10 * (sample - 1)..=10 * sample {
    if @recording.any(window => window.start_ms <= ms < window.end_ms) { return true }
  }

  false
}

fn Shot.is_too_fast(self, equivalents: [List<Notches>], at: Int) -> Bool {
  (from, to) = (@track[at - 1], @track[at])
  is_near_lock = min(@notches_from_lock(from), @notches_from_lock(to)) <= 1
  if is_near_lock and @apart(from, to) < F64(30 * @step) + 1e-9 { return false }
  not equivalents[at - 1].any(
    a => equivalents[at].any(b => is_step([none, none, none], @step, a, b))
  )
}

fn Shot.modeled(self) -> Outcome {
  equivalents = @equivalents()
  choices = equivalents.map(poses => within_limits(@limits, poses))
  for at, poses in choices {
    if poses.is_empty() { return :out_of_reach(at) }
    if at > 0 and @is_too_fast(equivalents, at) { return :too_fast(at) }
  }

  // This has each pose that can be reached, with the fewest flips that get there.
  var reached = choices[0].map(pose => (pose, 0))
  for at in 1..choices.size {
    is_seen = @is_seen(at)
    next = choices[at].filter_map(pose => {
      costs = reached.filter_map(((from, flips)) => {
        if is_step(@limits, @step, from, pose) { flips } else if is_seen { none } else { flips + 1 }
      })

      costs.min().map(flips => (pose, flips))
    })

    if next.is_empty() { return :blocked(at) }
    reached = next
  }

  :flips(reached.map(((_, flips)) => flips).min() else panic("some pose was reached"))
}

fn notches(count: Int) -> Degrees { Degrees.units(30_000_000 * count) }

fn travel_of(limit: Limit) -> Travel {
  if limit is some((low, high)) { :between(notches(low), notches(high)) } else { :endless }
}

fn Shot.planned(self) -> Outcome {
  travel = [travel_of(@limits[0]), travel_of(@limits[1]), travel_of(@limits[2])]
  track = List.filled_by(@track.size, at => {
    [first, second, third] = in_degrees(@track[at])
    Sample.from_degrees(10 * at, @order, first, second, third)
  })

  made = plan(
    track,
    Gimbal { order: @order, travel, max_step: notches(@step) },
    @recording,
  ) catch e {
    return match e {
      :blocked(conflicts) => :blocked(conflicts[0].sample)
      :out_of_reach(at) => :out_of_reach(at)
      :too_fast(at) => :too_fast(at)
      else => panic("the shot is well formed")
    }
  }

  :flips(made.flips.size)
}

fn random_shot(edit rng: random.Rng) -> Shot {
  order = space.EulerOrder.all[rng.below(12)]
  step = 1 + rng.below(2)
  var limits: [Limit; 3] = [none, none, none]
  for edit limit in limits {
    low = rng.below(20) - 16
    if rng.below(6) > 0 { limit = (low, low + 4 + rng.below(22)) }
  }

  var shot = Shot { order, limits, step, track: [], recording: [] }
  var pose = [rng.below(12), rng.below(12), rng.below(12)]
  var velocity = [0, 0, 0]
  for at in 0..2 + rng.below(30) {
    shot.track.push(pose)
    is_locked = shot.notches_from_lock(pose) == 0
    for axis in 0..3 {
      if axis == 1 and is_locked and rng.below(2) == 0 { continue }
      if rng.below(3) == 0 { velocity[axis] = rng.below(2 * step + 1) - step }
      pose[axis] += if rng.below(150) == 0 { rng.below(12) } else { velocity[axis] }
    }

    if rng.below(7) == 0 {
      start_ms = 10 * at - rng.below(12)
      shot.recording.push(Window { start_ms, end_ms: start_ms + 1 + rng.below(40) })
    }
  }

  shot
}

test "it's blocked just when every route is, and otherwise has the fewest flips" {
  set_time_limit(120s)
  var rng = random.new(1), seen = Map<Text, Int>()
  for _ in 0..1500 {
    shot = random_shot(edit rng)
    outcome = shot.modeled()
    expect (shot, shot.planned()) == (shot, outcome)  // A failure then prints the shot.
    seen.increment(match outcome {
      :flips(0) => "smooth"
      :flips(1) => "one flip"
      :flips(_) => "more flips"
      :blocked(_) => "blocked"
      :out_of_reach(_) => "out of reach"
      :too_fast(_) => "too fast"
    })
  }

  // The shots have to try every kind of outcome.
  expect seen.size == 6 and seen.all((_, count) => count >= 50)
}
