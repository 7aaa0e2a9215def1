// Tries the choice of angles at lock on random shots: following the track exactly, and going
// through the lock with it.

import gimbal { Degrees, Gimbal, Plan, Sample, Timing, Window, plan }
import random
import extra/space
import ./helpers { float, in_32_bits, whole_shot }
import ./shots { Shot, floats, nodding_shot, random_angle, random_takes, steady_shot }

fn Shot.is_beside_lock(self, at: Int) -> Bool {
  @is_at_lock(at) and @path[at][1].units % 90_000_000 != 0
}

// Outside its flips, the plan points the camera along the track and keeps the third axis still. The
// middle axis may still be stopped at a limit, as it may with no tolerance.
fn Shot.is_followed_exactly(self, made: Plan) -> Bool {
  for at, angles in made.angles {
    flip = made.flips.first_where(flip => flip.start_sample() < at <= flip.sample)
    if flip is none and angles[2] != made.angles[max(at - 1, 0)][2] { return false }
    if flip is some(found) and at < found.sample { continue }
    is_stopped = @gimbal.travel[1] is :between(low, high) and [low, high].has(angles[1])
    allowed = 2e-6 + if is_stopped { 0.001 } else { 0.0 }
    if @error_at(at, angles) > allowed { return false }
  }

  true
}

test "a take that can be followed exactly with the third axis still is, wherever it begins" {
  var rng = random.new(9), tried = 0
  for _ in 0..4000 {
    shot = steady_shot(edit rng)
    if not List.filled_by(shot.path.size, at => shot.is_beside_lock(at)).has(true) { continue }
    made = plan(shot.track(), shot.gimbal, [whole_shot])
    expect (shot, shot.is_followed_exactly(made)) == (shot, true)
    tried += 1
  }

  expect tried >= 3000
}

test "a take goes on following the track exactly until the track turns the third axis" {
  var rng = random.new(10)
  for _ in 0..4000 {
    var shot = steady_shot(edit rng)
    shot.gimbal.start = shot.path[0]
    shot.gimbal.travel[2] = :endless
    steady = 1 + rng.below(shot.path.size)
    pace = random_angle(edit rng, min(shot.gimbal.max_step, 10))
    for at, edit pose in shot.path[steady..] { pose[2] += pace * (at + 1) }
    made = plan(shot.track(), shot.gimbal, [whole_shot])
    expect (shot, made.angles[..steady]) == (shot, shot.path[..steady])
  }
}

test "a tolerance that changes no flip never takes the gimbal off angles that it follows exactly" {
  set_time_limit(120s)
  var rng = random.new(11), flips = 0
  for _ in 0..12_000 {
    var shot = steady_shot(edit rng)
    for axis in [0, 2] {
      reach = 180 + random_angle(edit rng, 300).abs()
      shot.gimbal.travel[axis] = :between(-reach, reach)
    }

    // The track jumps to a new mark, so that flips have to land beside the lock too.
    jump = [random_angle(edit rng, 180), random_angle(edit rng, 180)]
    for edit pose in shot.path[rng.below(shot.path.size + 1)..] {
      pose = [pose[0] + jump[0], pose[1], pose[2] + jump[1]]
    }

    recording = random_takes(edit rng)
    strict = plan(shot.track(), Gimbal { ..shot.gimbal, lock_tolerance: 0 }, recording) catch _ {
      continue
    }

    made = plan(shot.track(), shot.gimbal, recording) catch _ { continue }
    spans = [made, strict].map(one => one.flips.map(flip => (flip.start_ms, flip.end_ms)))
    if spans[0] != spans[1] or not shot.is_followed_exactly(strict) { continue }
    expect (shot, recording, shot.is_followed_exactly(made)) == (shot, recording, true)
    flips += made.flips.size
  }

  expect flips >= 500
}

// Their rounding moves the track's own third axis a little, so no plan is quite exact.
test "a tilt of 32-bit floats goes straight through the lock, and may begin beside it" (seed: u64) {
  var rng = random.new(seed)
  for order in space.EulerOrder.all {
    lock = Degrees.units(180_000_000 * rng.below(2)) - if order.repeats { 0 } else { 90 }
    pace = Degrees.units((10_000 + rng.below(50_000)) * (2 * rng.below(2) - 1))
    (first, third, from) = (random_angle(edit rng, 180), random_angle(edit rng, 180), rng.below(60))
    shot = Shot {
      gimbal: Gimbal { order, travel: [:endless; 3], max_step: 15, lock_tolerance: 0.8 },
      path: List.filled_by(100, at => [first, lock + pace * (from + at - 50), third]),
    }

    made = plan(shot.track().map(sample => in_32_bits(sample)), shot.gimbal, [whole_shot])
    for at, angles in made.angles {
      expect shot.error_at(at, angles) <= 0.0001
      expect (angles[2] - made.angles[0][2]).abs() <= 0.01
    }
  }
}

// Returns the two ends of each series of samples at lock in which the path goes through it.
fn Shot.passages(self) -> List<(Int, Int)> {
  var found = List<(Int, Int)>(), from = 0
  for at in 0..@path.size {
    if not @is_at_lock(at) { from = at }
    if not @is_at_lock(at) or (at + 1 < @path.size and @is_at_lock(at + 1)) { continue }
    to = min(at + 1, @path.size - 1)
    if @side_of(@path[from]) * @side_of(@path[to]) < 0
        and [0, 2].all(axis => (@path[to][axis] - @path[from][axis]).abs() <= 45) {
      found.push((from, to))
    }
  }

  found
}

// This is 1 or -1, or 0 on a lock.
fn Shot.side_of(self, pose: [Degrees; 3]) -> Int {
  past_lock = (pose[1] + if @gimbal.order.repeats { 0 } else { 90 }).units.floor_mod(360_000_000)
  past_lock.sign() * (180_000_000 - past_lock).sign()
}

// Between these samples the plan goes through the lock, in either solution, and neither outer axis
// runs far ahead of the path's. If the path crosses just once, the middle axis keeps to it.
fn Shot.is_taken_through(self, made: Plan, from: Int, to: Int) -> Bool {
  (entry, wanted) = (made.angles[from], @path[from])
  solution = @side_of(entry) * @side_of(wanted)
  sides = @path[from..=to].map(pose => @side_of(pose) * @side_of(wanted))
  for at in from..=to {
    moves =
      [0, 1, 2].map(axis => (made.angles[at][axis] - entry[axis], @path[at][axis] - wanted[axis]))
    most = 90 + moves[2].1.abs()  // The first axis may take the third's spin.
    if [moves[0], moves[2]].any(((done, asked)) => (done - asked).abs() > most) { return false }
    is_held = at == to or sides.reversed().is_sorted()
    if is_held and (moves[1].0 - moves[1].1 * solution).abs() > 0.001 { return false }
  }

  @side_of(made.angles[to]) == -@side_of(entry)
}

// Half of the tracks with a raised tolerance have been through 32-bit floats.
fn Shot.stored_track(self, edit rng: random.Rng) -> List<Sample> {
  if @gimbal.lock_tolerance < 0.8 or rng.below(2) == 0 { return @track() }
  @track().map(sample => in_32_bits(sample))
}

test "a take that starts on the track goes through the lock wherever the track does" {
  var rng = random.new(12), tried = 0
  for _ in 0..3000 {
    var shot = nodding_shot(edit rng)
    shot.gimbal.start = shot.path[0]
    made = plan(shot.stored_track(edit rng), shot.gimbal, [whole_shot])
    for (from, to) in shot.passages() {
      expect (shot, from, shot.is_taken_through(made, from, to)) == (shot, from, true)
      tried += 1
    }
  }

  expect tried >= 2000
}

test "a take with no start begins where it can go through the lock wherever the track does" {
  var rng = random.new(13), tried = 0
  for _ in 0..3000 {
    shot = nodding_shot(edit rng)
    if not List.filled_by(shot.path.size, at => shot.is_beside_lock(at)).has(true) { continue }
    made = plan(shot.stored_track(edit rng), shot.gimbal, [whole_shot])
    for (from, to) in shot.passages() {
      expect (shot, from, shot.is_taken_through(made, from, to)) == (shot, from, true)
      tried += 1
    }
  }

  expect tried >= 2000
}

test "a flip ends where the take after it can go through the lock wherever the track does" {
  var rng = random.new(14), tried = 0
  for _ in 0..3000 {
    var shot = nodding_shot(edit rng), start = shot.path[0]
    for axis, travel in shot.gimbal.travel {
      (low, high) = if travel is :between(a, b) { (a, b) } else { (-400, 400) }
      start[axis] = low + Degrees.units(rng.below((high - low).units + 1))
    }

    // There's one move to get from anywhere to the track, and it's long enough for any flip.
    shot.gimbal.start = start
    shot.gimbal.timing = Timing { speeds: [shot.gimbal.max_step.units / 10_000; 3] }
    track = shot.stored_track(edit rng)
    made = plan([Sample { ..track[0], time_ms: -1_000_000 }] + track, shot.gimbal, [
      Window { ..whole_shot, start_ms: 1 },
    ])
    if made.flips.is_empty() { continue }
    recorded = Plan { angles: made.angles[1..], flips: [] }
    for (from, to) in shot.passages() {
      expect (shot, from, shot.is_taken_through(recorded, from, to)) == (shot, from, true)
      tried += 1
    }
  }

  expect tried >= 2000
}

// Returns the path's track, but tipped sideways between the first axis and the middle one. So it
// passes `miss` degrees from the lock.
fn Shot.tipped_track(self, miss: F64) -> List<Sample> {
  order = @gimbal.order
  var tip: [F64; 3] = [0.0; 3]
  tip[3 - order.first - order.second] = miss
  tipped = Sample.from_degrees(0, :xyz, tip[0], tip[1], tip[2]).orientation
  List.filled_by(@path.size, at => {
    [first, middle, third] = floats(@path[at])
    outer = Sample.from_degrees(0, order, first, 0.0, 0.0).orientation
    inner = Sample.from_degrees(0, order, 0.0, middle, third).orientation
    Sample { time_ms: 10 * at, orientation: outer.times(tipped).times(inner) }
  })
}

test "a tilt that just misses the lock crosses it beside the nearest sample" (seed: u64) {
  var rng = random.new(seed)
  for order in space.EulerOrder.all {
    lock = Degrees.units(180_000_000 * rng.below(2)) - if order.repeats { 0 } else { 90 }
    tolerances: [Degrees; 3] = [0.8, 5, 20]
    lock_tolerance = tolerances[rng.below(3)]
    notch = Degrees.units(lock_tolerance.units / (5 + rng.below(40)) * (2 * rng.below(2) - 1))

    // It goes from just outside the tolerance to just outside it again, or to within it.
    edge = lock_tolerance.units / 2 / notch.abs().units + 2
    (first, third) = (random_angle(edit rng, 180), random_angle(edit rng, 180))
    (pan, roll) = (random_angle(edit rng, 0.1), random_angle(edit rng, 0.1))
    begin = lock - notch * edge + random_angle(edit rng, notch.abs())
    var shot = Shot {
      gimbal: Gimbal { order, travel: [:endless; 3], max_step: 15, lock_tolerance },
      path: List.filled_by(2 * edge + 2 - rng.below(3), at => [
        first + pan * at,
        begin + notch * at,
        third + roll * at,
      ]),
    }

    if rng.below(2) == 0 { shot.gimbal.timing = Timing { speeds: [1500; 3] } }
    var track = shot.tipped_track(float(random_angle(edit rng, lock_tolerance)) / 12.0)
    if rng.below(2) == 0 { track = track.map(sample => in_32_bits(sample)) }
    if rng.below(2) == 0 {
      shot.gimbal.start = plan(track[..1], shot.gimbal, []).angles[0]
    }

    made = plan(track, shot.gimbal, [whole_shot])
    solution = shot.side_of(made.angles[0]) * shot.side_of(shot.path[0])
    nearest = shot.path.find_min_by(pose => (pose[1] - lock).abs())
    for at, angles in made.angles {
      expect nearest == at or shot.side_of(angles) == solution * shot.side_of(shot.path[at])
      expect [0, 2].all(axis => (angles[axis] - made.angles[0][axis]).abs() <= 45)
    }
  }
}
