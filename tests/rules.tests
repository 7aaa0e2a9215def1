// Tries the rules on random shots with fine angles, where no search of every pose is possible.

import gimbal { Conflict, Degrees, Gimbal, Plan, Sample, Timing, Travel, Window, plan }
import random
import extra/space
import ./helpers { Path, float, in_32_bits, track_of, whole_shot }
import ./matrices { degrees_apart, rotation }

// `path` has the motor angles that the track was made from. The samples are 10 ms apart.
data Shot { gimbal: Gimbal, path: Path }

fn floats(angles: [Degrees; 3]) -> [F64; 3] {
  [float(angles[0]), float(angles[1]), float(angles[2])]
}

fn Shot.track(self) -> List<Sample> { track_of(@path, 10, @gimbal.order) }

fn random_angle(edit rng: random.Rng, most: Degrees) -> Degrees {
  Degrees.units(rng.below(2 * most.units + 1)) - most
}

// Makes a path that keeps to the step and often rests at or beside a lock. The limits just hold it.
fn random_shot(edit rng: random.Rng) -> Shot {
  order = space.EulerOrder.all[rng.below(12)]
  steps: [Degrees; 5] = [0, 0.5, 7, 40, 90]
  max_step = steps[rng.below(5)]
  lock: Degrees = if order.repeats { 180 } else { -90 }
  beside: [Degrees; 4] = [0, 0.0004, 0.0006, 0.3]
  rest = lock + beside[rng.below(4)]

  var pose = [
    random_angle(edit rng, 400),
    rest + random_angle(edit rng, max_step * 3),
    random_angle(edit rng, 400),
  ]
  var velocity: [Degrees; 3] = [0, 0, 0], path = Path()
  for _ in 0..1 + rng.below(60) {
    path.push(pose)
    for axis in 0..3 {
      if rng.below(5) == 0 {
        velocity[axis] = random_angle(edit rng, max_step * 2).clamp(-max_step, max_step)
      }

      rests = axis == 1 and (pose[1] - rest).abs() <= max_step and rng.below(5) > 0
      pose[axis] = if rests { rest } else { pose[axis] + velocity[axis] }
    }
  }

  var travel: [Travel; 3] = [:endless, :endless, :endless]
  for axis in 0..3 {
    visited = path.map(angles => angles[axis]).sorted()
    if rng.below(4) > 0 {
      travel[axis] = :between(visited[0], visited[visited.size - 1])
    }
  }

  Shot { gimbal: Gimbal { order, travel, max_step }, path }
}

// The camera may be a further `past_limit` degrees off the track for each axis that's on a limit.
fn Shot.expect_rules(self, made: Plan, recording: [Window], past_limit: F64 = 0.0) {
  expect made.angles.size == @path.size
  for at, angles in made.angles {
    flip = made.flips.first_where(flip => flip.start_sample() < at <= flip.sample)
    var allowed = float(@gimbal.lock_tolerance) + 2e-6
    for axis, travel in @gimbal.travel {
      move = (angles[axis] - made.angles[max(at - 1, 0)][axis]).abs()
      expect flip is not none or move <= @gimbal.max_step
      if @gimbal.timing is some(timing) {
        expect move.units * 100 <= timing.speeds[axis] * 1_000_000
      }

      :between(low, high) = travel else continue
      expect low <= angles[axis] <= high
      if angles[axis] == low or angles[axis] == high { allowed += past_limit }
    }

    if flip is some(found) and at < found.sample {
      for axis, from in made.angles[found.start_sample()] {
        whole = (made.angles[found.sample][axis] - from).units
        done = (angles[axis] - from).units
        expect (done * found.moves - whole * (at - found.start_sample())).abs() <= found.moves
      }
    } else {
      expect @error_at(at, angles) <= allowed
    }
  }

  for flip in made.flips {
    expect @gimbal.timing is not none or flip.moves == 1
    expect flip.start_ms == 10 * flip.start_sample() and flip.end_ms == 10 * flip.sample
    settled_ms = flip.end_ms + (@gimbal.timing?.settling_ms else 0)
    expect recording.all(window => settled_ms < window.start_ms or window.end_ms <= flip.start_ms)
  }
}

// Returns how far these angles point the camera from the path's, in degrees.
fn Shot.error_at(self, sample: Int, angles: [Degrees; 3]) -> F64 {
  degrees_apart(
    rotation(@gimbal.order, floats(angles)),
    rotation(@gimbal.order, floats(@path[sample])),
  )
}

fn Shot.is_at_lock(self, at: Int) -> Bool {
  lock: Degrees = if @gimbal.order.repeats { 0 } else { 90 }
  tolerance = @gimbal.lock_tolerance.units
  ((@path[at][1] - lock).units + tolerance / 2).floor_mod(180_000_000) <= tolerance
}

fn Shot.flips_at_lock(self, at: Int) -> Bool {
  @is_at_lock(at - 1) != @is_at_lock(at)
    and [0, 2].all(axis => (@path[at][axis] - @path[at - 1][axis]).abs() > 45)
}

// Returns a window for every move that the shot's own path makes without a flip.
fn Shot.takes(self) -> List<Window> {
  var recording = List<Window>()
  for at in 1..@path.size {
    if not @flips_at_lock(at) {
      recording.push(Window { start_ms: 10 * at - 9, end_ms: 10 * at })
    }
  }

  recording
}

test "a shot that the motors can follow gets a plan with no flips, but for its own at the lock" {
  var rng = random.new(2)
  for _ in 0..2000 {
    shot = random_shot(edit rng)
    made = plan(shot.track(), shot.gimbal, shot.takes())
    expect made.flips.all(flip => shot.flips_at_lock(flip.sample))
    shot.expect_rules(made, shot.takes())
  }
}

test "limits that cut a thousandth of a degree into a shot cause no refusal or flip" (seed: u64) {
  var rng = random.new(seed)
  tolerances: [Degrees; 4] = [0, 0.001, 1, 40]
  cuts: [Degrees; 4] = [0, 0.000001, 0.0007, 0.001]
  for _ in 0..20 {
    var shot = random_shot(edit rng)
    shot.gimbal.lock_tolerance = tolerances[rng.below(4)]
    for edit travel in shot.gimbal.travel {
      :between(low, high) = travel else continue
      (raised, lowered) = (low + cuts[rng.below(4)], high - cuts[rng.below(4)])

      // An axis with no room for both cuts is fixed at one of them.
      fixed = [raised, lowered][rng.below(2)]
      travel = if raised <= lowered { :between(raised, lowered) } else { :between(fixed, fixed) }
    }

    made = plan(shot.track(), shot.gimbal, shot.takes())
    expect made.flips.all(flip => shot.flips_at_lock(flip.sample))
    shot.expect_rules(made, shot.takes(), past_limit: 0.001)
  }
}

// README.md gives this distance and this tolerance.
test "32-bit floats may rest on any limits, from 0.4 degrees off the lock or within its tolerance" (
  seed: u64,
) {
  var rng = random.new(seed)
  places: [(Degrees, Degrees); 9] = [
    (0.4, 0),
    (-0.4, 0),
    (179.6, 0),
    (3, 0),
    (70, 0),
    (0, 0.001),
    (0.001, 0.8),
    (-0.05, 0.8),
    (0.4, 0.8),
  ]
  for order in space.EulerOrder.all {
    for (clearance, lock_tolerance) in places {
      lock: Degrees = if order.repeats { 0 } else { -90 }
      pose = [random_angle(edit rng, 400), lock + clearance, random_angle(edit rng, 400)]
      var travel: [Travel; 3] = [:endless, :endless, :endless]
      for axis, angle in pose { travel[axis] = :between(angle, angle) }
      shot = Shot { gimbal: Gimbal { order, travel, max_step: 0, lock_tolerance }, path: [pose] }
      expect plan(shot.track().map(sample => in_32_bits(sample)), shot.gimbal, []).angles == [pose]
    }
  }
}

// Returns an angle that's finer than a plan's, as an encoder or a file with more places would give.
fn fine_angle(edit rng: random.Rng, most: F64) -> F64 {
  parts = [1024.0 / 360.0, 65_536.0 / 360.0, 128.0, 3.0, 1e7, 1e8][rng.below(6)]
  ((2.0 * rng.float() - 1.0) * most * parts).round() / parts
}

test "away from lock, every axis may run at just the maximum step from any start" (seed: u64) {
  var rng = random.new(seed)
  for order in space.EulerOrder.all {
    max_step = Degrees.units(1 + rng.below(2_000_000))
    level = if order.repeats { 90.0 } else { 0.0 }
    start = [
      fine_angle(edit rng, 400.0),
      level + fine_angle(edit rng, 40.0),
      fine_angle(edit rng, 400.0),
    ]
    pace = [0, 1, 2].map(_ => F64(rng.below(3) - 1) * float(max_step))
    track = List.filled_by(20, at => {
      pose = [0, 1, 2].map(axis => start[axis] + F64(at) * pace[axis])
      Sample.from_degrees(10 * at, order, pose[0], pose[1], pose[2])
    })

    rig = Gimbal { order, travel: [:endless, :endless, :endless], max_step }
    expect plan(track, rig, []).flips.is_empty()
  }
}

// The middle axis ends at the lock, so the only way across is to turn both outer axes around.
test "a sample on the lock, or any distance from it, never hides a turn-around" (seed: u64) {
  var rng = random.new(seed)
  for order in space.EulerOrder.all {
    low: Degrees = if order.repeats { 0 } else { -90 }
    lock = low + if rng.below(2) == 0 { 0 } else { 180 }
    max_step = 200 + random_angle(edit rng, 190)
    pace = Degrees.units(2_000_000 + rng.below(min(max_step, 80).units - 4_000_000))
    misses: [Degrees; 5] = [0, 0.0004, -0.0004, 0.0006, 1]
    (first, third) = (random_angle(edit rng, 180), random_angle(edit rng, 180))
    shot = Shot {
      gimbal: Gimbal { order, travel: [:endless, :between(low, low + 180), :endless], max_step },
      path: [-pace, misses[rng.below(5)], pace].map(off => [first, lock + off, third]),
    }

    window = Window { start_ms: 0, end_ms: 30 }
    expect plan(shot.track(), shot.gimbal, [window]) fails :blocked([_])
    expect plan(shot.track(), shot.gimbal, []).flips.size == 1
  }
}

test "a take that turns one outer axis any way and the other 45 degrees or less keeps to its side" (
  seed: u64,
) {
  var rng = random.new(seed)
  for order in space.EulerOrder.all {
    level = Degrees.units(180_000_000 * rng.below(2)) + if order.repeats { 90 } else { 0 }
    var turns = [random_angle(edit rng, 179.999999), random_angle(edit rng, 45)]
    rng.shuffle(edit turns)
    start = [
      random_angle(edit rng, 400),
      level + random_angle(edit rng, 89),
      random_angle(edit rng, 400),
    ]
    end = [start[0] + turns[0], level + random_angle(edit rng, 89), start[2] + turns[1]]
    shot = Shot {
      gimbal: Gimbal { order, travel: [:endless; 3], max_step: 180, start },
      path: [start, end],
    }

    expect plan(shot.track(), shot.gimbal, [whole_shot]) == Plan { angles: shot.path, flips: [] }
  }
}

test "near the lock, nothing that the outer axes do is too fast" (seed: u64) {
  var rng = random.new(seed)
  for order in space.EulerOrder.all {
    lock: Degrees = if order.repeats { 0 } else { -90 }
    near = lock + random_angle(edit rng, 30) + if rng.below(2) == 0 { 0 } else { 180 }
    max_step = 20 + random_angle(edit rng, 19)
    var middles = [near, near + random_angle(edit rng, max_step - 0.000002)]
    rng.shuffle(edit middles)
    shot = Shot {
      gimbal: Gimbal { order, travel: [:endless, :endless, :endless], max_step },
      path: middles.map(middle => [
        random_angle(edit rng, 180),
        middle,
        random_angle(edit rng, 180),
      ]),
    }

    // It's planned in a pause. In a take, any flip that it needs is reported.
    made = plan(shot.track(), shot.gimbal, [])
    shot.expect_rules(made, [])
    if not made.flips.is_empty() {
      expect plan(shot.track(), shot.gimbal, [Window { start_ms: 0, end_ms: 20 }]) fails :blocked([
        _,
      ])
    }
  }
}

test "a plan keeps the rules on a gimbal that the shot wasn't made for" {
  steps: [Degrees; 6] = [3, 20, 89, 135, 180, 1000]
  tolerances: [Degrees; 5] = [0, 0.001, 1, 40, 180]
  var rng = random.new(3), flips = 0
  for _ in 0..4000 {
    var shot = random_shot(edit rng)
    shot.gimbal.max_step = steps[rng.below(6)]
    shot.gimbal.lock_tolerance = tolerances[rng.below(5)]
    for edit travel in shot.gimbal.travel {
      center = random_angle(edit rng, 200)
      reach = Degrees.units(90_000_000 + rng.below(150_000_000))
      travel = :between(center - reach, center + reach)
    }

    start_ms = rng.below(500)
    recording = [Window { start_ms, end_ms: start_ms + 1 + rng.below(100) }]
    made = plan(shot.track(), shot.gimbal, recording) catch e {
      expect e is :blocked(_) | :out_of_reach(_) | :too_fast(_)
      continue
    }

    shot.expect_rules(made, recording)
    flips += made.flips.size
  }

  expect flips >= 500
}

// Returns a shot on a gimbal that it wasn't made for, whose motors only just keep up.
fn timed_shot(edit rng: random.Rng) -> Shot {
  var shot = random_shot(edit rng)
  tolerances: [Degrees; 4] = [0, 0.001, 1, 40]
  shot.gimbal.lock_tolerance = tolerances[rng.below(4)]
  for axis in 0..3 {
    // Some limits cut just into the path, so that a flip may end in their allowance.
    low = shot.path[rng.below(shot.path.size)][axis] + 0.0007
    width = Degrees.units(200_000_000 + rng.below(400_000_000))
    shot.gimbal.travel[axis] = match rng.below(4) {
      0 => :endless
      1 => :between(low, low + width)
      else => :between(-width, 100)
    }
  }

  least = shot.gimbal.max_step.units / 10_000 + 1
  shot.gimbal.timing = Timing {
    speeds: [least + rng.below(least), least + rng.below(least), least + rng.below(least)],
    settling_ms: rng.below(2) * rng.below(30),
  }

  shot
}

fn random_takes(edit rng: random.Rng) -> List<Window> {
  List.filled_by(rng.below(4), _ => {
    start_ms = rng.below(600)
    Window { start_ms, end_ms: start_ms + 1 + rng.below(80) }
  })
}

test "a timed plan keeps to the speeds, and only leaves the track in a flip" {
  var rng = random.new(4), long_flips = 0
  for _ in 0..6000 {
    shot = timed_shot(edit rng)
    recording = random_takes(edit rng)
    made = plan(shot.track(), shot.gimbal, recording) catch e {
      expect e is :blocked(_) | :out_of_reach(_) | :too_fast(_)
      continue
    }

    shot.expect_rules(made, recording, past_limit: 0.001)
    long_flips += made.flips.count(flip => flip.moves > 1)
  }

  expect long_flips >= 500
}

// Records all but the move to sample `end`, which is made longer by `extra_ms`.
fn Shot.conflicts_with_pause(self, end: Int, extra_ms: Int) -> List<Conflict> {
  var track = @track()
  for edit sample in track[end..] { sample.time_ms += extra_ms }
  recording = [
    Window { start_ms: -1, end_ms: 10 * (end - 1) },
    Window { start_ms: 10 * end + extra_ms + 1, end_ms: Int.max_value() },
  ]

  _ = plan(track, @gimbal, recording) catch e {
    if e is :blocked(conflicts) { return conflicts }
    expect extra_ms == 0  // More time is no reason for any other refusal.
  }

  []
}

test "a pause that's made longer by its shortfall is just long enough" {
  var rng = random.new(5), tried = 0
  for _ in 0..6000 {
    var shot = timed_shot(edit rng)
    if edit shot.gimbal.timing is some(timing) { timing.settling_ms = 0 }

    end = 1 + rng.below(shot.path.size)
    [conflict] = shot.conflicts_with_pause(end, 0) else continue
    shortfall_ms = conflict.shortfall_ms else continue
    expect shot.conflicts_with_pause(end, shortfall_ms).is_empty()
    expect shot.conflicts_with_pause(end, shortfall_ms - 1).map(other => other.shortfall_ms) == [1]
    tried += 1
  }

  expect tried >= 100
}

test "motors that are fast enough for any flip in one move get the plan that they would untimed" {
  var rng = random.new(6), flips = 0
  for _ in 0..6000 {
    var shot = timed_shot(edit rng)

    // Each pause is one move.
    recording = List.filled_by(31, at => Window { start_ms: 20 * at + 1, end_ms: 20 * at + 10 })
    shot.gimbal.timing = none
    untimed = plan(shot.track(), shot.gimbal, recording) catch _ { continue }
    shot.gimbal.timing = Timing { speeds: [1_000_000; 3] }
    expect plan(shot.track(), shot.gimbal, recording) == untimed
    flips += untimed.flips.size
  }

  expect flips >= 500
}

test "a shot that the motors can follow gets a plan from its own first angles" {
  var rng = random.new(7)
  for _ in 0..2000 {
    var shot = random_shot(edit rng)
    shot.gimbal.start = shot.path[0]
    made = plan(shot.track(), shot.gimbal, shot.takes())
    expect made.angles[0] == shot.path[0]
      and made.flips.all(flip => shot.flips_at_lock(flip.sample))
    shot.expect_rules(made, shot.takes())
  }
}

test "a shot may be recorded from wherever the last one's plan left the motors" (seed: u64) {
  var rng = random.new(seed)
  for _ in 0..20 {
    shot = timed_shot(edit rng)
    track = shot.track().map(sample => if rng.below(2) == 0 { in_32_bits(sample) } else { sample })
    made = plan(track, shot.gimbal, []) catch _ { continue }
    for at, start in made.angles {
      if made.flips.any(flip => flip.start_sample() < at < flip.sample) { continue }
      expect plan([track[at]], Gimbal { ..shot.gimbal, start }, [
        Window { start_ms: 0, end_ms: 1000 },
      ]).angles == [start]
    }
  }
}

test "a timed plan from any start keeps the rules, and is on the track if that's recorded" {
  var rng = random.new(8), first_flips = 0
  for _ in 0..6000 {
    var shot = timed_shot(edit rng)
    (track, wanted) = (shot.track(), shot.path[0])
    timing = shot.gimbal.timing else panic("it's timed")
    most: Degrees = [0.002, shot.gimbal.max_step, 400][rng.below(3)]
    for axis in 0..3 { shot.path[0][axis] += random_angle(edit rng, most) }
    shot.gimbal.start = shot.path[0]
    var recording = random_takes(edit rng)
    if rng.below(3) == 0 {
      recording.push(Window { start_ms: timing.settling_ms, end_ms: 40 })
    }

    made = plan(track, shot.gimbal, recording) catch e {
      expect e is :blocked(_)
        | :out_of_reach(_)
        | :too_fast(_)
        | :start_past_limit(_)
        | :start_off_track(_)
      continue
    }

    expect made.angles[0] == shot.path[0]
    shot.expect_rules(made, recording, past_limit: 0.001)
    first_move_ms = 10 * min(1, track.size - 1)
    if recording.any(window => window.start_ms <= first_move_ms + timing.settling_ms) {
      expect shot.error_at(0, wanted) <= float(shot.gimbal.lock_tolerance) + 0.003003
    }

    first_flips += made.flips.count(flip => flip.start_sample() == 0)
  }

  expect first_flips >= 100
}

// Makes a path whose third axis is still, and whose middle axis wanders through a lock and around
// the edge of its tolerance. The gimbal can follow it, though its limits may leave little else.
fn steady_shot(edit rng: random.Rng) -> Shot {
  order = space.EulerOrder.all[rng.below(12)]
  lock = Degrees.units(180_000_000 * rng.below(2)) - if order.repeats { 0 } else { 90 }
  tolerances: [Degrees; 5] = [0.001, 0.8, 0.8, 5, 40]
  lock_tolerance = tolerances[rng.below(5)]
  steps: [Degrees; 4] = [0.25, 7, 40, 170]
  max_step = steps[rng.below(4)]
  notch = Degrees.units(min(lock_tolerance, max_step).units / 10)
  place = rng.below(17) - 8

  var pose = [random_angle(edit rng, 400), lock + notch * place, random_angle(edit rng, 400)]
  var spin: Degrees = 0, tilt: Degrees = 0, path = Path()
  for _ in 0..1 + rng.below(60) {
    path.push(pose)
    if rng.below(9) == 0 { spin = random_angle(edit rng, max_step) * rng.below(2) }
    if rng.below(5) == 0 {
      tilt = notch * (rng.below(3) * if pose[1] < lock { 1 } else { -1 })
    }

    pose = [pose[0] + spin, pose[1] + tilt, pose[2]]
  }

  Shot.around(path, order, max_step, lock_tolerance, edit rng)
}

// Gives the path a gimbal that can follow it, with or without timing, and with some room or none.
fn Shot.around(
  take path: Path,
  order: space.EulerOrder,
  max_step: Degrees,
  lock_tolerance: Degrees,
  edit rng: random.Rng,
) -> Shot {
  var travel: [Travel; 3] = [:endless, :endless, :endless]
  for axis in 0..3 {
    visited = path.map(angles => angles[axis]).sorted()
    room = random_angle(edit rng, 200).abs() * rng.below(3)
    if rng.below(4) > 0 {
      travel[axis] = :between(visited[0] - room, visited[visited.size - 1] + room)
    }
  }

  least = max_step.units / 10_000
  timing: Timing? = if rng.below(2) == 0 {
    Timing { speeds: [least + rng.below(least); 3] }
  } else {
    none
  }

  Shot { gimbal: Gimbal { order, travel, max_step, lock_tolerance, timing }, path }
}

fn Shot.is_beside_lock(self, at: Int) -> Bool {
  @is_at_lock(at) and @path[at][1].units % 90_000_000 != 0
}

// Outside its flips, the plan points the camera along the track and keeps the third axis still. The
// middle axis may still be stopped at a limit, as it may with no tolerance.
fn Shot.is_followed_exactly(self, made: Plan) -> Bool {
  for at, angles in made.angles {
    flip = made.flips.first_where(flip => flip.start_sample() < at <= flip.sample)
    if flip is none and angles[2] != made.angles[max(at - 1, 0)][2] { return false }
    if flip is some(found) and at < found.sample { continue }
    is_stopped = @gimbal.travel[1] is :between(low, high) and [low, high].has(angles[1])
    allowed = 2e-6 + if is_stopped { 0.001 } else { 0.0 }
    if @error_at(at, angles) > allowed { return false }
  }

  true
}

test "a take that can be followed exactly with the third axis still is, wherever it begins" {
  var rng = random.new(9), tried = 0
  for _ in 0..4000 {
    shot = steady_shot(edit rng)
    if not List.filled_by(shot.path.size, at => shot.is_beside_lock(at)).has(true) { continue }
    made = plan(shot.track(), shot.gimbal, [whole_shot])
    expect (shot, shot.is_followed_exactly(made)) == (shot, true)
    tried += 1
  }

  expect tried >= 3000
}

test "a take goes on following the track exactly until the track turns the third axis" {
  var rng = random.new(10)
  for _ in 0..4000 {
    var shot = steady_shot(edit rng)
    shot.gimbal.start = shot.path[0]
    shot.gimbal.travel[2] = :endless
    steady = 1 + rng.below(shot.path.size)
    pace = random_angle(edit rng, min(shot.gimbal.max_step, 10))
    for at, edit pose in shot.path[steady..] { pose[2] += pace * (at + 1) }
    made = plan(shot.track(), shot.gimbal, [whole_shot])
    expect (shot, made.angles[..steady]) == (shot, shot.path[..steady])
  }
}

test "a tolerance that changes no flip never takes the gimbal off angles that it follows exactly" {
  set_time_limit(120s)
  var rng = random.new(11), flips = 0
  for _ in 0..12_000 {
    var shot = steady_shot(edit rng)
    for axis in [0, 2] {
      reach = 180 + random_angle(edit rng, 300).abs()
      shot.gimbal.travel[axis] = :between(-reach, reach)
    }

    // The track jumps to a new mark, so that flips have to land beside the lock too.
    jump = [random_angle(edit rng, 180), random_angle(edit rng, 180)]
    for edit pose in shot.path[rng.below(shot.path.size + 1)..] {
      pose = [pose[0] + jump[0], pose[1], pose[2] + jump[1]]
    }

    recording = random_takes(edit rng)
    strict = plan(shot.track(), Gimbal { ..shot.gimbal, lock_tolerance: 0 }, recording) catch _ {
      continue
    }

    made = plan(shot.track(), shot.gimbal, recording) catch _ { continue }
    spans = [made, strict].map(one => one.flips.map(flip => (flip.start_ms, flip.end_ms)))
    if spans[0] != spans[1] or not shot.is_followed_exactly(strict) { continue }
    expect (shot, recording, shot.is_followed_exactly(made)) == (shot, recording, true)
    flips += made.flips.size
  }

  expect flips >= 500
}

// Their rounding moves the track's own third axis a little, so no plan is quite exact.
test "a tilt of 32-bit floats goes straight through the lock, and may begin beside it" (seed: u64) {
  var rng = random.new(seed)
  for order in space.EulerOrder.all {
    lock = Degrees.units(180_000_000 * rng.below(2)) - if order.repeats { 0 } else { 90 }
    pace = Degrees.units((10_000 + rng.below(50_000)) * (2 * rng.below(2) - 1))
    (first, third, from) = (random_angle(edit rng, 180), random_angle(edit rng, 180), rng.below(60))
    shot = Shot {
      gimbal: Gimbal { order, travel: [:endless; 3], max_step: 15, lock_tolerance: 0.8 },
      path: List.filled_by(100, at => [first, lock + pace * (from + at - 50), third]),
    }

    made = plan(shot.track().map(sample => in_32_bits(sample)), shot.gimbal, [whole_shot])
    for at, angles in made.angles {
      expect shot.error_at(at, angles) <= 0.0001
      expect (angles[2] - made.angles[0][2]).abs() <= 0.01
    }
  }
}

// Makes a path that nods through a lock and back, sometimes within the tolerance, while both outer
// axes wander. Now and then it holds, or goes off far enough for the limits to matter.
fn nodding_shot(edit rng: random.Rng) -> Shot {
  order = space.EulerOrder.all[rng.below(12)]
  lock = Degrees.units(180_000_000 * rng.below(2)) - if order.repeats { 0 } else { 90 }
  tolerances: [Degrees; 5] = [0.001, 0.8, 0.8, 5, 40]
  lock_tolerance = tolerances[rng.below(5)]
  steps: [Degrees; 5] = [0.25, 7, 40, 40, 170]
  max_step = steps[rng.below(5)]
  notch = Degrees.units(min(lock_tolerance, max_step).units / 11)
  fastest: [Degrees; 4] = [0.02, 2, 2, 30]
  paces = fastest.map(pace => min(pace, Degrees.units(max_step.units / 2)))

  var place = rng.below(19) - 9, mark = -place, path = Path()
  var first = random_angle(edit rng, 400), third = random_angle(edit rng, 400)
  var pan: Degrees = 0, roll = random_angle(edit rng, paces[0])
  for _ in 0..2 + rng.below(80) {
    path.push([first, lock + notch * place, third])
    if place == mark { mark = rng.below(23) - 11 }
    if rng.below(12) == 0 { pan = random_angle(edit rng, paces[rng.below(4)]) }
    if rng.below(12) == 0 {
      roll = random_angle(edit rng, paces[rng.below(3)]) * rng.below(3)
    }

    place += (mark - place).sign() * min(rng.below(3), (mark - place).abs())
    first += pan
    third += roll
  }

  Shot.around(path, order, max_step, lock_tolerance, edit rng)
}

// Returns the two ends of each series of samples at lock in which the path goes through it.
fn Shot.passages(self) -> List<(Int, Int)> {
  var found = List<(Int, Int)>(), from = 0
  for at in 0..@path.size {
    if not @is_at_lock(at) { from = at }
    if not @is_at_lock(at) or (at + 1 < @path.size and @is_at_lock(at + 1)) { continue }
    to = min(at + 1, @path.size - 1)
    if @side_of(@path[from]) * @side_of(@path[to]) < 0
        and [0, 2].all(axis => (@path[to][axis] - @path[from][axis]).abs() <= 45) {
      found.push((from, to))
    }
  }

  found
}

// This is 1 or -1, or 0 on a lock.
fn Shot.side_of(self, pose: [Degrees; 3]) -> Int {
  past_lock = (pose[1] + if @gimbal.order.repeats { 0 } else { 90 }).units.floor_mod(360_000_000)
  past_lock.sign() * (180_000_000 - past_lock).sign()
}

// Between these samples the plan goes through the lock, in either solution, and neither outer axis
// runs far ahead of the path's. If the path crosses just once, the middle axis keeps to it.
fn Shot.is_taken_through(self, made: Plan, from: Int, to: Int) -> Bool {
  (entry, wanted) = (made.angles[from], @path[from])
  solution = @side_of(entry) * @side_of(wanted)
  sides = @path[from..=to].map(pose => @side_of(pose) * @side_of(wanted))
  for at in from..=to {
    moves =
      [0, 1, 2].map(axis => (made.angles[at][axis] - entry[axis], @path[at][axis] - wanted[axis]))
    most = 90 + moves[2].1.abs()  // The first axis may take the third's spin.
    if [moves[0], moves[2]].any(((done, asked)) => (done - asked).abs() > most) { return false }
    is_held = at == to or sides.reversed().is_sorted()
    if is_held and (moves[1].0 - moves[1].1 * solution).abs() > 0.001 { return false }
  }

  @side_of(made.angles[to]) == -@side_of(entry)
}

// Half of the tracks with a raised tolerance have been through 32-bit floats.
fn Shot.stored_track(self, edit rng: random.Rng) -> List<Sample> {
  if @gimbal.lock_tolerance < 0.8 or rng.below(2) == 0 { return @track() }
  @track().map(sample => in_32_bits(sample))
}

test "a take that starts on the track goes through the lock wherever the track does" {
  var rng = random.new(12), tried = 0
  for _ in 0..3000 {
    var shot = nodding_shot(edit rng)
    shot.gimbal.start = shot.path[0]
    made = plan(shot.stored_track(edit rng), shot.gimbal, [whole_shot])
    for (from, to) in shot.passages() {
      expect (shot, from, shot.is_taken_through(made, from, to)) == (shot, from, true)
      tried += 1
    }
  }

  expect tried >= 2000
}

test "a take with no start begins where it can go through the lock wherever the track does" {
  var rng = random.new(13), tried = 0
  for _ in 0..3000 {
    shot = nodding_shot(edit rng)
    if not List.filled_by(shot.path.size, at => shot.is_beside_lock(at)).has(true) { continue }
    made = plan(shot.stored_track(edit rng), shot.gimbal, [whole_shot])
    for (from, to) in shot.passages() {
      expect (shot, from, shot.is_taken_through(made, from, to)) == (shot, from, true)
      tried += 1
    }
  }

  expect tried >= 2000
}

test "a flip ends where the take after it can go through the lock wherever the track does" {
  var rng = random.new(14), tried = 0
  for _ in 0..3000 {
    var shot = nodding_shot(edit rng), start = shot.path[0]
    for axis, travel in shot.gimbal.travel {
      (low, high) = if travel is :between(a, b) { (a, b) } else { (-400, 400) }
      start[axis] = low + Degrees.units(rng.below((high - low).units + 1))
    }

    // There's one move to get from anywhere to the track, and it's long enough for any flip.
    shot.gimbal.start = start
    shot.gimbal.timing = Timing { speeds: [shot.gimbal.max_step.units / 10_000; 3] }
    track = shot.stored_track(edit rng)
    made = plan([Sample { ..track[0], time_ms: -1_000_000 }] + track, shot.gimbal, [
      Window { ..whole_shot, start_ms: 1 },
    ])
    if made.flips.is_empty() { continue }
    recorded = Plan { angles: made.angles[1..], flips: [] }
    for (from, to) in shot.passages() {
      expect (shot, from, shot.is_taken_through(recorded, from, to)) == (shot, from, true)
      tried += 1
    }
  }

  expect tried >= 2000
}

// Returns the path's track, but tipped sideways between the first axis and the middle one. So it
// passes `miss` degrees from the lock.
fn Shot.tipped_track(self, miss: F64) -> List<Sample> {
  order = @gimbal.order
  var tip: [F64; 3] = [0.0; 3]
  tip[3 - order.first - order.second] = miss
  tipped = Sample.from_degrees(0, :xyz, tip[0], tip[1], tip[2]).orientation
  List.filled_by(@path.size, at => {
    [first, middle, third] = floats(@path[at])
    outer = Sample.from_degrees(0, order, first, 0.0, 0.0).orientation
    inner = Sample.from_degrees(0, order, 0.0, middle, third).orientation
    Sample { time_ms: 10 * at, orientation: outer.times(tipped).times(inner) }
  })
}

test "a tilt that just misses the lock crosses it beside the nearest sample" (seed: u64) {
  var rng = random.new(seed)
  for order in space.EulerOrder.all {
    lock = Degrees.units(180_000_000 * rng.below(2)) - if order.repeats { 0 } else { 90 }
    tolerances: [Degrees; 3] = [0.8, 5, 20]
    lock_tolerance = tolerances[rng.below(3)]
    notch = Degrees.units(lock_tolerance.units / (5 + rng.below(40)) * (2 * rng.below(2) - 1))

    // It goes from just outside the tolerance to just outside it again, or to within it.
    edge = lock_tolerance.units / 2 / notch.abs().units + 2
    (first, third) = (random_angle(edit rng, 180), random_angle(edit rng, 180))
    (pan, roll) = (random_angle(edit rng, 0.1), random_angle(edit rng, 0.1))
    begin = lock - notch * edge + random_angle(edit rng, notch.abs())
    var shot = Shot {
      gimbal: Gimbal { order, travel: [:endless; 3], max_step: 15, lock_tolerance },
      path: List.filled_by(2 * edge + 2 - rng.below(3), at => [
        first + pan * at,
        begin + notch * at,
        third + roll * at,
      ]),
    }

    if rng.below(2) == 0 { shot.gimbal.timing = Timing { speeds: [1500; 3] } }
    var track = shot.tipped_track(float(random_angle(edit rng, lock_tolerance)) / 12.0)
    if rng.below(2) == 0 { track = track.map(sample => in_32_bits(sample)) }
    if rng.below(2) == 0 {
      shot.gimbal.start = plan(track[..1], shot.gimbal, []).angles[0]
    }

    made = plan(track, shot.gimbal, [whole_shot])
    solution = shot.side_of(made.angles[0]) * shot.side_of(shot.path[0])
    nearest = shot.path.find_min_by(pose => (pose[1] - lock).abs())
    for at, angles in made.angles {
      expect nearest == at or shot.side_of(angles) == solution * shot.side_of(shot.path[at])
      expect [0, 2].all(axis => (angles[axis] - made.angles[0][axis]).abs() <= 45)
    }
  }
}

// A panic would break none of the claims, so only this looks for one.
test "any input gets a plan or a reason, and no panic" (
  gimbal: Gimbal,
  orientations: List<[F64; 4]>,
  takes: List<(u8, u8)>,
) {
  // Most generated gimbals would be refused at once, so each is tried with sound numbers too.
  var sound = Gimbal {
    ..gimbal,
    timing: gimbal.timing.map(timing => Timing {
      speeds: [max(timing.speeds[0], 1), max(timing.speeds[1], 1), max(timing.speeds[2], 1)],
      settling_ms: max(timing.settling_ms, 0),
    }),
    max_step: max(gimbal.max_step, 0),
    lock_tolerance: max(gimbal.lock_tolerance, 0),
  }

  far: Degrees = 1_000_000_000_000
  for edit travel in sound.travel {
    :between(a, b) = travel else continue
    travel = :between(min(a, b).clamp(-far, far), max(a, b).clamp(-far, far))
  }

  if edit sound.start is some(start) {
    for axis, travel in sound.travel {
      (low, high) = if travel is :between(a, b) { (a, b) } else { (-far, far) }
      start[axis] = start[axis].clamp(low, high)
    }
  }

  track = List.filled_by(orientations.size, at => Sample {
    time_ms: 10 * at,
    orientation: space.Quat { parts: orientations[at] },
  })

  recording = takes.map(((start, length)) => Window {
    start_ms: Int(start),
    end_ms: Int(start) + Int(length) + 1,
  })

  for rig in [gimbal, sound, Gimbal { ..sound, start: none }] {
    made = plan(track, rig, recording) catch _ { continue }
    expect made.angles.size == track.size
  }
}
