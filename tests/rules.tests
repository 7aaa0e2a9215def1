// Tries the rules on random shots with fine angles, where no search of every pose is possible.

import gimbal { Degrees, Gimbal, Plan, Sample, Timing, Travel, Window, plan }
import random
import extra/space
import ./helpers { float, in_32_bits, whole_shot }
import ./shots { Shot, random_angle, random_shot }

test "a shot that the motors can follow gets a plan with no flips, but for its own at the lock" {
  var rng = random.new(2)
  for _ in 0..2000 {
    shot = random_shot(edit rng)
    made = plan(shot.track(), shot.gimbal, shot.takes())
    expect made.flips.all(flip => shot.flips_at_lock(flip.sample))
    shot.expect_rules(made, shot.takes())
  }
}

test "limits that cut a thousandth of a degree into a shot cause no refusal or flip" (seed: u64) {
  var rng = random.new(seed)
  tolerances: [Degrees; 4] = [0, 0.001, 1, 40]
  cuts: [Degrees; 4] = [0, 0.000001, 0.0007, 0.001]
  for _ in 0..20 {
    var shot = random_shot(edit rng)
    shot.gimbal.lock_tolerance = tolerances[rng.below(4)]
    for edit travel in shot.gimbal.travel {
      :between(low, high) = travel else continue
      (raised, lowered) = (low + cuts[rng.below(4)], high - cuts[rng.below(4)])

      // An axis with no room for both cuts is fixed at one of them.
      fixed = [raised, lowered][rng.below(2)]
      travel = if raised <= lowered { :between(raised, lowered) } else { :between(fixed, fixed) }
    }

    made = plan(shot.track(), shot.gimbal, shot.takes())
    expect made.flips.all(flip => shot.flips_at_lock(flip.sample))
    shot.expect_rules(made, shot.takes(), past_limit: 0.001)
  }
}

// README.md gives this distance and this tolerance.
test "32-bit floats may rest on any limits, from 0.4 degrees off the lock or within its tolerance" (
  seed: u64,
) {
  var rng = random.new(seed)
  places: [(Degrees, Degrees); 9] = [
    (0.4, 0),
    (-0.4, 0),
    (179.6, 0),
    (3, 0),
    (70, 0),
    (0, 0.001),
    (0.001, 0.8),
    (-0.05, 0.8),
    (0.4, 0.8),
  ]
  for order in space.EulerOrder.all {
    for (clearance, lock_tolerance) in places {
      lock: Degrees = if order.repeats { 0 } else { -90 }
      pose = [random_angle(edit rng, 400), lock + clearance, random_angle(edit rng, 400)]
      var travel: [Travel; 3] = [:endless, :endless, :endless]
      for axis, angle in pose { travel[axis] = :between(angle, angle) }
      shot = Shot { gimbal: Gimbal { order, travel, max_step: 0, lock_tolerance }, path: [pose] }
      expect plan(shot.track().map(sample => in_32_bits(sample)), shot.gimbal, []).angles == [pose]
    }
  }
}

// Returns an angle that's finer than a plan's, as an encoder or a file with more places would give.
fn fine_angle(edit rng: random.Rng, most: F64) -> F64 {
  parts = [1024.0 / 360.0, 65_536.0 / 360.0, 128.0, 3.0, 1e7, 1e8][rng.below(6)]
  ((2.0 * rng.float() - 1.0) * most * parts).round() / parts
}

test "away from lock, every axis may run at just the maximum step from any start" (seed: u64) {
  var rng = random.new(seed)
  for order in space.EulerOrder.all {
    max_step = Degrees.units(1 + rng.below(2_000_000))
    level = if order.repeats { 90.0 } else { 0.0 }
    start = [
      fine_angle(edit rng, 400.0),
      level + fine_angle(edit rng, 40.0),
      fine_angle(edit rng, 400.0),
    ]
    pace = [0, 1, 2].map(_ => F64(rng.below(3) - 1) * float(max_step))
    track = List.filled_by(20, at => {
      pose = [0, 1, 2].map(axis => start[axis] + F64(at) * pace[axis])
      Sample.from_degrees(10 * at, order, pose[0], pose[1], pose[2])
    })

    rig = Gimbal { order, travel: [:endless, :endless, :endless], max_step }
    expect plan(track, rig, []).flips.is_empty()
  }
}

// The middle axis ends at the lock, so the only way across is to turn both outer axes around.
test "a sample on the lock, or any distance from it, never hides a turn-around" (seed: u64) {
  var rng = random.new(seed)
  for order in space.EulerOrder.all {
    low: Degrees = if order.repeats { 0 } else { -90 }
    lock = low + if rng.below(2) == 0 { 0 } else { 180 }
    max_step = 200 + random_angle(edit rng, 190)
    pace = Degrees.units(2_000_000 + rng.below(min(max_step, 80).units - 4_000_000))
    misses: [Degrees; 5] = [0, 0.0004, -0.0004, 0.0006, 1]
    (first, third) = (random_angle(edit rng, 180), random_angle(edit rng, 180))
    shot = Shot {
      gimbal: Gimbal { order, travel: [:endless, :between(low, low + 180), :endless], max_step },
      path: [-pace, misses[rng.below(5)], pace].map(off => [first, lock + off, third]),
    }

    window = Window { start_ms: 0, end_ms: 30 }
    expect plan(shot.track(), shot.gimbal, [window]) fails :blocked([_])
    expect plan(shot.track(), shot.gimbal, []).flips.size == 1
  }
}

test "a take that turns one outer axis any way and the other 45 degrees or less keeps to its side" (
  seed: u64,
) {
  var rng = random.new(seed)
  for order in space.EulerOrder.all {
    level = Degrees.units(180_000_000 * rng.below(2)) + if order.repeats { 90 } else { 0 }
    var turns = [random_angle(edit rng, 179.999999), random_angle(edit rng, 45)]
    rng.shuffle(edit turns)
    start = [
      random_angle(edit rng, 400),
      level + random_angle(edit rng, 89),
      random_angle(edit rng, 400),
    ]
    end = [start[0] + turns[0], level + random_angle(edit rng, 89), start[2] + turns[1]]
    shot = Shot {
      gimbal: Gimbal { order, travel: [:endless; 3], max_step: 180, start },
      path: [start, end],
    }

    expect plan(shot.track(), shot.gimbal, [whole_shot]) == Plan { angles: shot.path, flips: [] }
  }
}

test "near the lock, nothing that the outer axes do is too fast" (seed: u64) {
  var rng = random.new(seed)
  for order in space.EulerOrder.all {
    lock: Degrees = if order.repeats { 0 } else { -90 }
    near = lock + random_angle(edit rng, 30) + if rng.below(2) == 0 { 0 } else { 180 }
    max_step = 20 + random_angle(edit rng, 19)
    var middles = [near, near + random_angle(edit rng, max_step - 0.000002)]
    rng.shuffle(edit middles)
    shot = Shot {
      gimbal: Gimbal { order, travel: [:endless, :endless, :endless], max_step },
      path: middles.map(middle => [
        random_angle(edit rng, 180),
        middle,
        random_angle(edit rng, 180),
      ]),
    }

    // It's planned in a pause. In a take, any flip that it needs is reported.
    made = plan(shot.track(), shot.gimbal, [])
    shot.expect_rules(made, [])
    if not made.flips.is_empty() {
      expect plan(shot.track(), shot.gimbal, [Window { start_ms: 0, end_ms: 20 }]) fails :blocked([
        _,
      ])
    }
  }
}

test "a plan keeps the rules on a gimbal that the shot wasn't made for" {
  steps: [Degrees; 6] = [3, 20, 89, 135, 180, 1000]
  tolerances: [Degrees; 5] = [0, 0.001, 1, 40, 180]
  var rng = random.new(3), flips = 0
  for _ in 0..4000 {
    var shot = random_shot(edit rng)
    shot.gimbal.max_step = steps[rng.below(6)]
    shot.gimbal.lock_tolerance = tolerances[rng.below(5)]
    for edit travel in shot.gimbal.travel {
      center = random_angle(edit rng, 200)
      reach = Degrees.units(90_000_000 + rng.below(150_000_000))
      travel = :between(center - reach, center + reach)
    }

    start_ms = rng.below(500)
    recording = [Window { start_ms, end_ms: start_ms + 1 + rng.below(100) }]
    made = plan(shot.track(), shot.gimbal, recording) catch e {
      expect e is :blocked(_) | :out_of_reach(_) | :too_fast(_)
      continue
    }

    shot.expect_rules(made, recording)
    flips += made.flips.size
  }

  expect flips >= 500
}

// A panic would break none of the claims, so only this looks for one.
test "any input gets a plan or a reason, and no panic" (
  gimbal: Gimbal,
  orientations: List<[F64; 4]>,
  takes: List<(u8, u8)>,
) {
  // Most generated gimbals would be refused at once, so each is tried with sound numbers too.
  var sound = Gimbal {
    ..gimbal,
    timing: gimbal.timing.map(timing => Timing {
      speeds: [max(timing.speeds[0], 1), max(timing.speeds[1], 1), max(timing.speeds[2], 1)],
      settling_ms: max(timing.settling_ms, 0),
    }),
    max_step: max(gimbal.max_step, 0),
    lock_tolerance: max(gimbal.lock_tolerance, 0),
  }

  far: Degrees = 1_000_000_000_000
  for edit travel in sound.travel {
    :between(a, b) = travel else continue
    travel = :between(min(a, b).clamp(-far, far), max(a, b).clamp(-far, far))
  }

  if edit sound.start is some(start) {
    for axis, travel in sound.travel {
      (low, high) = if travel is :between(a, b) { (a, b) } else { (-far, far) }
      start[axis] = start[axis].clamp(low, high)
    }
  }

  track = List.filled_by(orientations.size, at => Sample {
    time_ms: 10 * at,
    orientation: space.Quat { parts: orientations[at] },
  })

  recording = takes.map(((start, length)) => Window {
    start_ms: Int(start),
    end_ms: Int(start) + Int(length) + 1,
  })

  for rig in [gimbal, sound, Gimbal { ..sound, start: none }] {
    made = plan(track, rig, recording) catch _ { continue }
    expect made.angles.size == track.size
  }
}
