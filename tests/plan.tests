// Shots for a crane with no timing, and for gimbals that are made from it.

import gimbal { Conflict, Degrees, Flip, Gimbal, Plan, Sample, Travel, plan }
import extra/space
import ./helpers { window }

const crane = Gimbal {
  order: :zyx,
  travel: [:between(-180, 180), :between(-120, 120), :between(-180, 180)],
  max_step: 10,
}

// Makes a track with a sample every 100 ms, from its pan, tilt and roll.
fn moving(poses: [(Int, Int, Int)]) -> List<Sample> {
  List.filled_by(poses.size, at => {
    (pan, tilt, roll) = poses[at]
    Sample.from_degrees(100 * at, :zyx, F64(pan), F64(tilt), F64(roll))
  })
}

// Tilts from 50 degrees to 130, through the lock at 400 ms. The crane's tilt ends at 700 ms.
fn over_the_top() -> List<Sample> { moving(List.filled_by(9, at => (0, 50 + 10 * at, 0))) }

fn flipped_samples(made: Plan) -> List<Int> { made.flips.map(flip => flip.sample) }

test "a gentle shot gives back its own angles" {
  made = plan(moving([(0, 0, 0), (10, -5, 1), (20, -15, 2)]), crane, [window(0, 300)])
  expect made == Plan { angles: [[0, 0, 0], [10, -5, 1], [20, -15, 2]], flips: [] }
}

test "a track may have no samples, or one" {
  expect plan([], crane, [window(0, 1)]) == Plan { angles: [], flips: [] }
  expect plan(moving([(1, 2, 3)]), crane, []) == Plan { angles: [[1, 2, 3]], flips: [] }
}

test "a gimbal that tilts far enough records straight through the lock" {
  slip_rings = Gimbal { ..crane, travel: [:endless, :endless, :endless] }
  made = plan(over_the_top(), slip_rings, [window(0, 900)])
  expect made.flips.is_empty()
  expect made.angles.map(angles => angles[1]) == [50, 60, 70, 80, 90, 100, 110, 120, 130]
  expect made.angles.all(angles => angles[0] == 0 and angles[2] == 0)
}

test "with a step of a quarter turn, changing solution at the lock is still a flip" {
  max_step: Degrees = each(90, 89.999999)
  stiff = Gimbal { ..crane, travel: [:endless, :between(-90, 90), :endless], max_step }
  expect plan(over_the_top(), stiff, [window(0, 900)]) fails :blocked(_)
  expect flipped_samples(plan(over_the_top(), stiff, [])) == [5]
}

test "into the lock or out of it, a move is a flip if both outer axes go over 45 degrees" {
  rig = Gimbal { ..crane, travel: [:endless, :between(-90, 0), :endless], max_step: 100 }

  // The outer axes share this spin, and one of them can take 100 degrees of it.
  (spin, flips) = each((145.0, 0), (145.000001, 1))
  (locked_ms, other_ms) = each((0, 100), (100, 0))
  track = [
    Sample.from_degrees(locked_ms, :zyx, 0.0, -90.0, 0.0),
    Sample.from_degrees(other_ms, :zyx, spin, -80.0, 0.0),
  ]

  expect plan(track.sorted_by(sample => sample.time_ms), rig, []).flips.size == flips
}

test "a flip within the maximum step isn't too fast, however far the lock tolerance reaches" {
  rig = Gimbal {
    ..crane,
    travel: [:endless, :between(-90, 90), :endless],
    max_step: 90,
    lock_tolerance: 80,
  }

  expect flipped_samples(plan(moving([(0, -50, 0), (80, -49, 80)]), rig, [])) == [1]
  expect plan(
    moving([(0, -50, 0), (80, -49, 80)]),
    Gimbal { ..rig, max_step: 79 },
    [],
  ) fails :too_fast(1)
}

test "a plan starts wound back to put off a flip that it can't save" {
  level = Gimbal { ..crane, travel: [:between(-400, 400), :between(-90, 30), :between(-45, 45)] }
  made = plan(spin(0, 10, 91), level, [])
  expect made.angles[0] == [-360, 0, 0] and flipped_samples(made) == [77]
}

test "a flip is brought forward to before the window" {
  expect plan(over_the_top(), crane, []).flips
    == [Flip { sample: 8, start_ms: 700, end_ms: 800, kind: :other_solution }]

  made = plan(over_the_top(), crane, [window(250, 900)])
  expect made.flips == [Flip { sample: 2, start_ms: 100, end_ms: 200, kind: :other_solution }]
  expect made.angles[1] == [0, 60, 0] and made.angles[2] == [180, 110, 180]
}

test "a flip may start as a window ends, but has to end before the next starts" {
  expect flipped_samples(plan(over_the_top(), crane, [window(0, 300), window(401, 900)])) == [4]
  expect plan(over_the_top(), crane, [window(0, 301), window(401, 900)]) fails :blocked(_)
  expect plan(over_the_top(), crane, [window(0, 300), window(400, 900)]) fails :blocked(_)
}

test "a flip that can't be avoided is reported with its merged window and the lock angle" {
  conflict = Conflict { window: window(0, 900), lock_angle: 90, clearance: 30, sample: 8 }
  expect plan(over_the_top(), crane, [window(500, 900), window(0, 500)]) fails :blocked([conflict])
  expect "{conflict}"
    == "the window from 0 to 900 ms needs a flip by sample 8, 30° from the lock at 90°"
}

test "each window in trouble is reported once" {
  stiff = Gimbal { ..crane, travel: [:endless, :between(-90, 90), :endless] }
  tilts = [-85, -95, -85, -85, -85, -85, -95, -95]
  track = moving(tilts.map(tilt => (0, tilt, 0)))

  // The second window has no sample in it, and the third is fine.
  expect plan(track, stiff, [window(0, 250), window(540, 560), window(650, 800)]) fails :blocked([
    Conflict {
      window: window(0, 250),
      lock_angle: -90,
      clearance: 5,
      sample: 1,
      shortfall_ms: none,
    },
    Conflict {
      window: window(540, 560),
      lock_angle: -90,
      clearance: 5,
      sample: 6,
      shortfall_ms: none,
    },
  ])
}

test "however many windows are in trouble, the report has just those, and the rest can be shot" {
  stiff = Gimbal { ..crane, travel: [:endless, :between(-90, 90), :endless] }

  // There are four samples to a take, and every other take crosses the lock.
  track = moving(List.filled_by(2000, at => (0, if at % 8 == 1 { -95 } else { -85 }, 0)))
  takes = List.filled_by(500, at => window(400 * at, 400 * at + 250))
  crossing = takes.filter(shot => shot.start_ms % 800 == 0)
  conflicts = crossing.map(seen => Conflict {
    window: seen,
    lock_angle: -90,
    clearance: 5,
    sample: seen.start_ms / 100 + 1,
  })

  expect plan(track, stiff, takes) fails :blocked(conflicts)
  expect plan(track, stiff, takes.filter(other => not crossing.has(other))) succeeds
}

test "each lock of each axis order is reported by its own angle" {
  order = each(space.EulerOrder.all)
  side = each(-1, 1)
  lock = 90 * side + if order.repeats { 90 } else { 0 }

  // The middle axis ends at the lock, and the track steps across it.
  travel: Travel = if order.repeats { :between(0, 180) } else { :between(-90, 90) }
  stiff = Gimbal { order, travel: [:endless, travel, :endless], max_step: 10 }
  track = [
    Sample.from_degrees(0, order, 0.0, F64(lock - 4 * side), 0.0),
    Sample.from_degrees(100, order, 0.0, F64(lock + 4 * side), 0.0),
  ]

  lock_angle = Degrees.units(1_000_000 * lock)
  expect plan(track, stiff, [window(0, 200)]) fails :blocked([
    Conflict { window: window(0, 200), lock_angle, clearance: 4, sample: 1, shortfall_ms: none },
  ])
}

test "the lock is taken from the nearer end of the move, and from the earlier on a tie" {
  (from, to, lock_angle, clearance) = each((20, -10, 90, 70), (10, -20, -90, 70), (15, -15, 90, 75))
  rig = Gimbal {
    ..crane,
    travel: [:between(-180, 180), :between(-90, 90), :between(0, 0)],
    max_step: 30,
  }

  expect plan(moving([(175, from, 0), (185, to, 0)]), rig, [window(0, 200)]) fails :blocked([
    Conflict {
      window: window(0, 200),
      lock_angle: Degrees.units(1_000_000 * lock_angle),
      clearance: Degrees.units(1_000_000 * clearance),
      sample: 1,
      shortfall_ms: none,
    },
  ])
}

test "every window that one move crosses is reported" {
  stiff = Gimbal { ..crane, travel: [:endless, :between(-90, 90), :endless] }
  crossed = [window(-50, 1), window(40, 60), window(100, 150)]
  recording = [window(200, 300), crossed[2], crossed[0], crossed[1], window(-90, -80)]
  conflicts =
    crossed.map(seen => Conflict { window: seen, lock_angle: 90, clearance: 5, sample: 1 })
  expect plan(moving([(0, 85, 0), (0, 95, 0)]), stiff, recording) fails :blocked(conflicts)
}

// Returns a track that turns one axis by `pace` for each sample.
fn spin(axis: Int, pace: Int, samples: Size) -> List<Sample> {
  moving(List.filled_by(samples, at => {
    var pose = [0, 0, 0]
    pose[axis] = pace * at
    (pose[0], pose[1], pose[2])
  }))
}

test "any axis may be the one that unwinds, in either direction" {
  axis = each(0..3)
  var rig = Gimbal { ..crane, travel: [:between(0, 0), :between(0, 0), :between(0, 0)] }
  rig.travel[axis] = :between(-180, 180)
  expect plan(spin(axis, each(-10, 10), 25), rig, []).flips
    == [Flip { sample: 19, start_ms: 1800, end_ms: 1900, kind: :unwind }]
}

test "a wide limit holds against the fastest spin, wherever it is" {
  axis = each(0, 2)
  track = spin(axis, each(-179, 179), 12)
  for reach in 180..2600 by 20 {
    limit = Degrees.units(1_000_000 * reach)
    for travel in [Travel.between(-limit, limit), :between(-limit, 9000), :between(-9000, limit)] {
      var rig = Gimbal { ..crane, travel: [:endless, :endless, :endless], max_step: 180 }
      rig.travel[axis] = travel
      :between(low, high) = travel else continue
      expect plan(track, rig, []).angles.all(pose => low <= pose[axis] <= high)
    }
  }
}

test "a pan that reaches its limit is unwound between takes" {
  level = Gimbal { ..crane, travel: [:between(-200, 200), :between(-90, 30), :between(-45, 45)] }
  track = moving(List.filled_by(50, at => (10 * at, 0, 0)))
  made = plan(track, level, [window(0, 1700), window(1900, 5000)])
  expect made.flips == [Flip { sample: 18, start_ms: 1700, end_ms: 1800, kind: :unwind }]
  expect made.angles[17][0] == 170 and made.angles[18][0] == -180
}

test "a track that just misses the lock swings, unless the tolerance lets it through" {
  level = Gimbal { ..crane, travel: [:endless, :between(-120, 30), :endless] }

  // The camera tilts under the crane, and passes a quarter of a degree to one side.
  track =
    List.filled_by(5, at => Sample.from_degrees(100 * at, :yzx, -80.0 - 5.0 * F64(at), 0.25, 0.0))
  made = plan(track, level, [])
  expect made.flips.map(flip => (flip.sample, flip.kind)) == [(2, :swing), (3, :swing)]

  recording = [window(0, 500)]
  expect plan(track, level, recording) fails :blocked([
    Conflict {
      window: window(0, 500),
      lock_angle: -90,
      clearance: 0.25,
      sample: 2,
      shortfall_ms: none,
    },
  ])
  expect plan(track, Gimbal { ..level, lock_tolerance: 0.5 }, recording).flips.is_empty()
}

test "a track that outruns the motors isn't passed off as a flip" {
  poses = each([(0, 0, 0), (10, 0, 0), (21, 0, 0)], [(0, 59, 0), (0, 69, 0), (0, 80, 0)])
  expect plan(moving(poses), crane, [window(each(0, 1000), 2000)]) fails :too_fast(2)
}

test "near the lock, a pan that outruns the motors is a swing" {
  track = moving([(0, 80, 0), (10, 80, 0), (21, 80, 0)])
  expect plan(track, crane, [window(1000, 2000)]).flips.map(flip => flip.kind) == [:swing]
  expect plan(track, crane, [window(0, 2000)]) fails :blocked(_)
}

test "the lock takes the blame if the middle axis could keep up in either solution" {
  rig = Gimbal { ..crane, travel: [:endless, each(Travel.endless, :between(70, 90)), :endless] }
  expect flipped_samples(plan(moving([(0, 85, 0), (0, 105, 0)]), rig, [])) == [1]
  expect plan(moving([(0, 85, 0), (0, 106, 0)]), rig, []) fails :too_fast(1)
}

test "a pan at just the maximum step may start from an encoder's count" {
  start = 360.0 / 1024.0  // 0.3515625 is halfway between two millionths.
  track = List.filled_by(15, at => {
    Sample.from_degrees(100 * at, :zyx, start + 10.0 * F64(at), -20.0, 0.0)
  })

  expect plan(track, crane, [window(0, 1500)]).flips.is_empty()
}

// Returns a track in which the tilted camera turns 9 degrees to its own side.
fn glance_aside(tilt: F64) -> List<Sample> {
  [Sample.from_degrees(0, :yzx, tilt, 0.0, 0.0), Sample.from_degrees(100, :yzx, tilt, 9.0, 0.0)]
}

test "the lock only takes the blame for a long move within 30 degrees of it" {
  expect plan(glance_aside(60.0), crane, []).flips.map(flip => flip.kind) == [:swing]
  expect plan(glance_aside(59.0), crane, []) fails :too_fast(1)
}

test "by default, only a sample within half a thousandth of a degree counts as at the lock" {
  no_roll = Gimbal { ..crane, travel: [:endless, :between(-90, 30), :between(0, 0)] }
  expect plan([Sample.from_degrees(0, :zyx, 0.0, -89.9995, 40.0)], no_roll, []).angles
    == [[40, -89.9995, 0]]
  expect plan(
    [Sample.from_degrees(0, :zyx, 0.0, -89.999499, 40.0)],
    no_roll,
    [],
  ) fails :out_of_reach(0)
}

test "at lock the third axis stays where it is, if the first can take the spin" {
  track = moving([(0, -80, 30), (0, -90, 30), (5, -90, 30), (0, -90, 30), (0, -90, 25)])
  expect plan(track, crane, []).angles
    == [[0, -80, 30], [0, -90, 30], [5, -90, 30], [0, -90, 30], [-5, -90, 30]]
}

test "a spin straight down survives the rounding of 32-bit floats" {
  level = Gimbal { ..crane, travel: [:endless, :between(-90, 30), :between(-45, 45)] }
  track = moving(List.filled_by(200, at => (7 * at, -90, 0))).map(sample => {
    parts = sample.orientation.to_f32().parts
    tilted = [F64(parts[0]) + 3e-8, F64(parts[1]), F64(parts[2]), F64(parts[3])]
    Sample { ..sample, orientation: space.Quat { parts: tilted } }
  })

  made = plan(track, level, [window(0, 20_000)])
  expect made.angles.all(angles => angles[2] == 0)
  expect (made.angles[199][0] - 1393).abs() < 0.001
  expect plan(track, Gimbal { ..level, lock_tolerance: 0 }, []) fails :out_of_reach(_)
}

test "a long spin straight down is planned in good time, however wide the limits are" {
  wide: Travel = :between(-99_999, 99_999)
  rig = Gimbal { ..crane, travel: [wide, :between(-120, 30), wide] }
  made = plan(moving(List.filled_by(10_000, at => (9 * at, -90, 0))), rig, [])
  expect made.flips.is_empty() and made.angles[9999] == [89_991, -90, 0]
}

test "the widest limits, the largest step and the furthest times don't overflow" {
  far: Degrees = 1_000_000_000_000
  largest = Degrees.units(Int.max_value())
  travel: [Travel; 3] = [:between(far - 400, far), :between(-far, far), :between(-far, 400 - far)]
  var track = over_the_top()
  track[0].time_ms = Int.min_value()
  track[8].time_ms = Int.max_value()
  rig = Gimbal { order: :zyx, travel, max_step: largest, lock_tolerance: each(0, largest) }
  expect plan(track, rig, [window(Int.min_value(), Int.max_value())]).angles.size == 9
}

test "a quaternion's sign and length don't matter" {
  track = over_the_top().map(sample => {
    [x, y, z, w] = sample.orientation.parts
    scale = if sample.time_ms % 200 == 0 { -3.0 } else { 0.01 }
    Sample {
      ..sample,
      orientation: space.Quat { parts: [x * scale, y * scale, z * scale, w * scale] },
    }
  })

  expect plan(track, crane, []) == plan(over_the_top(), crane, [])
}

test "a sample that the limits rule out is named" {
  narrow = Gimbal { ..crane, travel: [:endless, :between(-90, 60), :endless] }
  expect plan(over_the_top(), narrow, []) fails :out_of_reach(2)
}

test "a bad track or window is refused" {
  var track = over_the_top()
  expect plan(track, crane, [window(5, 5)]) fails :empty_window(window(5, 5))

  track[3].orientation.parts = [each(0.0, F64.nan(), F64.infinity()), 0.0, 0.0, 0.0]
  expect plan(track, crane, []) fails :not_a_rotation(3)

  track[2].time_ms = each(100, 99)
  expect plan(track, crane, []) fails :out_of_order(2)
}

test "a caller can merge windows as a plan does" {
  expect gimbal.merge_windows([window(11, 20), window(5, 10), window(0, 5)])
    == [window(0, 10), window(11, 20)]
}

test "a bad gimbal is refused" {
  expect plan([], Gimbal { ..crane, max_step: -0.000001 }, []) fails :negative_step
  expect plan([], Gimbal { ..crane, lock_tolerance: -1 }, []) fails :negative_tolerance
  high: Degrees = each(-1, 1_000_000_000_001)
  expect plan(
    [],
    Gimbal { ..crane, travel: [:endless, :between(0, high), :endless] },
    [],
  ) fails :bad_travel(1)
}
