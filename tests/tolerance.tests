// The owner's shots beside the lock, on the owner's drone with a raised lock tolerance.

import gimbal { Degrees, Gimbal, Plan, Sample, Window, plan }
import extra/space
import ./helpers { Path, drone, float, in_32_bits, track_of, whole_shot }
import ./matrices { degrees_apart, rotation }

const tolerant = Gimbal { ..drone, lock_tolerance: 0.8 }

fn tilt_path(tilts: [Degrees]) -> Path { tilts.map(tilt => [0, tilt, 0]) }

fn tilting_down(from: Degrees, to: Degrees, pace: Degrees) -> Path {
  List.filled_by((from - to).units / pace.units + 1, at => [0, from - pace * at, 0])
}

fn expect_followed(path: Path, apart_ms: Int, rig: Gimbal) {
  expect plan(track_of(path, apart_ms), rig, [whole_shot]) == Plan { angles: path, flips: [] }
}

test "a tilt that holds just past the lock leaves the pan and the roll still" {
  hold = tilt_path(List.filled(749, -90.3))
  expect_followed(
    tilting_down(-80, -90.3, 0.01) + hold + tilting_down(-90.3, -100, 0.01),
    4,
    tolerant,
  )
}

test "a slow tilt through a wide tolerance leaves the pan and the roll still" {
  wide = Gimbal { ..tolerant, lock_tolerance: 5 }
  rig = each(
    wide,
    Gimbal { ..wide, start: [0, -85, 0] },
    Gimbal { ..wide, timing: none, max_step: 1 },
  )
  expect_followed(tilting_down(-85, -95, 0.01), 10, rig)
}

test "a steady tilt through the lock never runs backward" {
  expect_followed(tilting_down(-89.5, -90.6, 0.1), 40, tolerant)
  rig = Gimbal { ..tolerant, lock_tolerance: 5, timing: each(tolerant.timing, none) }
  expect_followed(tilting_down(-87, -94, 1), 250, rig)
}

test "the tolerance still saves a flip if the tilt stops at the lock" {
  var rig = tolerant
  rig.travel[1] = :between(-90, 30)
  expect plan(track_of(tilt_path([-89, -89.7, -90.3, -89.7, -89]), 500), rig, [whole_shot])
    == Plan { angles: tilt_path([-89, -89.7, -89.7, -89.7, -89]), flips: [] }
}

test "a shot that begins at or beside the lock begins with the track's own roll" {
  path = tilting_down(each(-89.7, -90, -90.3), -91, 0.1).map(pose => [20, pose[1], 30])
  expect_followed(path, 4, tolerant)
}

test "a spin beside the lock starts wound back, if it would otherwise have to drift" {
  path: Path = List.filled_by(51, at => [Degrees.units(10_000_000 * at) - 260, -89.7, 0])
  expect_followed([[-260, -89, 0]] + path, 500, tolerant)
}

test "a pan that has taken a roll beside the lock doesn't jump across it on the way past" {
  rolling: Path = List.filled_by(28, at => [0, -89.7, Degrees.units(10_000_000 * at)])
  made = plan(track_of(rolling, 500), tolerant, [whole_shot])
  expect made.angles == rolling.map(pose => [pose[2], -89.7, 0])
}

test "a tilt that was held back by its limit goes back to the track once it can" {
  var rig = tolerant
  rig.travel[1] = :between(-90.2, 30)
  expect plan(track_of(tilt_path([-89, -90.3, -90.1, -89]), 500), rig, [whole_shot]).angles
    == tilt_path([-89, -89.7, -90.1, -89])
}

test "the rounding of 32-bit floats doesn't choose the roll of a shot that looks straight down" {
  track = track_of(List.filled_by(3, _ => [33.3, -90, 0]), 500).map(sample => {
    [x, y, z, w] = in_32_bits(sample).orientation.parts
    Sample { ..sample, orientation: space.Quat { parts: [x + 6e-8, y, z, w] } }
  })

  expect plan(track, tolerant, [whole_shot]).angles.all(pose => pose[2] == 0)
}

// The roll gains a hundredth of a degree at each sample.
fn with_slow_roll(path: Path) -> Path {
  List.filled_by(path.size, at => [path[at][0], path[at][1], Degrees.units(10_000 * at)])
}

// Returns the plan's angles. They have every tilt of the path, and its pan and roll to `within`.
fn expect_tilts(path: Path, apart_ms: Int, rig: Gimbal, within: Degrees) -> Path {
  made = plan(track_of(path, apart_ms), rig, [whole_shot])
  expect made.flips.is_empty() and made.angles.map(pose => pose[1]) == path.map(pose => pose[1])
  for at, pose in made.angles {
    expect [0, 2].all(axis => (pose[axis] - path[at][axis]).abs() <= within)
  }

  made.angles
}

test "a tilt with a slow roll doesn't turn back at the lock" {
  rig = Gimbal { ..tolerant, timing: each(tolerant.timing, none) }
  _ = expect_tilts(with_slow_roll(tilting_down(-89.5, -90.6, 0.1)), 40, rig, 0.2)
}

test "a tilt with a slow roll goes through a wide tolerance with no half turn" {
  wide = Gimbal { ..tolerant, lock_tolerance: 5 }
  rig = each(
    wide,
    Gimbal { ..wide, start: [0, -85, 0] },
    Gimbal { ..wide, timing: none, max_step: 1 },
  )
  expect expect_tilts(with_slow_roll(tilting_down(-85, -95, 0.01)), 10, rig, 6).last()
    == [0, -95, 10]
}

test "a tilt with a slow roll goes through even if it ends within the tolerance" {
  path = tilting_down(-89.5, -90.3, 0.1) + tilt_path([-90.3, -90.3, -90.3])
  _ = expect_tilts(with_slow_roll(path), 40, tolerant, 0.2)
}

test "a tilt of 32-bit floats with a slow roll goes through the lock of an order that repeats" {
  var rig = Gimbal { ..tolerant, order: :zxz, start: [20, 1, 10] }
  rig.travel[1] = :between(-30, 30)
  track = List.filled_by(21, at => {
    in_32_bits(Sample.from_degrees(40 * at, :zxz, 20.0, 1.0 - 0.1 * F64(at), 10.0 - 0.01 * F64(at)))
  })

  made = plan(track, rig, [whole_shot])
  expect made.flips.is_empty()
  for at, pose in made.angles {
    expect (float(pose[1]) - (1.0 - 0.1 * F64(at))).abs() <= 0.001
  }
}

test "a shot that only rolls beside the lock gives the spin to the pan" {
  path: Path = List.filled_by(191, at => [0, -89.7, Degrees.units(1_000_000 * at)])
  expect plan(track_of(path, 40), tolerant, [whole_shot])
    == Plan { angles: path.map(pose => [pose[2], -89.7, 0]), flips: [] }
}

test "a tilt that rolls while it goes through and back within the tolerance keeps to its side" {
  var rig = tolerant
  rig.travel[1] = :between(each(-90, -120), 30)
  made = plan(track_of(with_slow_roll(tilt_path([-89, -89.7, -90.3, -89.7, -89])), 500), rig, [
    whole_shot,
  ])
  expect made.flips.is_empty()
  expect made.angles.map(pose => pose[1]) == [-89, -89.7, -89.7, -89.7, -89]
}

test "a tilt with a slow roll begins in the solution that can go through the lock" {
  path = with_slow_roll(
    tilting_down(-70, -85, 5) + tilting_down(-89.7, -90.3, 0.02) + tilting_down(-95, -125, 5)
  )
  made = plan(track_of(path, 500), tolerant, [whole_shot])
  expect made.flips.is_empty()
  expect made.angles.map(pose => pose[1]) == path.map(pose => -180 - pose[1])
}

test "a tilt with a slow roll that begins beside the lock begins with the track's own angles" {
  path = with_slow_roll(tilting_down(-89.7, -90.6, 0.1)).map(pose => [20, pose[1], pose[2] + 60])
  _ = expect_tilts(path, 500, tolerant, 0.2)
}

test "with no sample beside the lock, a plan starts near zero even if it then has to turn back" {
  path = tilting_down(-70, -85, 5) + tilt_path(List.filled(15, -90)) + tilting_down(-95, -125, 5)
  made = plan(track_of(with_slow_roll(path), 500), tolerant, [whole_shot])
  expect made.flips.is_empty() and made.angles[0] == [0, -70, 0]
}

test "a flip at lock keeps the solution that goes through, though the other is less movement" {
  path: Path = [[310, -89, 0], [318, -89.7, 1], [320, -90.3, 2], [350, -91, 30]]
  rig = Gimbal { ..tolerant, timing: none, start: path[0] }
  made = plan(track_of(path, 40), rig, [Window { start_ms: 0, end_ms: 80 }])
  expect made.flips.map(flip => flip.sample) == [3]
  expect made.angles.map(pose => pose[1]) == path.map(pose => pose[1])
}

test "a tilt that just misses the lock goes through where it comes nearest" {
  tilts = List.filled_by(201, at => -80.0 - 0.1 * F64(at))
  track = List.filled_by(201, at => Sample.from_degrees(40 * at, :xyz, 0.01, tilts[at], 0.0))
  made = plan(track, Gimbal { ..tolerant, lock_tolerance: each(5, 0.8) }, [whole_shot])
  expect made.flips.is_empty()
  for at, pose in made.angles {
    expect (float(pose[1]) - tilts[at]).abs() <= 0.011
    given = rotation(:zyx, [float(pose[0]), float(pose[1]), float(pose[2])])
    expect degrees_apart(given, rotation(:xyz, [0.01, tilts[at], 0.0])) <= 0.03
  }
}

test "a tilt that touches the lock and comes back goes through where the track does" {
  path = tilt_path([-89, -89.7, -90, -89.8, -89.7, -89.9, -90.1, -90.3, -91])
  _ = expect_tilts(with_slow_roll(path), 500, tolerant, 0.2)
}

test "a tilt that wanders back and forth in the tolerance comes out on the far side" {
  path = tilt_path([-89, -89.7, -90.2, -90.3, -89.9, -89.7, -90.1, -90.3, -91])
  _ = expect_tilts(with_slow_roll(path), 500, tolerant, 0.2)
}

test "a tilt that a limit keeps from crossing with the track goes through once it can" {
  var rig = Gimbal { ..tolerant, start: [0, -89, 0] }
  rig.travel[1] = :between(-90.2, 30)
  made =
    plan(track_of(with_slow_roll(tilt_path([-89, -89.8, -90.3, -90.1])), 500), rig, [whole_shot])
  expect made.angles.map(pose => pose[1]) == [-89, -89.8, -89.7, -90.1]
}

test "a start that's on the lock, has drifted or is on the wrong side goes through with the track" {
  path = with_slow_roll(tilting_down(-89.7, -90.6, 0.1))
  start: [Degrees; 3] = each([0, -90, 0], [60, -89.7, -60], [0, -90.3, 0])
  made = plan(track_of(path, 500), Gimbal { ..tolerant, start }, [whole_shot])
  expect made.angles[1..].map(pose => pose[1]) == path[1..].map(pose => pose[1])
  expect made.angles.last() == path.last()
}

test "the outer axes may be 45 degrees apart at the two ends, and no more" {
  (pan, tilt): (Degrees, Degrees) = each((45, -90.3), (45.000001, -89.7))
  path: Path = [[0, -89.7, 0], [15, -89.9, 1], [30, -90.1, 2], [pan, -90.3, 3]]
  rig = Gimbal { ..tolerant, max_step: 20, start: path[0] }
  expect plan(track_of(path, 500), rig, [whole_shot]).angles[3][1] == tilt
}

test "a miss that's too wide for the tilt to jump is still planned around the lock, with no flip" {
  track =
    List.filled_by(401, at => Sample.from_degrees(40 * at, :xyz, 0.3, -88.0 - 0.01 * F64(at), 0.0))
  made = plan(track, Gimbal { ..tolerant, max_step: 0.59, lock_tolerance: 3.5 }, [whole_shot])
  expect made.flips.is_empty() and made.angles.all(pose => pose[1] > -90)
}

test "if the outer axes have to turn around somewhere, it isn't where the track goes through" {
  hold = tilt_path(List.filled(15, -89.7))
  path = tilt_path([-55, -70, -85])
    + hold
    + tilt_path([-89])
    + hold
    + tilt_path([-90.3, -100, -112, -125])
  made = plan(track_of(with_slow_roll(path), 500), tolerant, [whole_shot])
  expect made.flips.is_empty()
  expect made.angles[18..].map(pose => pose[1]) == path[18..].map(pose => -180 - pose[1])
}
