// The owner's shots, on the owner's drone with its timing.

import gimbal { Conflict, Gimbal, Sample, Timing, Window, plan }

const drone = Gimbal {
  order: :zyx,
  travel: [:between(-320, 320), :between(-120, 30), :between(-200, 200)],
  max_step: 15,
  timing: Timing { speeds: [90, 60, 90] },
}

fn with_speeds(speeds: [Int; 3]) -> Gimbal { Gimbal { ..drone, timing: Timing { speeds } } }

fn with_settling(settling_ms: Int) -> Gimbal {
  Gimbal { ..drone, timing: Timing { speeds: [90, 60, 90], settling_ms } }
}

// Tilts from -45 degrees to -145. The drone's tilt ends at sample 15, and the other solution is in
// reach from sample 3.
fn under_the_drone() -> List<Sample> {
  List.filled_by(21, at => Sample.from_degrees(500 * at, :zyx, 0.0, -45.0 - 5.0 * F64(at), 0.0))
}

fn panning(pans: [F64], tilt: F64 = 0.0, apart_ms: Int = 500) -> List<Sample> {
  List.filled_by(pans.size, at => Sample.from_degrees(apart_ms * at, :zyx, pans[at], tilt, 0.0))
}

fn window(start_ms: Int, end_ms: Int) -> Window { Window { start_ms, end_ms } }

test "a motor's step is what its speed allows, if that's less than the maximum" {
  shot = window(0, 1000)
  expect plan(panning([0.0, 9.0, 18.0], 0.0, 100), drone, [shot]).flips.is_empty()
  expect plan(panning([0.0, 10.0, 20.0], 0.0, 100), drone, [shot]) fails :too_fast(1)
  expect plan(panning([0.0, 10.0, 20.0], -85.0, 100), drone, [shot]) fails :blocked([
    Conflict { window: shot, lock_angle: -90, clearance: 5, sample: 1 },
  ])
}

test "each motor has its own speed, each move its own time, and the maximum step still counts" {
  (axis, ms, step) = each((0, 100, 9.0), (1, 100, 6.0), (2, 100, 3.0), (2, 1, 0.03), (1, 999, 15.0))
  angles = [0.0, step, 2.0 * step + 0.000001]
  track = List.filled_by(3, at => {
    var pose = [0.0; 3]
    pose[axis] = -angles[at]
    Sample.from_degrees(ms * at, :zyx, pose[0], pose[1], pose[2])
  })

  expect plan(track, with_speeds([90, 60, 30]), [window(0, 9000)]) fails :too_fast(2)
}

test "a move onto a limit is measured to the track's angle, for speeds too" {
  track = [
    Sample.from_degrees(0, :zyx, 0.0, 24.0, 0.0),
    Sample.from_degrees(100, :zyx, 0.0, 30.0009, 0.0),
  ]

  expect plan(track, drone, [window(each(0, 500), 1000)]) fails :too_fast(1)
}

test "a speed below 1 is refused, naming its axis" {
  expect plan([], with_speeds([90, each(0, -1), 90]), []) fails :bad_speed(1)
  expect plan([], with_speeds([1, 1, 1]), []) succeeds
}

test "a negative settling time is refused" {
  expect plan([], with_settling(-1), []) fails :negative_settling
}

test "a flip ends more than the settling time before a window" {
  (settling_ms, end_ms) = each((0, 8000), (500, 7500), (501, 7000))
  made = plan(under_the_drone(), with_settling(settling_ms), [window(0, 2000), window(8001, 10001)])
  expect made.flips.map(flip => flip.end_ms) == [end_ms]
}

test "a move counts as in every window in its settling time, and each is reported once" {
  takes = [window(2000, 2100), window(2200, 2300), window(2400, 2500)]
  conflicts = takes.map(seen => Conflict { window: seen, lock_angle: -90, clearance: 5, sample: 1 })
  rig = with_settling(each(1900, Int.max_value()))
  expect plan(panning([0.0, 20.0, 40.0, 60.0], -85.0), rig, takes) fails :blocked(conflicts)
}
