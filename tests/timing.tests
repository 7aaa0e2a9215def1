// The owner's shots, on the owner's drone with its timing.

import gimbal { Conflict, Degrees, Gimbal, Sample, Timing, Travel, Window, plan }
import ./helpers { angles_of, drone, flip_times, panning, tilting, untimed, window }

fn with_speeds(speeds: [Int; 3]) -> Gimbal { Gimbal { ..drone, timing: Timing { speeds } } }

fn with_settling(settling_ms: Int) -> Gimbal {
  Gimbal { ..drone, timing: Timing { speeds: [90, 60, 90], settling_ms } }
}

// Tilts from -45 degrees to -145. The drone's tilt ends at sample 15, and the other solution is in
// reach from sample 3.
fn under_the_drone() -> List<Sample> { tilting(List.filled_by(21, at => -45.0 - 5.0 * F64(at))) }

const two_takes = [window(0, 2000), window(8001, 10001)]

test "a motor's step is what its speed allows, if that's less than the maximum" {
  shot = window(0, 1000)
  expect plan(panning([0.0, 9.0, 18.0], 0.0, 100), drone, [shot]).flips.is_empty()
  expect plan(panning([0.0, 10.0, 20.0], 0.0, 100), drone, [shot]) fails :too_fast(1)
  expect plan(panning([0.0, 10.0, 20.0], -85.0, 100), drone, [shot]) fails :blocked([
    Conflict { window: shot, lock_angle: -90, clearance: 5, sample: 1, shortfall_ms: none },
  ])
}

test "each motor has its own speed, each move its own time, and the maximum step still counts" {
  (axis, ms, step) = each((0, 100, 9.0), (1, 100, 6.0), (2, 100, 3.0), (2, 1, 0.03), (1, 999, 15.0))
  angles = [0.0, step, 2.0 * step + 0.000001]
  track = List.filled_by(3, at => {
    var pose = [0.0; 3]
    pose[axis] = -angles[at]
    Sample.from_degrees(ms * at, :zyx, pose[0], pose[1], pose[2])
  })

  expect plan(track, with_speeds([90, 60, 30]), [window(0, 9000)]) fails :too_fast(2)
}

test "a shot that's too fast has the same message, with or without timing" {
  rig = each(drone, untimed(drone))
  var message = ""
  _ = plan(panning([0.0, 0.0, 0.0, 0.0, 0.0, 90.0]), rig, [window(0, 9000)]) catch e {
    message = e.text()
  }

  expect message == "the track moves too fast for the motors to reach sample 5"
}

test "a move onto a limit is measured to the track's angle, for speeds too" {
  track = [
    Sample.from_degrees(0, :zyx, 0.0, 24.0, 0.0),
    Sample.from_degrees(100, :zyx, 0.0, 30.0009, 0.0),
  ]

  expect plan(track, drone, [window(each(0, 500), 1000)]) fails :too_fast(1)
}

test "a speed below 1 is refused, naming its axis" {
  expect plan([], with_speeds([90, each(0, -1), 90]), []) fails :bad_speed(1)
  expect plan([], with_speeds([1, 1, 1]), []) succeeds
}

test "a negative settling time is refused" {
  expect plan([], with_settling(-1), []) fails :negative_settling
}

test "a move counts as in every window in its settling time, and each is reported once" {
  takes = [window(2000, 2100), window(2200, 2300), window(2400, 2500)]
  conflicts = takes.map(seen => Conflict { window: seen, lock_angle: -90, clearance: 5, sample: 1 })
  rig = with_settling(each(1900, Int.max_value()))
  expect plan(panning([0.0, 20.0, 40.0, 60.0], -85.0), rig, takes) fails :blocked(conflicts)
}

test "a flip gets the time that the motors need, and they move evenly" {
  made = plan(under_the_drone(), drone, two_takes)
  expect flip_times(made) == [(:other_solution, 6000, 8000)]
  expect (made.flips[0].start_sample(), made.flips[0].sample) == (12, 16)
  expect angles_of(made, 1)[12..=16] == [-105, -92.5, -80, -67.5, -55]
  outer = angles_of(made, each(0, 2))[12..=16]
  expect outer == [0, 45, 90, 135, 180] or outer == [0, -45, -90, -135, -180]
  expect flip_times(plan(under_the_drone(), drone, [window(0, 2000), window(9900, 10001)]))
    == [(:other_solution, 7500, 9500)]
}

test "a settling time brings a flip forward, and a slower motor makes it longer" {
  (rig, start_ms, end_ms) = each(
    (with_settling(500), 5500, 7500),
    (with_settling(501), 5000, 7000),
    (with_speeds([90, 60, 60]), 5000, 8000),
    (untimed(drone), 7500, 8000),
  )

  expect flip_times(plan(under_the_drone(), rig, two_takes))
    == [(:other_solution, start_ms, end_ms)]
}

fn tilt_conflict(seen: Window, shortfall_ms: Int?) -> Conflict {
  Conflict { window: seen, lock_angle: -90, clearance: 30, sample: 16, shortfall_ms }
}

test "a pause that's too short for the flip blocks the next window, and says by how much" {
  (end_ms, start_ms, shortfall_ms) = each((6500, 8001, 500), (5000, 6001, 1000))
  second = window(start_ms, 10001)
  expect plan(under_the_drone(), drone, [window(0, end_ms), second]) fails :blocked([
    tilt_conflict(second, shortfall_ms),
  ])
}

test "a conflict's message has its shortfall" {
  expect "{tilt_conflict(window(8001, 10001), 500)}"
    == "the window from 8001 to 10001 ms needs a flip by sample 16, 30° from the lock at -90°, and the pause before it is 500 ms too short"
}

test "there's no shortfall without a pause just before the window, or if no time would do" {
  // The pause is before another window in the second of these, and ends too soon in the third.
  takes = each(
    [window(-9, -8), window(0, 10001)],
    [window(2001, 2100), window(2600, 10001)],
    [window(-9, -8), window(501, 10001)],
  )
  conflict = tilt_conflict(takes[1], none)
  expect plan(under_the_drone(), with_speeds([1000, 10, 1]), takes) fails :blocked([conflict])
}

test "a shortfall is rounded up, and is just for getting through its own window" {
  track = panning([0.0, 0.0, 90.0, 90.0, 90.0, 90.0], -70.0)
    + [Sample.from_degrees(3000, :zyx, 0.0, -70.0, 0.0)]
  (first, second) = (window(1001, 1600), window(2001, 4000))
  expect plan(track, with_speeds([89, 60, 90]), [first, second]) fails :blocked([
    Conflict { window: first, lock_angle: -90, clearance: 20, sample: 2, shortfall_ms: 12 },
    Conflict { window: second, lock_angle: -90, clearance: 20, sample: 6, shortfall_ms: none },
  ])
}

test "a last pause that's too short has no conflict, so another window's is reported alone" {
  seen = window(0, 500)
  expect plan(panning([0.0, 20.0, 20.0, 160.0], -70.0), drone, [
    seen,
    window(1501, 2000),
  ]) fails :blocked([
    Conflict { window: seen, lock_angle: -90, clearance: 20, sample: 1, shortfall_ms: none },
  ])
}

test "a jump to a new mark is a reposition in a pause, and too fast in a window" {
  track = panning(List.filled_by(11, at => if at < 5 { 0.0 } else { 90.0 }), -10.0)
  made = plan(track, drone, [window(0, 500), window(4500, 5001)])
  expect flip_times(made) == [(:reposition, 2000, 3000)] and made.angles[5] == [45, -10, 0]
  expect flip_times(plan(track, drone, [window(0, 500), window(2501, 5001)]))
    == [(:reposition, 1500, 2500)]
  expect plan(track, drone, [window(0, 5001)]) fails :too_fast(5)
}

test "an unwind meets the track where it has got to" {
  track = panning(List.filled_by(45, at => 15.0 * F64(at)))
  made = plan(track, drone, [window(0, 8000), window(15000, 22001)])
  expect flip_times(made) == [(:unwind, 10500, 13500)]
  expect angles_of(made, 0)[21..=27] == [315, 270, 225, 180, 135, 90, 45]
  expect made.angles[44][0] == 300
}

test "one swing covers several long moves" {
  track = panning([0.0, 0.0, 0.0, 20.0, 100.0, 120.0, 120.0, 120.0], -85.0)
  takes = [window(0, 500), window(3400, 4000)]
  made = plan(track, drone, takes)
  expect flip_times(made) == [(:swing, 1000, 2500)]
  expect angles_of(made, 0)[2..=5] == [0, 40, 80, 120]
  expect flip_times(plan(track, untimed(drone), takes))
    == [(:swing, 1000, 1500), (:swing, 1500, 2000), (:swing, 2000, 2500)]
}

test "a flip may take the whole track, which is too fast if that isn't enough" {
  made = plan(panning([0.0, 0.0, 0.0, 135.0]), drone, [])
  expect flip_times(made) == [(:reposition, 0, 1500)] and angles_of(made, 0) == [0, 45, 90, 135]
  expect plan(panning([0.0, 0.0, 0.0, 136.0]), drone, []) fails :too_fast(3)
}

test "a flip from a limit's allowance moves evenly from the limit, and is timed from the track" {
  tilts = [30.0009, 30.0009, 30.0009, each(-29.9991, -29.9992)]
  expected: List<Degrees> = if tilts[3] == -29.9991 {
    [30, 30, 0.00045, -29.9991]
  } else {
    [30, 10.000266, -9.999467, -29.9992]
  }

  expect angles_of(plan(tilting(tilts), drone, []), 1) == expected
}

test "the motors move evenly in time, however the samples are spaced" {
  track = [(0, 0.0), (100, 0.0), (700, 0.0), (1000, 90.0)].map(
    ((ms, pan)) => Sample.from_degrees(ms, :zyx, pan, 0.0, 0.0)
  )
  expect angles_of(plan(track, drone, []), 0) == [0, 9, 63, 90]
}

test "a sample in the middle of a flip still has to be in reach" {
  expect plan(tilting([0.0, 0.0, 45.0, 0.0, 0.0]), drone, []) fails :out_of_reach(2)
}

test "the fastest motors, the widest limits and the furthest times don't overflow" {
  far: Degrees = 1_000_000_000_000
  speed = each(1, Int.max_value())
  travel: [Travel; 3] = [:between(far - 400, far), :between(-far, far), :between(-far, 400 - far)]
  var track = panning([0.0, 90.0, 90.0, 200.0, 20.0], each(0.0, -90.0))
  track[0].time_ms = Int.min_value()
  track[4].time_ms = Int.max_value()
  expect plan(track, Gimbal { ..with_speeds([speed; 3]), travel }, []).flips.size == 1
}
