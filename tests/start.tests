// The owner's shots that start from where the motors are, on the owner's drone.

import gimbal { Conflict, Degrees, Gimbal, Plan, PlanError, Sample, Timing, Travel, plan }
import ./helpers { angles_of, drone, flip_times, in_32_bits, panning, tilting, untimed, window }

fn parked_at(start: [Degrees; 3]) -> Gimbal { Gimbal { ..drone, start } }

fn with_pan(rig: Gimbal, pan: Travel) -> Gimbal {
  Gimbal { ..rig, travel: [pan, rig.travel[1], rig.travel[2]] }
}

// Pans from -60 degrees to 40.
fn sweep() -> List<Sample> {
  panning(List.filled_by(11, at => 10.0 * F64(at) - 60.0), -10.0)
}

fn on_the_mark() -> List<Sample> { panning([90.0; 6], -10.0) }

fn pans_of(made: Plan) -> List<Degrees> { angles_of(made, 0) }

test "a pan that starts wound round is unwound before the take" {
  (rig, takes) = (parked_at([300, -10, 0]), [window(4600, 5001)])
  made = plan(sweep(), rig, takes)
  expect pans_of(made)[..3] == [300, 310, 320] and pans_of(made)[10] == 40
  expect flip_times(made) == [(:unwind, 1000, 4500)]
  expect flip_times(plan(sweep(), untimed(rig), takes)) == [(:unwind, 1000, 1500)]

  free = plan(sweep(), drone, takes)
  expect free.flips.is_empty() and pans_of(free)[0] == -60
}

test "an earlier take has the unwind leave from the start, or is blocked" {
  rig = parked_at([300, -10, 0])
  expect flip_times(plan(sweep(), rig, [window(4000, 5001)])) == [(:unwind, 0, 3500)]
  seen = window(3001, 5001)
  expect plan(sweep(), rig, [seen]) fails :blocked([
    Conflict { window: seen, lock_angle: -90, clearance: 80, sample: 6, shortfall_ms: 334 },
  ])
}

test "a gimbal that's parked off the track repositions, or without timing is too slow" {
  (rig, takes) = (parked_at([0, 0, 0]), [window(1500, 2501)])
  made = plan(on_the_mark(), rig, takes)
  expect flip_times(made) == [(:reposition, 0, 1000)]
  expect made.angles[..3] == [[0, 0, 0], [45, -5, 0], [90, -10, 0]]
  expect plan(on_the_mark(), untimed(rig), takes) fails :too_fast(1)
}

test "a long turn to the mark with a little roll is a reposition or an unwind" {
  facing = List.filled_by(8, at => Sample.from_degrees(500 * at, :zyx, 178.0, -10.0, 5.0))
  expect flip_times(plan(facing, parked_at([0, 0, 0]), [window(2501, 3501)]))
    == [(:reposition, 0, 2000)]
  wound = List.filled_by(8, at => Sample.from_degrees(500 * at, :zyx, 115.0, -30.0, 10.0))
  expect flip_times(plan(wound, parked_at([300, -30, 0]), [window(3001, 3501)]))
    == [(:unwind, 0, 2500)]
}

test "a start within a step of the track needs no flip" {
  takes = [window(1500, 2501)]
  made = plan(on_the_mark(), parked_at([75, -10, 0]), takes)
  expect made.flips.is_empty() and pans_of(made)[..2] == [75, 90]
  expect flip_times(plan(on_the_mark(), parked_at([74, -10, 0]), takes)) == [(:reposition, 0, 500)]
}

test "a start in the other solution stays in it" {
  expect plan(tilting([-70.0, -75.0, -80.0]), parked_at([180, -110, 180]), [window(0, 1001)])
    == Plan { angles: [[180, -110, 180], [180, -105, 180], [180, -100, 180]], flips: [] }
}

test "a start at the lock is kept, and has to line up for the way out" {
  (track, seen) = (tilting([-90.0, -90.0, -80.0]), window(0, 1001))
  expect plan(track, parked_at([30, -90, -30]), [seen])
    == Plan { angles: [[30, -90, -30], [15, -90, -15], [0, -80, 0]], flips: [] }
  expect plan(track, parked_at([31, -90, -31]), [seen]) fails :blocked([
    Conflict { window: seen, lock_angle: -90, clearance: 0, sample: 2, shortfall_ms: none },
  ])
}

test "an endless axis counts on from the start" {
  pan: Degrees = each(725, -999_999_999_715)
  rig = with_pan(parked_at([pan, -10, 0]), :endless)
  made = plan(panning([5.0, 15.0, 25.0], -10.0), rig, [window(0, 1001)])
  expect made.flips.is_empty() and pans_of(made) == [pan, pan + 10, pan + 20]
}

test "a start beyond a trillion degrees is refused, naming its axis" {
  track = each(panning([5.0, 15.0, 25.0], -10.0), [])
  rig = with_pan(parked_at([1_000_000_000_001, -10, 0]), :endless)
  expect plan(track, rig, [window(0, 1001)]) fails :bad_start(0)
  expect plan(track, parked_at([0, 0, -1_000_000_000_000.000001]), []) fails :bad_start(2)

  furthest: Degrees = each(-1_000_000_000_000, 1_000_000_000_000)
  expect plan(track.first_items(1), with_pan(parked_at([furthest, -10, 0]), :endless), []) succeeds
}

test "an empty track gets an empty plan, wherever the start is" {
  rig = parked_at([each(10, 400), -10, 0])
  expect plan([], rig, [window(0, 1001)]) == Plan { angles: [], flips: [] }
}

test "a start may be on a limit, and gets no allowance past it" {
  track = tilting([30.0009, 30.0009])
  expect plan(track, parked_at([0, 30, 0]), []).angles == [[0, 30, 0], [0, 30, 0]]
  expect plan(track, parked_at([0, each(30.000001, 30.0009, -121), 0]), []) fails :start_past_limit(
    1
  )
}

test "the track's own first sample still has to be a rotation, and in reach" {
  var track = tilting([45.0, 0.0])
  expect plan(track, parked_at([0, 0, 0]), []) fails :out_of_reach(0)
  track[0].orientation.parts = [0.0; 4]
  expect plan(track, parked_at([0, 0, 0]), []) fails :not_a_rotation(0)
}

test "a limit that's too wide to matter from zero still holds for a start beside it" {
  side = each(-1, 1)
  last = Degrees.units(side * 36_000_000_000)
  rig = untimed(with_pan(parked_at([last, -10, 0]), :between(-36_000, 36_000)))
  made = plan(panning([0.0, 10.0 * F64(side)], -10.0), rig, [])
  expect flip_times(made) == [(:unwind, 0, 500)]
  expect pans_of(made) == [last, Degrees.units(side * 35_650_000_000)]
}

test "a flip's kind and a conflict's lock come from the start, and not from the first sample" {
  // Only the start is within 30 degrees of the lock.
  track = List.filled_by(3, at => Sample.from_degrees(500 * at, :zyx, 40.0, -55.0, 0.0))
  rig = each(parked_at([0, -65, 0]), untimed(parked_at([0, -65, 0])))
  expect flip_times(plan(track, rig, [])) == [(:swing, 0, 500)]
  seen = window(250, 1001)
  expect plan(track, rig, [seen]) fails :blocked([
    Conflict { window: seen, lock_angle: -90, clearance: 25, sample: 1, shortfall_ms: none },
  ])
}

test "the first sample's own orientation makes no move too fast" {
  made = plan(panning([170.0, 0.0], -10.0), untimed(parked_at([0, -10, 0])), [])
  expect made == Plan { angles: [[0, -10, 0], [0, -10, 0]], flips: [] }
}

test "a start that's off the track is refused while recording, and the window is named" {
  rig = each(parked_at([75, -10, 0]), untimed(parked_at([75, -10, 0])))
  track = each(on_the_mark(), panning([90.0], -10.0))
  takes = [window(0, 1), window(-900, -800), window(-100, 0), window(400, 900)]
  expect plan(track, rig, takes) fails :start_off_track(window(-100, 1))
  after_start = window(if track.size == 1 { 1 } else { 501 }, 900)
  expect plan(track, rig, [window(-100, 0), after_start]).angles[0] == [75, -10, 0]
}

test "a take that begins during the first move refuses a start that's off the track" {
  rig = each(parked_at([75, -10, 0]), untimed(parked_at([75, -10, 0])))
  seen = window(each(1, 500), 2501)
  expect plan(on_the_mark(), rig, [seen]) fails :start_off_track(seen)
  expect plan(on_the_mark(), rig, [window(501, 2501)]).flips.is_empty()
}

test "so does a take that begins in the settling time after the first move" {
  rig = Gimbal {
    ..parked_at([75, -10, 0]),
    timing: Timing { speeds: [90, 60, 90], settling_ms: 200 },
  }

  expect plan(on_the_mark(), rig, [window(700, 2501)]) fails :start_off_track(window(700, 2501))
  expect plan(on_the_mark(), rig, [window(701, 2501)])
    == plan(on_the_mark(), parked_at([75, -10, 0]), [window(501, 2501)])
}

test "a take in the first move may have a start that's on the track, and one may still be too fast" {
  seen = window(1, 2501)
  expect plan(on_the_mark(), parked_at([90, -10, 0]), [seen]).flips.is_empty()
  expect plan(on_the_mark(), parked_at([74, -10, 0]), [seen]) fails :too_fast(1)
}

test "a start has to be on the track for the settling time before a take too" {
  rig = Gimbal {
    ..parked_at([75, -10, 0]),
    timing: Timing { speeds: [90, 60, 90], settling_ms: 300 },
  }

  takes = [window(100, 200), window(300, 900)]
  expect plan(on_the_mark(), rig, takes) fails :start_off_track(window(100, 200))
  expect plan(on_the_mark(), rig, takes[1..]) fails :start_off_track(window(300, 900))
  expect pans_of(plan(on_the_mark(), rig, [window(801, 900)]))[..2] == [75, 90]
  expect plan(panning([90.0], -10.0), rig, takes[1..]) fails :start_off_track(window(300, 900))
  expect pans_of(plan(panning([90.0], -10.0), rig, [window(301, 900)])) == [75]
}

test "a shot that's too fast or blocked from an off-track start is refused as that" {
  seen = window(0, 2501)
  expect plan(on_the_mark(), parked_at([74, -10, 0]), [seen]) fails :too_fast(1)
  expect plan(panning([320.0, 330.0], -10.0), parked_at([319, -10, 0]), [seen]) fails :blocked([_])
}

test "a start is on the track to within the lock tolerance, and the allowance of a limit it's on" {
  seen = window(0, 1001)
  (tilt, lock_tolerance, furthest): (Degrees, Degrees, F64) = each(
    (-10, 0, -10.000002),
    (-10, 0.001, -10.001002),
    (-120, 0, -119.998998),
    (-10, 2, -12.000002),
  )
  rig = Gimbal { ..parked_at([0, tilt, 0]), lock_tolerance }
  expect plan(tilting([furthest]), rig, [seen]).angles == [[0, tilt, 0]]
  further = furthest + if tilt == -120 { 0.000001 } else { -0.000001 }
  expect plan(tilting([further]), rig, [seen]) fails :start_off_track(seen)
}

test "a track of 32-bit floats may be recorded from its own first angles" {
  track = panning([33.3, 40.0], -10.0).map(sample => in_32_bits(sample))
  expect plan(track, parked_at([33.3, -10, 0]), [window(0, 1001)]).angles[0] == [33.3, -10, 0]
}

test "each refusal of a start says why" {
  expect "{PlanError.bad_start(0)}" == "the start of axis 0 is beyond a trillion degrees"
  expect "{PlanError.start_past_limit(1)}" == "the start of axis 1 is past its limits"
  expect "{PlanError.start_off_track(window(0, 900))}"
    == "the start is off the track, and the window from 0 to 900 ms needs it on the track"
}
