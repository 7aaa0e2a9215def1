// The owner's shots, on the owner's drone with no timing. The samples are a second apart.

import gimbal { Conflict, Degrees, Flip, Gimbal, Plan, Sample, plan }
import ./helpers {
  angles_of, drone, float, in_32_bits, panning, tilting, untimed, whole_shot, window,
}

const second = 1000

fn with_step(max_step: Degrees) -> Gimbal { Gimbal { ..untimed(drone), max_step } }

fn sample(at: Int, pan: F64, tilt: F64) -> Sample {
  Sample.from_degrees(second * at, :zyx, pan, tilt, 0.0)
}

fn conflict_at(sample: Int, clearance: Degrees) -> Conflict {
  Conflict { window: whole_shot, lock_angle: -90, clearance, sample }
}

test "a flip in a take is reported, even if a sample is exactly on the lock" {
  rig = with_step(each(180, 90))
  expect plan(tilting([-45.0, -90.0, -135.0], second), rig, [whole_shot]) fails :blocked([
    conflict_at(2, 0),
  ])
}

test "a flip on the way out of the lock is scheduled in a pause" {
  expect plan(tilting([-45.0, -90.0, -135.0], second), with_step(180), [window(0, 1000)]).flips
    == [Flip { sample: 2, start_ms: 1000, end_ms: 2000, kind: :other_solution }]
}

test "both outer axes may turn 45 degrees into the lock and out, and a whole step at it" {
  track = tilting([-45.0, -90.0, -90.0, -135.0], second)
  made = plan(track, with_step(90), [whole_shot])
  pans = angles_of(made, 0)
  expect made.flips.is_empty()
  expect pans == [0, 45, 135, 180] or pans == [0, -45, -135, -180]
  expect plan(track, with_step(each(89, 89.999999)), [whole_shot]) fails :blocked([
    conflict_at(3, 0),
  ])
}

test "one outer axis may turn a whole step on the way into the lock" {
  made = plan([sample(0, 0.0, -60.0), sample(1, 100.0, -90.0)], with_step(120), [whole_shot])
  expect made.flips.is_empty() and made.angles == [[0, -60, 0], [100, -90, 0]]
}

fn flyover(tilt: F64) -> List<Sample> { panning([0.0, 0.0, 20.0, 40.0, 40.0], tilt, second) }

const around_pause = [window(0, 1000), window(3001, 5000)]

test "a flyover's pan swings in a pause" {
  expect plan(flyover(each(-85.0, -60.0)), with_step(10), around_pause).flips == [
    Flip { sample: 2, start_ms: 1000, end_ms: 2000, kind: :swing },
    Flip { sample: 3, start_ms: 2000, end_ms: 3000, kind: :swing },
  ]
}

test "a flyover in a take is reported with its window and the lock" {
  expect plan(flyover(-85.0), with_step(10), [whole_shot]) fails :blocked([conflict_at(2, 5)])
}

test "a move is too fast if it's over 30 degrees from the lock, or outruns the tilt" {
  expect plan(flyover(-59.0), with_step(10), around_pause) fails :too_fast(2)
  expect plan(tilting([-70.0, -85.0], second), with_step(10), []) fails :too_fast(1)
}

test "a tilt may be a thousandth of a degree past its limit, and is given the limit" {
  made = plan(tilting([25.0, each(30.0009, 30.001), 25.0], second), with_step(10), [])
  expect angles_of(made, 1) == [25, 30, 25]
  expect plan(
    tilting([25.0, each(30.0011, 30.001001), 25.0], second),
    with_step(10),
    [],
  ) fails :out_of_reach(1)
}

test "a pan from just past one limit to just past the other needs no flip" {
  pans = [-320.0009, -240.0, -160.0, -80.0, 0.0, 80.0, 160.0, 240.0, 320.0009]
  made = plan(panning(pans, 0.0, second), with_step(100), [window(0, 9000)])
  expect made.flips.is_empty()
  expect angles_of(made, 0) == [-320, -240, -160, -80, 0, 80, 160, 240, 320]
}

fn pan_in_32_bits(tilt: F64) -> List<Sample> {
  List.filled_by(50, at => in_32_bits(sample(at, F64(at), tilt)))
}

test "a track of 32-bit floats may rest on a limit" {
  made = plan(pan_in_32_bits(30.0), with_step(10), [])
  expect made.flips.is_empty() and made.angles.all(angles => angles[1] <= 30)
}

test "a track of 32-bit floats may have a fixed axis" {
  var no_roll = with_step(10)
  no_roll.travel[2] = :between(0, 0)
  made = plan(pan_in_32_bits(-40.0), no_roll, [])
  expect made.flips.is_empty() and made.angles.all(angles => angles[2] == 0)
}

test "the maximum step gets no allowance" {
  expect plan(tilting([0.0, 10.0009], second), with_step(10), []) fails :too_fast(1)
  expect plan(tilting([20.0, 30.0009], second), with_step(10), []) fails :too_fast(1)
}

const narrow = Gimbal {
  ..with_step(10),
  travel: [:between(-40, 40), :between(-120, 30), :between(-20, 20)],
}

test "at lock the pan stops at its limit, and the roll takes all the rest of a spin" {
  expect plan(panning([40.0, 45.0, 60.0], -90.0, second), narrow, []).angles
    == [[40, -90, 0], [35, -90, 10], [40, -90, 20]]
}

test "at lock both outer axes may be just past their limits" {
  made =
    plan(panning([50.0, 60.002], -90.0, second), Gimbal { ..narrow, max_step: 11 }, [whole_shot])
  expect made.angles == [[40, -90, 10], [40, -90, 20]]
  expect plan(panning([60.002001], -90.0, second), narrow, []) fails :out_of_reach(0)
}

test "at lock the allowance saves a flip, even if the sample could be reached by one" {
  track = panning(List.filled_by(105, at => 10.0 * F64(at - 52) * 520.0009 / 520.0), -90.0, second)
  made = plan(track, with_step(10), [window(0, 105_000)])
  expect made.angles[0] == [-320, -90, -200] and made.angles[104] == [320, -90, 200]
}

fn rolling_pan(pan: F64, tilt: F64, roll: F64) -> List<Sample> {
  [sample(0, 0.0, tilt), Sample.from_degrees(1000, :zyx, pan, tilt, roll)]
}

test "a long pan with up to 45 degrees of roll keeps to its side of the lock in a take" {
  (tilt, roll): (Degrees, Degrees) = each((-30, 10), (-60, 10), (-45, 45), (-85, 45))
  track = rolling_pan(175.0, float(tilt), float(roll))
  expect plan(track, with_step(180), [whole_shot])
    == Plan { angles: [[0, tilt, 0], [175, tilt, roll]], flips: [] }
}

test "any more roll than that, or a turn-around at the lock, is still a change of solution" {
  expect plan(rolling_pan(175.0, -45.0, each(46.0, 45.000001)), with_step(180), [
    whole_shot,
  ]) fails :blocked([conflict_at(1, 45)])
  var stiff = with_step(180)
  stiff.travel[1] = :between(-90, 30)
  expect plan(tilting([-85.0, -95.0], second), stiff, [whole_shot]) fails :blocked([
    conflict_at(1, 5),
  ])
}

test "a pan that's longer than the maximum step may be a reposition, even without timing" {
  expect plan(rolling_pan(160.0, -50.0, 35.0), with_step(150), []).flips
    == [Flip { sample: 1, start_ms: 0, end_ms: 1000, kind: :reposition }]
}
