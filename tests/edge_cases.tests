// Where README.md says that the package stops short, and which refusal a shot gets if it has earned
// several. These are the owner's shots, on the owner's drone.

import gimbal { Conflict, Degrees, Flip, Gimbal, Sample, Timing, Window, plan }
import ./helpers { Path, drone, float, in_32_bits, panning, track_of, whole_shot, window }
import ./matrices { degrees_apart, rotation }

fn refusal(track: [Sample], rig: Gimbal, recording: [Window]) -> Text? {
  _ = plan(track, rig, recording) catch e { return e.text() }
  none
}

test "a shot that begins exactly on the lock may still turn back" {
  tenth: Degrees = 0.1
  track = track_of(List.filled_by(7, at => [0, -90 - tenth * at, tenth * at]))
  made = plan(track, Gimbal { ..drone, lock_tolerance: 0.8, start: [0, -90, 0] }, [whole_shot])
  expect made.flips.is_empty()
  expect made.angles.map(pose => pose[1]) == [-90, -89.9, -89.8, -89.7, -89.6, -90.5, -90.6]
}

test "if only a whole turn goes through the lock, the outer axes run it, or half and turn back" {
  (roll, last): (Degrees, [Degrees; 3]) = each((-189, [-30, -91, 171]), (-190, [150, -89, -10]))
  var path: Path = [[310, -89, -190], [320, -89.7, -190]]
  path.grow_by(30, [325, -90.3, -190])
  path.push([330, -91, roll])
  made = plan(track_of(path), Gimbal { ..drone, lock_tolerance: 0.8, start: path[0] }, [whole_shot])
  expect made.flips.is_empty() and made.angles.last() == last
}

test "lining up at lock is left to the last moment, even if a pause had room for it" {
  var path: Path = [[0, -80, 0]]
  path.grow_by(8, [0, -90, 0])
  path.push([40, -80, -40])
  made = plan(track_of(path), drone, [window(0, 501), window(3001, 5000)])
  expect made.flips.is_empty() and made.angles[..7] == path[..7]
  expect made.angles[7..] == [[10, -90, -10], [25, -90, -25], [40, -80, -40]]
}

test "lining up beside the lock moves the picture, within the tolerance" {
  var path: Path = [[0, -80, 0]]
  path.grow_by(20, [0, -88, 0])
  path.push([80, -80, -80])
  rig = Gimbal { ..drone, lock_tolerance: 5 }
  [pan, tilt, roll] = plan(track_of(path), rig, [window(0, 501), window(7000, 10501)]).angles[20]
  given = rotation(:zyx, [float(pan), float(tilt), float(roll)])
  expect degrees_apart(given, rotation(:zyx, [0.0, -88.0, 0.0])).to_fixed(2) == "2.15"
}

test "the fewest flips may leave out a mark that the track only visits in a pause" {
  pans: [Degrees; 8] = [0, 0, 90, 90, 90, 90, 0, 0]
  made = plan(track_of(pans.map(pan => [pan, -10, 0])), drone, [])
  expect made.flips
    == [Flip { sample: 6, start_ms: 500, end_ms: 3000, kind: :reposition, moves: 5 }]
  expect made.angles.all(pose => pose == [0, -10, 0])
}

test "the lock tolerance also excuses a start that's far from the lock" {
  track = track_of(List.filled(3, [90, -10, 0]))
  rig = Gimbal { ..drone, start: [85, -10, 0] }
  expect plan(track, Gimbal { ..rig, lock_tolerance: 5 }, [whole_shot]).angles
    == [[85, -10, 0], [90, -10, 0], [90, -10, 0]]
  expect plan(track, Gimbal { ..rig, lock_tolerance: 0.8 }, [whole_shot]) fails :start_off_track(_)
}

test "a start that's read from the encoders is easily refused" {
  track = panning([90.0; 3], -10.0)
  expect plan(track, Gimbal { ..drone, start: [90.002, -10, 0] }, [
    whole_shot,
  ]) fails :start_off_track(_)
  expect plan(track, Gimbal { ..drone, start: [90, 30.0005, 0] }, []) fails :start_past_limit(1)
}

test "a track of 32-bit floats that moves at just a motor's speed may be too fast" {
  track = panning([0.0, 9.0, 18.0], -10.0, 100)
  expect plan(track, drone, [whole_shot]) succeeds
  expect plan(track.map(sample => in_32_bits(sample)), drone, [whole_shot]) fails :too_fast(2)
}

test "the lock tolerance doesn't help the middle axis reach" {
  var rig = Gimbal { ..drone, lock_tolerance: 0.8 }
  rig.travel[1] = :between(-89.9, 30)
  expect refusal(track_of([[0, -89, 0], [0, -90, 0]]), rig, [whole_shot])
    == "no motor angles within the limits give sample 1"
}

test "a larger tolerance can block a shot, if the maximum step is over 45 degrees" {
  var rig = Gimbal { ..drone, max_step: 60, timing: none }
  rig.travel[1] = :between(-90, 30)
  track = track_of([[0, -84, 0], [60, -86, -60], [120, -84, -120]])
  expect plan(track, rig, [whole_shot]).flips.is_empty()
  expect plan(track, Gimbal { ..rig, lock_tolerance: 10 }, [whole_shot]) fails :blocked(_)
}

test "the message for a blocked shot has every conflict" {
  track = track_of([[0, -85, 0], [20, -85, 0], [20, -85, 0], [40, -85, 0]])
  expect refusal(track, drone, [window(0, 400), window(600, 1600)])
    == "the window from 0 to 400 ms needs a flip by sample 1, 5° from the lock at -90°; the window from 600 to 1600 ms needs a flip by sample 3, 5° from the lock at -90°"
}

test "a later sample that's too fast or out of reach is reported before a blocked window" {
  path: Path = [[0, -70, 0], [20, -70, 0], [20, -55, 0]]
  expect plan(track_of(path), drone, [whole_shot]) fails :blocked([
    Conflict { window: whole_shot, lock_angle: -90, clearance: 20, sample: 1, shortfall_ms: none },
  ])
  expect plan(track_of(path + [[40, -55, 0]]), drone, [whole_shot]) fails :too_fast(3)
  expect plan(track_of(path + [[20, 45, 0]]), drone, [whole_shot]) fails :out_of_reach(3)
}

test "of several mistakes, the gimbal's come first, and then the times, windows, start and track" {
  var rig = Gimbal { ..drone, max_step: -1, timing: Timing { speeds: [90, 0, 90] } }
  rig.travel[0] = :between(320, -320)
  rig.start = [400, 0, 0]
  var track = track_of([[0, 0, 0], [0, 0, 0]], 0), takes = [window(5, 5)]
  track[1].orientation.parts = [0.0; 4]

  expect refusal(track, rig, takes)
    == "the limits of axis 0 are backward, or beyond a trillion degrees"
  rig.travel = drone.travel
  expect refusal(track, rig, takes) == "the maximum step is negative"
  rig.max_step = drone.max_step
  expect refusal(track, rig, takes) == "the speed of axis 1 is less than a degree a second"
  rig.timing = drone.timing
  expect refusal(track, rig, takes) == "sample 1 isn't later than the one before it"
  track[1].time_ms = 500
  expect refusal(track, rig, takes) == "the window from 5 to 5 ms doesn't end after it starts"
  takes = [whole_shot]
  expect refusal(track, rig, takes) == "the start of axis 0 is past its limits"
  rig.start = none
  expect refusal(track, rig, takes) == "the orientation of sample 1 can't be normalized"
}
