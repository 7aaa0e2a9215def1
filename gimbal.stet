// Turns a camera's orientation track into motor angles for a three-axis gimbal, and schedules flips
// so that none happens while the camera is recording. Start with `plan`.

pub module

part inputs, errors, rules

import extra/space
import ./core/angles { Pose }
import ./core/moves
import ./core/poses { Limits, PoseSet }
import ./core/route
import ./core/solutions
import ./core/span { Span }
import ./core/windows

// An exact angle, to a millionth of a degree.
pub type Degrees = Decimal(6)

pub type Window = windows.Window
pub type EmptyWindow = windows.EmptyWindow

// `angles[i]` has the motor angles for sample i of the track, in the gimbal's axis order. The flips
// are in order of time.
pub data Plan { angles: List<[Degrees; 3]>, flips: List<Flip> }

// A move that's exempt from the maximum step. It leaves the sample before `sample` at `start_ms`,
// and arrives at `end_ms`. The camera isn't recording at either time, or between them.
pub data Flip { sample: Int, start_ms: Int, end_ms: Int, kind: FlipKind }

// This is `:other_solution`, `:unwind` or `:swing`.
pub type FlipKind = moves.FlipKind

// Joins the windows that overlap or touch, and returns them in order of time.
pub fn merge_windows(recording: [Window]) -> List<Window> fails EmptyWindow {
  claim fails == recording.any(window => window.end_ms <= window.start_ms)
  claim if succeeds { windows.are_sorted_and_apart(result) }

  claim if succeeds {
    every ms: Int {
      windows.is_recording(result, ms) == windows.is_recording(recording, ms)
    }
  }

  windows.merge(recording)
}

// Returns motor angles for each sample of the track, with as few flips as possible and none in a
// recording window. If that can't be done, it fails with `:blocked` and the windows at fault. The
// windows may overlap, and be in any order.
pub fn plan(track: [Sample], gimbal: Gimbal, recording: [Window]) -> Plan fails PlanError {
  claim if succeeds { result.angles.size == track.size }
  claim if succeeds {
    every flip in result.flips { is_unseen(flip, track, recording) }
  }

  claim if succeeds {
    every pose in result.angles { is_within_limits(pose, gimbal) }
  }

  claim if succeeds { keeps_to_step(result, gimbal) }

  gimbal.validate()
  validate_times(track)
  merged = windows.merge(recording) catch e { fail :empty_window(e.window) }
  var choices = choices_for(track, gimbal)

  may_flip = List.filled_by(track.size, at => {
    at > 0 and windows.during(merged, track[at - 1].time_ms, track[at].time_ms).is_empty()
  })

  schedule = route.schedule(choices, may_flip, gimbal.max_step.units)
  if not schedule.blocked.is_empty() {
    fail :blocked(conflicts_at(schedule.blocked, track, choices, merged))
  }

  path = route.follow(edit choices, schedule.flips, gimbal.max_step.units)
  flips = schedule.flips.map(sample => {
    kind = moves.flip_kind(path[sample - 1], path[sample], choices[sample].solutions)
    Flip { sample, start_ms: track[sample - 1].time_ms, end_ms: track[sample].time_ms, kind }
  })

  made = Plan { angles: path.map(pose => in_degrees(pose)), flips }
  if not is_safe_for_motors(made, gimbal) { panic("the search kept to the limits and the step") }
  made
}

// Returns the poses that each sample may have.
fn choices_for(track: [Sample], gimbal: Gimbal) -> List<PoseSet> fails PlanError {
  limits = gimbal.limits(track.size)
  var choices = List<PoseSet>()
  for at, sample in track {
    orientation = sample.orientation.normalize() else fail :not_a_rotation(at)
    all = solutions.solve(orientation, gimbal.order, gimbal.lock_tolerance.units)
    choice = PoseSet.within(all, limits)
    if choice.is_empty() { fail :out_of_reach(at) }
    if at > 0 and moves.is_too_fast(choices[at - 1].solutions, all, gimbal.max_step.units) {
      fail :too_fast(at)
    }

    choices.push(choice)
  }

  choices
}

// Returns a conflict for each window that a move to one of the blocked samples would be seen in.
fn conflicts_at(
  blocked: [Int],
  track: [Sample],
  choices: [PoseSet],
  merged: [Window],
) -> List<Conflict> {
  proved require is_in_order(track) and windows.are_sorted_and_apart(merged)

  var conflicts = List<Conflict>()
  for sample in blocked {
    before = choices[sample - 1].solutions
    after = choices[sample].solutions
    nearer = if before.clearance() <= after.clearance() { before } else { after }
    lock_angle = Degrees.units(nearer.lock_angle)
    clearance = Degrees.units(nearer.clearance())
    for window in windows.during(merged, track[sample - 1].time_ms, track[sample].time_ms) {
      if conflicts.last()?.window == window { continue }
      conflicts.push(Conflict { window, lock_angle, clearance, sample })
    }
  }

  conflicts
}

fn in_degrees(pose: Pose) -> [Degrees; 3] {
  [Degrees.units(pose[0]), Degrees.units(pose[1]), Degrees.units(pose[2])]
}
