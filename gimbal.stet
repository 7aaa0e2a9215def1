// Turns a camera's orientation track into motor angles for a three-axis gimbal, and schedules flips
// so that none happens while the camera is recording. Start with `plan`.

pub module

// What a caller gives, why there may be no plan, and the terms that the claims below use.
part inputs, errors, rules

// The steps of `plan`, and the lemmas about them. A caller needs none of these.
part planner/checks, planner/conflicts, planner/flips, planner/limits, planner/setup, planner/takes
part proofs/gimbal, proofs/timing

import extra/space
import ./core/angles { Point, Pose, Steps, point }
import ./core/course
import ./core/moves
import ./core/pace { Pace, are_in_time, top_move }
import ./core/pauses { Blocked, is_free, is_mid_pause }
import ./core/poses { Limits, PoseSet }
import ./core/route
import ./core/runs
import ./core/shot { Shot, Start, are_usable, has_a_pose }
import ./core/solutions { Solutions }
import ./core/span { Span }
import ./core/timed
import ./core/untimed
import ./core/windows

// An exact angle, to a millionth of a degree.
pub type Degrees = Decimal(6)

pub type Window = windows.Window
pub type EmptyWindow = windows.EmptyWindow

// `angles[i]` has the motor angles for sample i of the track, in the gimbal's axis order. The flips
// are in order of time.
pub data Plan { angles: List<[Degrees; 3]>, flips: List<Flip> }

// A part of the plan that's exempt from the maximum step. It leaves `start_sample()` at `start_ms`,
// and arrives at `sample` at `end_ms`. The camera isn't recording from its start until the settling
// time after its end.
pub data Flip {
  sample: Int,
  start_ms: Int,
  end_ms: Int,
  kind: FlipKind,

  // How many moves from one sample to the next it takes. Without timing, that's always one.
  moves: Int = 1,
}

pub fn Flip.start_sample(self) -> Int { @sample - @moves }

// This is `:other_solution`, `:unwind`, `:swing` or `:reposition`.
pub type FlipKind = moves.FlipKind

// Joins the windows that overlap or touch, and returns them in order of time.
pub fn merge_windows(recording: [Window]) -> List<Window> fails EmptyWindow {
  claim fails == recording.any(window => window.end_ms <= window.start_ms)
  claim if succeeds { windows.are_sorted_and_apart(result) }

  claim if succeeds {
    every ms: Int {
      windows.is_recording(result, ms) == windows.is_recording(recording, ms)
    }
  }

  windows.merge(recording)
}

// Returns motor angles for each sample of the track, with as few flips as possible and none in a
// recording window. If that can't be done, it fails with `:blocked` and the windows at fault. The
// windows may overlap, and be in any order.
pub fn plan(track: [Sample], gimbal: Gimbal, recording: [Window]) -> Plan fails PlanError {
  // A plan is safe for the takes and for the motors.
  claim if succeeds { result.angles.size == track.size }
  claim if succeeds and not track.is_empty() and gimbal.start is some(start) {
    result.angles[0] == start
  }

  claim if succeeds {
    every flip in result.flips { is_unseen(flip, track, gimbal, recording) }
  }

  claim if succeeds {
    every pose in result.angles { is_within_limits(pose, gimbal) }
  }

  claim if succeeds { keeps_to_step(result, gimbal) }
  claim if succeeds { hides_no_flip_at_lock(result, track, gimbal) }
  claim if succeeds { keeps_to_speeds(result, track, gimbal) }
  claim if succeeds {
    every flip in result.flips { moves_evenly(flip, result.angles, track) }
  }

  claim if succeeds {
    every at in 0..track.size { is_ready(result, at, track, gimbal, recording) }
  }

  claim if succeeds {
    every at in 1..track.size { is_recorded_on_track(result, at, track, gimbal, recording) }
  }

  // It follows the track, but for stopping at the limits. Without timing, it doesn't get around
  // the maximum step by calling moves flips.
  claim if succeeds {
    any wanted: Plan {
      is_stopped_at_limits(result, wanted, gimbal)
        and keeps_rules(wanted, track, gimbal, recording)
        and every flip in wanted.flips {
          has_its_kind(flip, wanted, track, gimbal)
            and (gimbal.timing is not none or is_true_flip(flip, wanted, track, gimbal))
        }
    }
  }

  claim if succeeds and gimbal.timing is none { has_fewest_flips(result, track, gimbal, recording) }
  claim if succeeds {
    every at in 1..track.size {
      not is_too_fast(at, track, gimbal) or may_skip(at, track, gimbal, recording)
    }
  }

  // It's blocked only if there's no plan, and without timing, every conflict is one that can't be
  // avoided.
  claim if recording.is_empty() { never fails :blocked(_) }
  claim if fails :blocked(_) {
    every other: Plan { not keeps_rules(other, track, gimbal, recording) }
  }

  claim if fails :blocked(conflicts) and gimbal.timing is none {
    every other: Plan {
      if follows(other, track, gimbal) {
        every conflict in conflicts { is_caught(other, conflict.sample, track, gimbal, recording) }
      }
    }
  }

  // The report has the right locks and windows.
  claim if fails :blocked(conflicts) {
    not conflicts.is_empty() and every conflict in conflicts { names_lock(conflict, track, gimbal) }
  }

  claim if fails :blocked(conflicts) and windows.merge(recording) returns merged {
    names_windows(conflicts, track, gimbal, merged)
  }

  // Every other failure is true too, and malformed input never gets a plan.
  claim if fails :out_of_reach(at) { is_out_of_reach(at, track, gimbal) }
  claim if fails :too_fast(at) {
    if may_skip(at, track, gimbal, recording) {
      at == track.size - 1
    } else {
      is_too_fast(at, track, gimbal)
    }
  }

  claim if fails :too_fast(_) and gimbal.timing is not none {
    every other: Plan { not keeps_rules(other, track, gimbal, recording) }
  }

  claim if fails :start_past_limit(_) | :start_off_track(_) {
    every other: Plan { not keeps_rules(other, track, gimbal, recording) }
  }

  claim if fails :start_off_track(window) and windows.merge(recording) returns merged {
    is_first_to_see_start(window, track, gimbal, merged)
  }

  claim if fails error { is_true_of_input(error, track, gimbal, recording) }
  claim if succeeds { is_well_formed(track, gimbal, recording) }

  // A shot that needs no flip is never refused.
  claim every other: Plan {
    if is_well_formed(track, gimbal, recording)
        and keeps_rules(other, track, gimbal, recording)
        and other.flips.is_empty() {
      succeeds and result.flips.is_empty()
    }
  }

  gimbal.validate()
  validate_times(track)
  merged = windows.merge(recording) catch e { fail :empty_window(e.window) }
  if not track.is_empty() and gimbal.axis_past_limit() is some(axis) {
    fail :start_past_limit(axis)
  }

  may_flip = List.filled_by(track.size, at => {
    at > 0 and gimbal.windows_for(at, track, merged).is_empty()
  })

  prove every at in 1..track.size {
    may_flip[at] == not is_recorded(at, track, gimbal, recording)
  }

  // So a move that's refused as too fast is so for any plan.
  prove every other: Plan {
    every at in 1..track.size {
      if keeps_rules(other, track, gimbal, recording) and not may_flip[at] {
        not is_too_fast(at, track, gimbal)
      }
    }
  } by {
    recorded_move_keeps_up(other, at, track, gimbal, recording)
  }

  var shot = shot_for(track, gimbal, may_flip)
  (flips, blocked) = schedule(shot.choices, may_flip, shot.pace)
  prove every other: Plan {
    if follows(other, track, gimbal) {
      is_beaten(other, course.ends(flips), blocked.samples, track, gimbal, recording)
    }
  } by {
    beats_plan(other, flips, blocked.samples, shot, may_flip, track, gimbal, recording)
  }

  if not blocked.samples.is_empty() {
    conflicts = conflicts_at(blocked, shot, track, gimbal, merged)
    if conflicts.is_empty() { fail :too_fast(track.size - 1) }  // No window follows the last pause.
    fail :blocked(conflicts)
  }

  // This comes last, so that a shot that's blocked or too fast from its start is reported as that.
  if gimbal.spoiled_window(track, merged) is some(window) { fail :start_off_track(window) }

  made = plan_with_flips(flips, edit shot, track, gimbal)
  proof free_flips_are_unseen(made.flips, flips, may_flip, track, gimbal, recording)

  // This is the `wanted` plan of the claims.
  prove keeps_rules(made, track, gimbal, recording)
  prove every i in 0..made.flips.size {
    if gimbal.timing is none { is_true_flip(made.flips[i], made, track, gimbal) }
  } by {
    fewest_are_true(made, i, track, gimbal, recording)
  }

  var safe = gimbal.stop_at_limits(made)
  fill_in_flips(edit safe.angles, safe.flips, track)
  proof finishing_is_safe(safe, made, track, gimbal, recording)
  safe
}
