// Turns a camera's orientation track into motor angles for a three-axis gimbal, and schedules flips
// so that none happens while the camera is recording. Start with `plan`.

pub module

part inputs, errors, rules, proofs/gimbal, proofs/timing

import extra/space
import ./core/angles { Point, Pose, Steps, point }
import ./core/course
import ./core/moves
import ./core/pace { Pace, are_in_time, top_move }
import ./core/pauses { Blocked, is_free, is_on_track }
import ./core/poses { Limits, PoseSet }
import ./core/route
import ./core/runs
import ./core/shot { Shot, Start, are_usable, has_a_pose }
import ./core/solutions { Solutions }
import ./core/span { Span }
import ./core/timed
import ./core/untimed
import ./core/windows

// An exact angle, to a millionth of a degree.
pub type Degrees = Decimal(6)

pub type Window = windows.Window
pub type EmptyWindow = windows.EmptyWindow

// `angles[i]` has the motor angles for sample i of the track, in the gimbal's axis order. The flips
// are in order of time.
pub data Plan { angles: List<[Degrees; 3]>, flips: List<Flip> }

// A part of the plan that's exempt from the maximum step. It leaves `start_sample()` at `start_ms`,
// and arrives at `sample` at `end_ms`. The camera isn't recording from its start until the settling
// time after its end.
pub data Flip {
  sample: Int,
  start_ms: Int,
  end_ms: Int,
  kind: FlipKind,

  // How many moves from one sample to the next it takes. Without timing, that's always one.
  moves: Int = 1,
}

pub fn Flip.start_sample(self) -> Int { @sample - @moves }

// This is `:other_solution`, `:unwind`, `:swing` or `:reposition`.
pub type FlipKind = moves.FlipKind

// Joins the windows that overlap or touch, and returns them in order of time.
pub fn merge_windows(recording: [Window]) -> List<Window> fails EmptyWindow {
  claim fails == recording.any(window => window.end_ms <= window.start_ms)
  claim if succeeds { windows.are_sorted_and_apart(result) }

  claim if succeeds {
    every ms: Int {
      windows.is_recording(result, ms) == windows.is_recording(recording, ms)
    }
  }

  windows.merge(recording)
}

// Returns motor angles for each sample of the track, with as few flips as possible and none in a
// recording window. If that can't be done, it fails with `:blocked` and the windows at fault. The
// windows may overlap, and be in any order.
pub fn plan(track: [Sample], gimbal: Gimbal, recording: [Window]) -> Plan fails PlanError {
  // A plan is safe for the takes and for the motors.
  claim if succeeds { result.angles.size == track.size }
  claim if succeeds and not track.is_empty() and gimbal.start is some(start) {
    result.angles[0] == start
  }

  claim if succeeds {
    every flip in result.flips { is_unseen(flip, track, gimbal, recording) }
  }

  claim if succeeds {
    every pose in result.angles { is_within_limits(pose, gimbal) }
  }

  claim if succeeds { keeps_to_step(result, gimbal) }
  claim if succeeds { hides_no_flip_at_lock(result, track, gimbal) }
  claim if succeeds { keeps_to_speeds(result, track, gimbal) }
  claim if succeeds {
    every flip in result.flips { moves_evenly(flip, result.angles, track) }
  }

  claim if succeeds {
    every at in 0..track.size { is_ready(result, at, track, gimbal, recording) }
  }

  claim if succeeds {
    every at in 1..track.size { is_recorded_on_track(result, at, track, gimbal, recording) }
  }

  // It follows the track, but for stopping at the limits. Without timing, it doesn't get around
  // the maximum step by calling moves flips.
  claim if succeeds {
    any wanted: Plan {
      is_stopped_at_limits(result, wanted, gimbal)
        and keeps_rules(wanted, track, gimbal, recording)
        and every flip in wanted.flips {
          has_its_kind(flip, wanted, track, gimbal)
            and (gimbal.timing is not none or is_true_flip(flip, wanted, track, gimbal))
        }
    }
  }

  claim if succeeds and gimbal.timing is none { has_fewest_flips(result, track, gimbal, recording) }
  claim if succeeds {
    every at in 1..track.size {
      not is_too_fast(at, track, gimbal) or may_skip(at, track, gimbal, recording)
    }
  }

  // It's blocked only if there's no plan, and without timing, every conflict is one that can't be
  // avoided.
  claim if recording.is_empty() { never fails :blocked(_) }
  claim if fails :blocked(_) {
    every other: Plan { not keeps_rules(other, track, gimbal, recording) }
  }

  claim if fails :blocked(conflicts) and gimbal.timing is none {
    every other: Plan {
      if follows(other, track, gimbal) {
        every conflict in conflicts { is_caught(other, conflict.sample, track, gimbal, recording) }
      }
    }
  }

  // The report has the right locks and windows.
  claim if fails :blocked(conflicts) {
    not conflicts.is_empty() and every conflict in conflicts { names_lock(conflict, track, gimbal) }
  }

  claim if fails :blocked(conflicts) and windows.merge(recording) returns merged {
    names_windows(conflicts, track, gimbal, merged)
  }

  // Every other failure is true too, and malformed input never gets a plan.
  claim if fails :out_of_reach(at) { is_out_of_reach(at, track, gimbal) }
  claim if fails :too_fast(at) {
    if may_skip(at, track, gimbal, recording) {
      at == track.size - 1
    } else {
      is_too_fast(at, track, gimbal)
    }
  }

  claim if fails :too_fast(_) and gimbal.timing is not none {
    every other: Plan { not keeps_rules(other, track, gimbal, recording) }
  }

  claim if fails :start_past_limit(_) | :start_off_track(_) {
    every other: Plan { not keeps_rules(other, track, gimbal, recording) }
  }

  claim if fails :start_off_track(window) and windows.merge(recording) returns merged {
    is_first_to_see_start(window, track, gimbal, merged)
  }

  claim if fails error { is_true_of_input(error, track, gimbal, recording) }
  claim if succeeds { is_well_formed(track, gimbal, recording) }

  // A shot that needs no flip is never refused.
  claim every other: Plan {
    if is_well_formed(track, gimbal, recording)
        and keeps_rules(other, track, gimbal, recording)
        and other.flips.is_empty() {
      succeeds and result.flips.is_empty()
    }
  }

  gimbal.validate()
  validate_times(track)
  merged = windows.merge(recording) catch e { fail :empty_window(e.window) }
  if not track.is_empty() and gimbal.axis_past_limit() is some(axis) {
    fail :start_past_limit(axis)
  }

  may_flip = List.filled_by(track.size, at => {
    at > 0 and gimbal.windows_for(at, track, merged).is_empty()
  })

  prove every at in 1..track.size {
    may_flip[at] == not is_recorded(at, track, gimbal, recording)
  }

  var shot = shot_for(track, gimbal, may_flip)
  (flips, blocked) = schedule(shot.choices, may_flip, shot.pace)
  prove every other: Plan {
    if follows(other, track, gimbal) {
      is_beaten(other, course.ends(flips), blocked.samples, track, gimbal, recording)
    }
  } by {
    beats_plan(other, flips, blocked.samples, shot, may_flip, track, gimbal, recording)
  }

  if not blocked.samples.is_empty() {
    conflicts = conflicts_at(blocked, track, gimbal, shot.choices, shot.pace, merged)
    if conflicts.is_empty() { fail :too_fast(track.size - 1) }  // No window follows the last pause.
    fail :blocked(conflicts)
  }

  // This comes last, so that a shot that's blocked or too fast from its start is reported as that.
  if gimbal.spoiled_window(track, merged) is some(window) { fail :start_off_track(window) }

  made = plan_with_flips(flips, edit shot, track, gimbal)
  proof free_flips_are_unseen(made.flips, flips, may_flip, track, gimbal, recording)

  // This is the `wanted` plan of the claims.
  prove keeps_rules(made, track, gimbal, recording)
  prove every i in 0..made.flips.size {
    if gimbal.timing is none { is_true_flip(made.flips[i], made, track, gimbal) }
  } by {
    fewest_are_true(made, i, track, gimbal, recording)
  }

  var safe = gimbal.stop_at_limits(made)
  fill_in_flips(edit safe.angles, safe.flips, track)
  proof finishing_is_safe(safe, made, track, gimbal, recording)
  safe
}

// Returns each flip's first and last sample, and the samples that the gimbal can't get to.
fn schedule(choices: [PoseSet], may_flip: [Bool], pace: Pace) -> (List<Span>, Blocked) {
  proved require pace.times.size == choices.size == may_flip.size and are_usable(choices)
  claim course.are_flips(result.0, choices.size, pace)
  claim every flip in result.0 { is_free(flip, may_flip) }
  claim runs.are_ascending(result.1.samples) and every sample in result.1.samples {
    0 < sample < choices.size
      and is_on_track(sample, may_flip)
      and (pace.speeds is not none or not may_flip[sample])
  }

  claim if pace.speeds is none and result.1.samples.is_empty() {
    runs.runs_through(choices, course.ends(result.0), choices.size, pace)
  }

  claim beats_all(result.0, result.1.samples, choices, may_flip, pace)

  if pace.speeds is none {
    found = untimed.schedule(choices, may_flip, pace)
    return (
      found.flips.map(sample => Span { low: sample - 1, high: sample }),
      Blocked { samples: found.blocked },
    )
  }

  if timed.schedule(choices, may_flip, pace) is some(flips) { return (flips, Blocked {}) }
  blocked = pauses.find_blocked(choices, may_flip, pace)
  if blocked.samples.is_empty() { panic("a way through was missed") }
  ([], blocked)
}

// Returns the plan that flips over each of these spans of samples. Its angles may be just past the
// limits, and those in the middle of a flip aren't filled in yet. It narrows the shot.
fn plan_with_flips(spans: [Span], edit shot: Shot, track: [Sample], gimbal: Gimbal) -> Plan {
  proved require is_shot_for(shot, track, gimbal) and route.can_take(shot, spans)
  proved require if gimbal.timing is none { route.has_way(shot, spans) }
  claim follows(result, track, gimbal)
    and keeps_to_step(result, gimbal)
    and hides_no_flip_at_lock(result, track, gimbal)
    and are_over(result.flips, spans)
    and flipped_samples(result) == course.ends(spans)
  claim every flip in result.flips {
    spans_moves(flip, track) and has_its_kind(flip, result, track, gimbal)
  }

  // At lock the first axis takes all of a spin that it can, but it mustn't go on into its allowance
  // while the third has room. So we try with neither axis's allowance, and then with the third's.
  [first, middle, third] = shot.limits
  preferred: [Limits; 2] = [
    [without_allowance(first), middle, without_allowance(third)],
    [without_allowance(first), middle, third],
  ]

  path = route.choose(edit shot, spans, preferred)
  prove every at, pose in path {
    if not course.is_mid_flip(spans, at) { is_nearly_within_limits(in_degrees(pose), gimbal) }
  }

  flips = spans.map(span => {
    (start, end) = (span.low, span.high)
    Flip {
      sample: end,
      start_ms: track[start].time_ms,
      end_ms: track[end].time_ms,
      kind: moves.flip_kind(
        path[start],
        path[end],
        shot.choices[start].solutions,
        shot.choices[end].solutions,
      ),
      moves: end - start,
    }
  })

  made = Plan { angles: path.map(pose => in_degrees(pose)), flips }
  prove flipped_samples(made) == course.ends(spans)
  prove are_over(made.flips, spans)
  prove every at in 0..track.size {
    is_mid_flip(made.flips, at) == course.is_mid_flip(spans, at)
      and is_flipping(made.flips, at) == course.is_flipping(spans, at)
  }

  prove every at, pose in made.angles {
    is_mid_flip(made.flips, at) or may_have(pose, at, track, gimbal)
  }

  proof smooth_hides_nothing(made, track, gimbal)
  made
}

// Moves each motor evenly in time through each flip. The ends have to be stopped at the limits
// already, or a motor would pause at one.
fn fill_in_flips(edit poses: [[Degrees; 3]], flips: [Flip], track: [Sample]) {
  proved require poses.size == track.size and is_in_order(track) and are_one_at_a_time(flips)
  proved require every flip in flips { spans_moves(flip, track) }
  claim every at, pose in poses { is_mid_flip(flips, at) or pose == (old poses)[at] }
  claim every flip in flips { moves_evenly(flip, poses, track) }

  for flip in flips { fill_in_flip(edit poses, flip, track) }
}

fn fill_in_flip(edit poses: [[Degrees; 3]], flip: Flip, track: [Sample]) {
  proved require poses.size == track.size and is_in_order(track) and spans_moves(flip, track)
  claim every at, pose in poses { start_of(flip) < at < flip.sample or pose == (old poses)[at] }
  claim moves_evenly(flip, poses, track)

  (from, to) = (poses[flip.start_sample()], poses[flip.sample])
  whole_ms = i128(flip.end_ms) - flip.start_ms
  for at in flip.start_sample() + 1..flip.sample {
    poses[at] = part_way(from, to, i128(track[at].time_ms) - flip.start_ms, whole_ms)
  }
}

// It always rounds down, so that no move is rounded up past a speed.
fn part_way(from: [Degrees; 3], to: [Degrees; 3], ms: i128, whole_ms: i128) -> [Degrees; 3] {
  require whole_ms > 0
  claim is_pose_part_way(result, from, to, ms, whole_ms)

  var pose = from
  for axis in 0..3 {
    way = i128(to[axis].units) - from[axis].units
    pose[axis] += Degrees.units(Int((way * ms).floor_div(whole_ms)))
  }

  pose
}

// Returns the shot with all the poses that each sample may have.
fn shot_for(track: [Sample], gimbal: Gimbal, may_flip: [Bool]) -> Shot fails PlanError {
  proved require gimbal.max_step >= 0 and has_usable_timing(gimbal) and is_in_order(track)
  proved require may_flip.size == track.size
  proved require has_usable_start(gimbal) and every travel in gimbal.travel { is_usable(travel) }
  proved require if not track.is_empty() and gimbal.start is some(start) {
    is_within_limits(start, gimbal)
  }

  claim if succeeds {
    is_shot_for(result, track, gimbal) and are_usable(result.choices)
  }

  claim if fails error {
    error is :out_of_reach(_) | :too_fast(_) | :not_a_rotation(_)
  }

  claim if fails :out_of_reach(at) { is_out_of_reach(at, track, gimbal) }
  claim if fails :too_fast(at) {
    is_too_fast(at, track, gimbal) and not (gimbal.timing is not none and may_flip[at])
  }

  claim if succeeds {
    every at in 1..track.size {
      not is_too_fast(at, track, gimbal) or (gimbal.timing is not none and may_flip[at])
    }
  }

  claim if succeeds {
    every sample in track { gimbal.solutions_for(sample) is not none }
  }

  claim if fails :not_a_rotation(at) {
    0 <= at < track.size and gimbal.solutions_for(track[at]) is none
  }

  start =
    gimbal.start.map(pose => Start { pose: in_units(pose), solutions: gimbal.solutions_of(pose) })
  var shot = Shot(gimbal.pace(track), gimbal.limits(track.size), start)
  for at in 0..track.size {
    invariant shot.choices.size == at and are_usable(shot.choices) and shot.is_whole()
    invariant is_shot_so_far(shot, track, gimbal)
    invariant every choice in shot.choices { has_lock_of(choice.solutions, gimbal) }
    invariant every done in 1..at {
      not is_too_fast(done, track, gimbal) or (gimbal.timing is not none and may_flip[done])
    }

    shot.add(poses_in_reach(at, track, gimbal, shot.limits))

    // With timing, the search finds out whether a flip can carry the gimbal over a move in a pause.
    if at == 0 or (gimbal.timing is not none and may_flip[at]) { continue }
    (from, to) = (shot.choices[at - 1].solutions, shot.choices[at].solutions)
    if moves.is_too_fast(from, to, shot.pace.steps(at)) { fail :too_fast(at) }
  }

  shot
}

// Returns the track's own poses for a sample. Even the first has to have some, with a start or not.
fn poses_in_reach(at: Int, track: [Sample], gimbal: Gimbal, limits: Limits) -> PoseSet
    fails PlanError {
  proved require 0 <= at < track.size and stand_for(limits, gimbal, track.size)
  proved require has_usable_start(gimbal) and every travel in gimbal.travel { is_usable(travel) }
  claim if succeeds {
    identical(gimbal.solutions_for(track[at]), some(result.solutions))
      and result.is_all_within(limits)
      and has_a_pose(result)
      and has_lock_of(result.solutions, gimbal)
  }

  claim if succeeds and at == 0 and gimbal.start is not none {
    not is_out_of_reach(0, track, gimbal)
  }

  claim if fails { is_out_of_reach(at, track, gimbal) }
  claim if fails error {
    error
      == if gimbal.solutions_for(track[at]) is none {
        :not_a_rotation(at)
      } else {
        :out_of_reach(at)
      }
  }

  all = gimbal.solutions_for(track[at]) else fail :not_a_rotation(at)
  own = PoseSet.within(all, limits)
  if own.is_empty() { fail :out_of_reach(at) }
  proof if at == 0 and gimbal.start is some(start) {
    has_pose_in_reach(own, start, limits, track, gimbal)
  }

  own
}

// Returns a conflict for each window that a move to one of the blocked samples would be seen in.
fn conflicts_at(
  blocked: Blocked,
  track: [Sample],
  gimbal: Gimbal,
  choices: [PoseSet],
  pace: Pace,
  merged: [Window],
) -> List<Conflict> {
  proved require is_in_order(track)
    and settling(gimbal) >= 0
    and windows.are_sorted_and_apart(merged)
  proved require choices.size == track.size
  proved require every sample in blocked.samples { can_block(sample, track, gimbal, merged) }
  proved require runs.are_ascending(blocked.samples)
  claim names_windows(result, track, gimbal, merged)
  claim every sample in blocked.samples {
    lists_all_that_see(result, sample, track, gimbal, merged)
  }

  claim if result.is_empty() {
    every sample in blocked.samples {
      sample == track.size - 1 and may_skip(sample, track, gimbal, merged)
    }
  }

  claim every conflict in result {
    blocked.samples.has(conflict.sample)
      and is_nearer_lock(
        conflict,
        choices[conflict.sample - 1].solutions,
        choices[conflict.sample].solutions,
      )
  }

  var conflicts = List<Conflict>()
  for at, sample in blocked.samples {
    invariant are_in_order(conflicts)
    invariant every conflict in conflicts {
      merged.has(conflict.window)
        and is_blocked_at(conflict.window, conflict.sample, track, gimbal, merged)
        and blocked.samples[..at].has(conflict.sample)
        and is_nearer_lock(
          conflict,
          choices[conflict.sample - 1].solutions,
          choices[conflict.sample].solutions,
        )
    }

    invariant every done in blocked.samples[..at] {
      lists_all_that_see(conflicts, done, track, gimbal, merged)
    }

    invariant if conflicts.is_empty() {
      every done in blocked.samples[..at] {
        done == track.size - 1 and may_skip(done, track, gimbal, merged)
      }
    }

    before = choices[sample - 1].solutions
    after = choices[sample].solutions
    nearer = if before.clearance() <= after.clearance() { before } else { after }
    lock_angle = Degrees.units(nearer.lock_angle)
    clearance = Degrees.units(nearer.clearance())
    spec was_empty = conflicts.is_empty()
    seen_by = windows_blocked_at(sample, track, gimbal, merged)
    for next, window in seen_by {
      invariant are_in_order(conflicts)

      invariant every conflict in conflicts {
        merged.has(conflict.window)
          and is_blocked_at(conflict.window, conflict.sample, track, gimbal, merged)
          and blocked.samples[..=at].has(conflict.sample)
          and is_nearer_lock(
            conflict,
            choices[conflict.sample - 1].solutions,
            choices[conflict.sample].solutions,
          )
      }

      invariant every conflict in conflicts {
        blocked.samples[..at].has(conflict.sample) or seen_by[..next].has(conflict.window)
      }

      invariant if conflicts.is_empty() { next == 0 and was_empty }

      invariant every done in blocked.samples[..at] {
        lists_all_that_see(conflicts, done, track, gimbal, merged)
      }

      invariant every done in seen_by[..next] {
        if sees(done, sample, track, gimbal) { is_listed(done, conflicts, sample) }
      }

      // With a settling time, the last move may have counted as in several of the same windows.
      if conflicts.last() is some(last) and window.start_ms <= last.window.start_ms {
        proof earlier_window_is_listed(window, sample, last, conflicts, track, gimbal, merged)
        continue
      }

      span = gimbal.samples_for(window, track)
      shortfall_ms = blocked.pauses.get(span.low)?.shortfall(span.high, choices, pace)
      conflicts.push(Conflict { window, lock_angle, clearance, sample, shortfall_ms })
    }
  }

  conflicts
}

// A sample that ends a pause is in no window, and blocks the next one if the track goes on.
fn windows_blocked_at(sample: Int, track: [Sample], gimbal: Gimbal, merged: [Window]) -> [Window] {
  proved require windows.are_sorted_and_apart(merged)
    and is_in_order(track)
    and settling(gimbal) >= 0
  proved require can_block(sample, track, gimbal, merged)
  claim windows.are_sorted_and_apart(result)
  claim every window in result {
    merged.has(window) and is_blocked_at(window, sample, track, gimbal, merged)
  }

  claim every window in merged {
    if sees(window, sample, track, gimbal) { result.has(window) }
  }

  claim if result.is_empty() {
    sample == track.size - 1 and may_skip(sample, track, gimbal, merged)
  }

  seen_by = gimbal.windows_for(sample, track, merged)
  if not seen_by.is_empty() or sample == track.size - 1 { return seen_by }
  gimbal.windows_for(sample + 1, track, merged).first_items(1)
}

fn in_units(pose: [Degrees; 3]) -> Pose { [pose[0].units, pose[1].units, pose[2].units] }

fn in_degrees(pose: Pose) -> [Degrees; 3] {
  [Degrees.units(pose[0]), Degrees.units(pose[1]), Degrees.units(pose[2])]
}
