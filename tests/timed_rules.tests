// Tries the rules for timing and for a start on random shots with fine angles.

import gimbal { Conflict, Degrees, Gimbal, Timing, Window, plan }
import random
import ./helpers { float, in_32_bits }
import ./shots { Shot, random_angle, random_shot, random_takes, timed_shot }

test "a timed plan keeps to the speeds, and only leaves the track in a flip" {
  var rng = random.new(4), long_flips = 0
  for _ in 0..6000 {
    shot = timed_shot(edit rng)
    recording = random_takes(edit rng)
    made = plan(shot.track(), shot.gimbal, recording) catch e {
      expect e is :blocked(_) | :out_of_reach(_) | :too_fast(_)
      continue
    }

    shot.expect_rules(made, recording, past_limit: 0.001)
    long_flips += made.flips.count(flip => flip.moves > 1)
  }

  expect long_flips >= 500
}

// Records all but the move to sample `end`, which is made longer by `extra_ms`.
fn Shot.conflicts_with_pause(self, end: Int, extra_ms: Int) -> List<Conflict> {
  var track = @track()
  for edit sample in track[end..] { sample.time_ms += extra_ms }
  recording = [
    Window { start_ms: -1, end_ms: 10 * (end - 1) },
    Window { start_ms: 10 * end + extra_ms + 1, end_ms: Int.max_value() },
  ]

  _ = plan(track, @gimbal, recording) catch e {
    if e is :blocked(conflicts) { return conflicts }
    expect extra_ms == 0  // More time is no reason for any other refusal.
  }

  []
}

test "a pause that's made longer by its shortfall is just long enough" {
  var rng = random.new(5), tried = 0
  for _ in 0..6000 {
    var shot = timed_shot(edit rng)
    if edit shot.gimbal.timing is some(timing) { timing.settling_ms = 0 }

    end = 1 + rng.below(shot.path.size)
    [conflict] = shot.conflicts_with_pause(end, 0) else continue
    shortfall_ms = conflict.shortfall_ms else continue
    expect shot.conflicts_with_pause(end, shortfall_ms).is_empty()
    expect shot.conflicts_with_pause(end, shortfall_ms - 1).map(other => other.shortfall_ms) == [1]
    tried += 1
  }

  expect tried >= 100
}

test "motors that are fast enough for any flip in one move get the plan that they would untimed" {
  var rng = random.new(6), flips = 0
  for _ in 0..6000 {
    var shot = timed_shot(edit rng)

    // Each pause is one move.
    recording = List.filled_by(31, at => Window { start_ms: 20 * at + 1, end_ms: 20 * at + 10 })
    shot.gimbal.timing = none
    untimed = plan(shot.track(), shot.gimbal, recording) catch _ { continue }
    shot.gimbal.timing = Timing { speeds: [1_000_000; 3] }
    expect plan(shot.track(), shot.gimbal, recording) == untimed
    flips += untimed.flips.size
  }

  expect flips >= 500
}

test "a shot that the motors can follow gets a plan from its own first angles" {
  var rng = random.new(7)
  for _ in 0..2000 {
    var shot = random_shot(edit rng)
    shot.gimbal.start = shot.path[0]
    made = plan(shot.track(), shot.gimbal, shot.takes())
    expect made.angles[0] == shot.path[0]
      and made.flips.all(flip => shot.flips_at_lock(flip.sample))
    shot.expect_rules(made, shot.takes())
  }
}

test "a shot may be recorded from wherever the last one's plan left the motors" (seed: u64) {
  var rng = random.new(seed)
  for _ in 0..20 {
    shot = timed_shot(edit rng)
    track = shot.track().map(sample => if rng.below(2) == 0 { in_32_bits(sample) } else { sample })
    made = plan(track, shot.gimbal, []) catch _ { continue }
    for at, start in made.angles {
      if made.flips.any(flip => flip.start_sample() < at < flip.sample) { continue }
      expect plan([track[at]], Gimbal { ..shot.gimbal, start }, [
        Window { start_ms: 0, end_ms: 1000 },
      ]).angles == [start]
    }
  }
}

test "a timed plan from any start keeps the rules, and is on the track if that's recorded" {
  var rng = random.new(8), first_flips = 0
  for _ in 0..6000 {
    var shot = timed_shot(edit rng)
    (track, wanted) = (shot.track(), shot.path[0])
    timing = shot.gimbal.timing else panic("it's timed")
    most: Degrees = [0.002, shot.gimbal.max_step, 400][rng.below(3)]
    for axis in 0..3 { shot.path[0][axis] += random_angle(edit rng, most) }
    shot.gimbal.start = shot.path[0]
    var recording = random_takes(edit rng)
    if rng.below(3) == 0 {
      recording.push(Window { start_ms: timing.settling_ms, end_ms: 40 })
    }

    made = plan(track, shot.gimbal, recording) catch e {
      expect e is :blocked(_)
        | :out_of_reach(_)
        | :too_fast(_)
        | :start_past_limit(_)
        | :start_off_track(_)
      continue
    }

    expect made.angles[0] == shot.path[0]
    shot.expect_rules(made, recording, past_limit: 0.001)
    first_move_ms = 10 * min(1, track.size - 1)
    if recording.any(window => window.start_ms <= first_move_ms + timing.settling_ms) {
      expect shot.error_at(0, wanted) <= float(shot.gimbal.lock_tolerance) + 0.003003
    }

    first_flips += made.flips.count(flip => flip.start_sample() == 0)
  }

  expect first_flips >= 100
}
