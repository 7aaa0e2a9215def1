// Schedules the flips, makes a plan that has them, and fills in the samples between their ends.

part of gimbal

// Returns each flip's first and last sample, and the samples that the gimbal can't get to.
fn schedule(choices: [PoseSet], may_flip: [Bool], pace: Pace) -> (List<Span>, Blocked) {
  proved require pace.times.size == choices.size == may_flip.size and are_usable(choices)
  claim course.are_flips(result.0, choices.size, pace)
  claim every flip in result.0 { is_free(flip, may_flip) }
  claim runs.are_ascending(result.1.samples) and every sample in result.1.samples {
    0 < sample < choices.size
      and not is_mid_pause(sample, may_flip)
      and (pace.speeds is not none or not may_flip[sample])
  }

  claim if pace.speeds is none and result.1.samples.is_empty() {
    runs.runs_through(choices, course.ends(result.0), choices.size, pace)
  }

  claim beats_all(result.0, result.1.samples, choices, may_flip, pace)

  if pace.speeds is none {
    found = untimed.schedule(choices, may_flip, pace)
    return (
      found.flips.map(sample => Span { low: sample - 1, high: sample }),
      Blocked { samples: found.blocked },
    )
  }

  if timed.schedule(choices, may_flip, pace) is some(flips) { return (flips, Blocked {}) }
  blocked = pauses.find_blocked(choices, may_flip, pace)
  if blocked.samples.is_empty() { panic("a way through was missed") }
  ([], blocked)
}

// Returns the plan that flips over each of these spans of samples. Its angles may be just past the
// limits, and those in the middle of a flip aren't filled in yet. It narrows the shot.
fn plan_with_flips(spans: [Span], edit shot: Shot, track: [Sample], gimbal: Gimbal) -> Plan {
  proved require is_shot_for(shot, track, gimbal) and route.can_take(shot, spans)
  proved require if gimbal.timing is none { route.has_runs(shot, spans) }
  claim follows(result, track, gimbal)
    and keeps_to_step(result, gimbal)
    and hides_no_flip_at_lock(result, track, gimbal)
    and are_over(result.flips, spans)
    and flipped_samples(result) == course.ends(spans)
  claim every flip in result.flips {
    spans_moves(flip, track) and has_its_kind(flip, result, track, gimbal)
  }

  // At lock the first axis takes all of a spin that it can, but it mustn't go on into its allowance
  // while the third has room. So we try with neither axis's allowance, and then with the third's.
  [first, middle, third] = shot.limits
  preferred: [Limits; 2] = [
    [without_allowance(first), middle, without_allowance(third)],
    [without_allowance(first), middle, third],
  ]

  path = route.choose(edit shot, spans, preferred)
  prove every at, pose in path {
    if not course.is_mid_flip(spans, at) { is_nearly_within_limits(in_degrees(pose), gimbal) }
  }

  flips = spans.map(span => {
    (start, end) = (span.low, span.high)
    Flip {
      sample: end,
      start_ms: track[start].time_ms,
      end_ms: track[end].time_ms,
      kind: moves.flip_kind(
        path[start],
        path[end],
        shot.choices[start].solutions,
        shot.choices[end].solutions,
      ),
      moves: end - start,
    }
  })

  made = Plan { angles: path.map(pose => in_degrees(pose)), flips }
  prove flipped_samples(made) == course.ends(spans)
  prove are_over(made.flips, spans)
  prove every at in 0..track.size {
    is_mid_flip(made.flips, at) == course.is_mid_flip(spans, at)
      and is_flipping(made.flips, at) == course.is_flipping(spans, at)
  }

  prove every at, pose in made.angles {
    is_mid_flip(made.flips, at) or may_have(pose, at, track, gimbal)
  }

  proof smooth_hides_nothing(made, track, gimbal)
  made
}

// Moves each motor evenly in time through each flip. The ends have to be stopped at the limits
// already, or a motor would pause at one.
fn fill_in_flips(edit poses: [[Degrees; 3]], flips: [Flip], track: [Sample]) {
  proved require poses.size == track.size and is_in_order(track) and are_one_at_a_time(flips)
  proved require every flip in flips { spans_moves(flip, track) }
  claim every at, pose in poses { is_mid_flip(flips, at) or pose == (old poses)[at] }
  claim every flip in flips { moves_evenly(flip, poses, track) }

  for flip in flips { fill_in_flip(edit poses, flip, track) }
}

fn fill_in_flip(edit poses: [[Degrees; 3]], flip: Flip, track: [Sample]) {
  proved require poses.size == track.size and is_in_order(track) and spans_moves(flip, track)
  claim every at, pose in poses { start_of(flip) < at < flip.sample or pose == (old poses)[at] }
  claim moves_evenly(flip, poses, track)

  (from, to) = (poses[flip.start_sample()], poses[flip.sample])
  whole_ms = i128(flip.end_ms) - flip.start_ms
  for at in flip.start_sample() + 1..flip.sample {
    poses[at] = part_way(from, to, i128(track[at].time_ms) - flip.start_ms, whole_ms)
  }
}

// It always rounds down, so that no move is rounded up past a speed.
fn part_way(from: [Degrees; 3], to: [Degrees; 3], ms: i128, whole_ms: i128) -> [Degrees; 3] {
  require whole_ms > 0
  claim is_pose_part_way(result, from, to, ms, whole_ms)

  var pose = from
  for axis in 0..3 {
    way = i128(to[axis].units) - from[axis].units
    pose[axis] += Degrees.units(Int((way * ms).floor_div(whole_ms)))
  }

  pose
}
