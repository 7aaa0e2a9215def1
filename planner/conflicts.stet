// Reports the windows of a shot that's blocked.

part of gimbal

// Returns a conflict for each window that a move to one of the blocked samples would be seen in.
fn conflicts_at(
  blocked: Blocked,
  track: [Sample],
  gimbal: Gimbal,
  choices: [PoseSet],
  pace: Pace,
  merged: [Window],
) -> List<Conflict> {
  proved require is_in_order(track)
    and settling(gimbal) >= 0
    and windows.are_sorted_and_apart(merged)
  proved require choices.size == track.size
  proved require every sample in blocked.samples { can_block(sample, track, gimbal, merged) }
  proved require runs.are_ascending(blocked.samples)
  claim names_windows(result, track, gimbal, merged)
  claim every sample in blocked.samples {
    lists_all_that_see(result, sample, track, gimbal, merged)
  }

  claim if result.is_empty() {
    every sample in blocked.samples {
      sample == track.size - 1 and may_skip(sample, track, gimbal, merged)
    }
  }

  claim every conflict in result {
    blocked.samples.has(conflict.sample)
      and is_nearer_lock(
        conflict,
        choices[conflict.sample - 1].solutions,
        choices[conflict.sample].solutions,
      )
  }

  var conflicts = List<Conflict>()
  for at, sample in blocked.samples {
    invariant are_in_order(conflicts)
    invariant every conflict in conflicts {
      merged.has(conflict.window)
        and is_blocked_at(conflict.window, conflict.sample, track, gimbal, merged)
        and blocked.samples[..at].has(conflict.sample)
        and is_nearer_lock(
          conflict,
          choices[conflict.sample - 1].solutions,
          choices[conflict.sample].solutions,
        )
    }

    invariant every done in blocked.samples[..at] {
      lists_all_that_see(conflicts, done, track, gimbal, merged)
    }

    invariant if conflicts.is_empty() {
      every done in blocked.samples[..at] {
        done == track.size - 1 and may_skip(done, track, gimbal, merged)
      }
    }

    before = choices[sample - 1].solutions
    after = choices[sample].solutions
    nearer = if before.clearance() <= after.clearance() { before } else { after }
    lock_angle = Degrees.units(nearer.lock_angle)
    clearance = Degrees.units(nearer.clearance())
    spec was_empty = conflicts.is_empty()
    seen_by = windows_blocked_at(sample, track, gimbal, merged)
    for next, window in seen_by {
      invariant are_in_order(conflicts)

      invariant every conflict in conflicts {
        merged.has(conflict.window)
          and is_blocked_at(conflict.window, conflict.sample, track, gimbal, merged)
          and blocked.samples[..=at].has(conflict.sample)
          and is_nearer_lock(
            conflict,
            choices[conflict.sample - 1].solutions,
            choices[conflict.sample].solutions,
          )
      }

      invariant every conflict in conflicts {
        blocked.samples[..at].has(conflict.sample) or seen_by[..next].has(conflict.window)
      }

      invariant if conflicts.is_empty() { next == 0 and was_empty }

      invariant every done in blocked.samples[..at] {
        lists_all_that_see(conflicts, done, track, gimbal, merged)
      }

      invariant every done in seen_by[..next] {
        if sees(done, sample, track, gimbal) { is_listed(done, conflicts, sample) }
      }

      // With a settling time, the last move may have counted as in several of the same windows.
      if conflicts.last() is some(last) and window.start_ms <= last.window.start_ms {
        proof earlier_window_is_listed(window, sample, last, conflicts, track, gimbal, merged)
        continue
      }

      span = gimbal.samples_for(window, track)
      shortfall_ms = blocked.pauses.get(span.low)?.shortfall(span.high, choices, pace)
      conflicts.push(Conflict { window, lock_angle, clearance, sample, shortfall_ms })
    }
  }

  conflicts
}

// A sample that ends a pause is in no window, and blocks the next one if the track goes on.
fn windows_blocked_at(sample: Int, track: [Sample], gimbal: Gimbal, merged: [Window]) -> [Window] {
  proved require windows.are_sorted_and_apart(merged)
    and is_in_order(track)
    and settling(gimbal) >= 0
  proved require can_block(sample, track, gimbal, merged)
  claim windows.are_sorted_and_apart(result)
  claim every window in result {
    merged.has(window) and is_blocked_at(window, sample, track, gimbal, merged)
  }

  claim every window in merged {
    if sees(window, sample, track, gimbal) { result.has(window) }
  }

  claim if result.is_empty() {
    sample == track.size - 1 and may_skip(sample, track, gimbal, merged)
  }

  seen_by = gimbal.windows_for(sample, track, merged)
  if not seen_by.is_empty() or sample == track.size - 1 { return seen_by }
  gimbal.windows_for(sample + 1, track, merged).first_items(1)
}
