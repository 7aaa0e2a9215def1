// Reports the windows of a shot that's blocked.

part of gimbal

// Returns a conflict for each window that a move to one of the blocked samples would be seen in.
fn conflicts_at(
  blocked: Blocked,
  shot: Shot,
  track: [Sample],
  gimbal: Gimbal,
  merged: [Window],
) -> List<Conflict> {
  proved require is_in_order(track)
    and settling(gimbal) >= 0
    and windows.are_sorted_and_apart(merged)
  proved require shot.choices.size == track.size and runs.are_ascending(blocked.samples)
  proved require every sample in blocked.samples { can_block(sample, track, gimbal, merged) }
  claim are_conflicts_for(result, blocked.samples, shot, track, gimbal, merged)

  var conflicts = List<Conflict>()
  for at, sample in blocked.samples {
    invariant are_conflicts_for(conflicts, blocked.samples[..at], shot, track, gimbal, merged)

    nearer = nearer_to_lock(shot.choices[sample - 1].solutions, shot.choices[sample].solutions)
    found = unlisted_windows(sample, conflicts, track, gimbal, merged).map(window => {
      span = gimbal.samples_for(window, track)
      Conflict {
        window,
        lock_angle: Degrees.units(nearer.lock_angle),
        clearance: Degrees.units(nearer.clearance()),
        sample,
        shortfall_ms: blocked.pauses.get(span.low)?.shortfall(span.high, shot.choices, shot.pace),
      }
    })

    conflicts.append(found)
  }

  conflicts
}

// On a tie, it's the earlier end of the move.
fn nearer_to_lock(before: Solutions, after: Solutions) -> Solutions {
  if before.clearance() <= after.clearance() { before } else { after }
}

// Returns the windows that are blocked at this sample, and that no earlier conflict has. With a
// settling time, an earlier move may have counted as in several of the same ones.
fn unlisted_windows(
  sample: Int,
  earlier: [Conflict],
  track: [Sample],
  gimbal: Gimbal,
  merged: [Window],
) -> [Window] {
  proved require windows.are_sorted_and_apart(merged)
    and is_in_order(track)
    and settling(gimbal) >= 0
  proved require can_block(sample, track, gimbal, merged)
  proved require names_windows(earlier, track, gimbal, merged)
    and every conflict in earlier { conflict.sample < sample }
  claim windows.are_sorted_and_apart(result)
  claim every window in result {
    merged.has(window)
      and is_blocked_at(window, sample, track, gimbal, merged)
      and if earlier.last() is some(last) { last.window.end_ms < window.start_ms }
  }

  claim every window in merged {
    if sees(window, sample, track, gimbal) {
      result.has(window) or is_listed(window, earlier, sample)
    }
  }

  claim if result.is_empty() and earlier.is_empty() {
    sample == track.size - 1 and may_skip(sample, track, gimbal, merged)
  }

  all = windows_blocked_at(sample, track, gimbal, merged)
  last = earlier.last() else return all

  // A window that's no later than the last conflict's, and is still going on, saw that move too.
  prove every window in merged {
    if window.start_ms <= last.window.start_ms and sees(window, sample, track, gimbal) {
      is_listed(window, earlier, sample)
    }
  }

  all[all.partition_point(window => window.start_ms <= last.window.start_ms)..]
}

// A sample that ends a pause is in no window, and blocks the next one if the track goes on.
fn windows_blocked_at(sample: Int, track: [Sample], gimbal: Gimbal, merged: [Window]) -> [Window] {
  proved require windows.are_sorted_and_apart(merged)
    and is_in_order(track)
    and settling(gimbal) >= 0
  proved require can_block(sample, track, gimbal, merged)
  claim windows.are_sorted_and_apart(result)
  claim every window in result {
    merged.has(window) and is_blocked_at(window, sample, track, gimbal, merged)
  }

  claim every window in merged {
    if sees(window, sample, track, gimbal) { result.has(window) }
  }

  claim if result.is_empty() {
    sample == track.size - 1 and may_skip(sample, track, gimbal, merged)
  }

  seen_by = gimbal.windows_for(sample, track, merged)
  if not seen_by.is_empty() or sample == track.size - 1 { return seen_by }
  gimbal.windows_for(sample + 1, track, merged).first_items(1)
}

// The conflicts are all those for these blocked samples, and each has the right window and lock.
// There are only none if the track ends in a pause that's too short.
spec fn are_conflicts_for(
  conflicts: [Conflict],
  samples: [Int],
  shot: Shot,
  track: [Sample],
  gimbal: Gimbal,
  merged: [Window],
) -> Bool {
  names_windows(conflicts, track, gimbal, merged)
    and (every sample in samples { lists_all_that_see(conflicts, sample, track, gimbal, merged) })
    and (every conflict in conflicts {
      samples.has(conflict.sample)
        and 0 < conflict.sample < shot.choices.size
        and is_nearer_lock(
          conflict,
          shot.choices[conflict.sample - 1].solutions,
          shot.choices[conflict.sample].solutions,
        )
    })
    and if conflicts.is_empty() {
      every sample in samples {
        sample == track.size - 1 and may_skip(sample, track, gimbal, merged)
      }
    }
}
