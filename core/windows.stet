// The times when the camera is recording.

// The camera records from `start_ms` up to, but not including, `end_ms`.
pub data Window { start_ms: Int, end_ms: Int }

// A window that doesn't end after it starts. An empty one is refused too, since whoever gave it
// meant to protect an instant, and it would protect nothing.
pub data EmptyWindow { window: Window }

pub Window is Shown {
  fn text(self) -> Text { "{@start_ms} to {@end_ms} ms" }
}

pub EmptyWindow is Shown {
  fn text(self) -> Text { "the window from {@window} doesn't end after it starts" }
}

// Joins the windows that overlap or touch, and returns them in order of time.
pub fn merge(windows: [Window]) -> List<Window> fails EmptyWindow {
  claim fails == windows.any(window => window.end_ms <= window.start_ms)
  claim if fails EmptyWindow { window } { windows.has(window) and window.end_ms <= window.start_ms }
  claim if succeeds { are_sorted_and_apart(result) }
  claim if succeeds {
    every ms: Int { is_recording(result, ms) == is_recording(windows, ms) }
  }

  if windows.first_where(window => window.end_ms <= window.start_ms) is some(window) {
    fail EmptyWindow { window }
  }

  sorted = windows.sorted_by(window => window.start_ms)
  var merged = List<Window>()
  for at, window in sorted {
    invariant every done in merged {
      every later in sorted[at..] { done.start_ms <= later.start_ms }
    }

    invariant every ms: Int { is_recording(merged, ms) == is_recording(sorted[..at], ms) }

    if merged.last() is some(last) and window.start_ms <= last.end_ms {
      merged[merged.size - 1].end_ms = max(last.end_ms, window.end_ms)
    } else {
      merged.push(window)
    }
  }

  merged
}

// Returns the merged windows that record at any time from `from_ms` to `to_ms`, including both.
pub fn during(merged: [Window], from_ms: Int, to_ms: Int) -> [Window] {
  proved require are_sorted_and_apart(merged) and from_ms <= to_ms
  claim result.is_empty() == every ms in from_ms..=to_ms { not is_recording(merged, ms) }
  claim are_sorted_and_apart(result)
  claim every window in result { merged.has(window) and window.overlaps(from_ms, to_ms) }
  claim every window in merged {
    if window.overlaps(from_ms, to_ms) { result.has(window) }
  }

  rest = merged[merged.partition_point(window => window.end_ms <= from_ms)..]
  found = rest[..rest.partition_point(window => window.start_ms <= to_ms)]
  prove if found.size > 0 { is_recording(merged, max(from_ms, found[0].start_ms)) }
  found
}

pub spec fn Window.overlaps(self, from_ms: Int, to_ms: Int) -> Bool {
  @start_ms <= to_ms and from_ms < @end_ms
}

pub spec fn is_recording(windows: [Window], ms: Int) -> Bool {
  any window in windows { window.start_ms <= ms < window.end_ms }
}

// No window is empty, and each ends at least a millisecond before any later one starts.
pub spec fn are_sorted_and_apart(windows: [Window]) -> Bool {
  (every window in windows { window.start_ms < window.end_ms }) and every i in 0..windows.size {
    every j in 0..i { windows[j].end_ms < windows[i].start_ms }
  }
}
