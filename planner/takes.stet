// Which moves count as in which recording windows.

part of gimbal

// Returns the merged windows that the move to this sample counts as in.
fn Gimbal.windows_for(self, sample: Int, track: [Sample], merged: [Window]) -> [Window] {
  proved require windows.are_sorted_and_apart(merged) and is_in_order(track) and settling(self) >= 0
  require 0 < sample < track.size
  claim result.is_empty() == not is_recorded(sample, track, self, merged)
  claim windows.are_sorted_and_apart(result)
  claim every window in result { merged.has(window) and sees(window, sample, track, self) }
  claim every window in merged {
    if sees(window, sample, track, self) { result.has(window) }
  }

  windows.during(merged, track[sample - 1].time_ms, @settled_ms(track[sample]))
}

// Returns the first and last sample of the moves that count as in this window.
fn Gimbal.samples_for(self, window: Window, track: [Sample]) -> Span {
  settled_before = track.partition_point(sample => @settled_ms(sample) < window.start_ms)
  before_end = track.partition_point(sample => sample.time_ms < window.end_ms)
  Span { low: max(settled_before - 1, 0), high: min(before_end, track.size - 1) }
}

// No window starts after the last time that an Int holds, so it's safe to stop there.
fn Gimbal.settled_ms(self, sample: Sample) -> Int {
  sample.time_ms.saturating_add(@timing?.settling_ms else 0)
}
