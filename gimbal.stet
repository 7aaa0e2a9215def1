// Turns a camera's orientation track into motor angles for a three-axis gimbal, and schedules flips
// so that none happens while the camera is recording.

pub module

import ./core/windows

pub type Window = windows.Window
pub type EmptyWindow = windows.EmptyWindow

// Joins the windows that overlap or touch, and returns them in order of time.
pub fn merge_windows(recording: [Window]) -> List<Window> fails EmptyWindow {
  claim fails == recording.any(window => window.end_ms <= window.start_ms)
  claim if succeeds { windows.are_sorted_and_apart(result) }
  claim if succeeds {
    every ms: Int {
      windows.is_recording(result, ms) == windows.is_recording(recording, ms)
    }
  }

  windows.merge(recording)
}
