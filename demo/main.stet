// Plans a shot in which a drone's camera tilts down, passes under the drone and looks back. The
// tilt motor ends at -120 degrees, so the gimbal has to flip on the way.

import gimbal { Gimbal, Sample, Window }

const drone = Gimbal {
  order: :zyx,
  travel: [:between(-320, 320), :between(-120, 30), :between(-200, 200)],
  max_step: 15,
}

fn show_plan(track: [Sample], recording: [Window]) {
  Console.print("Recording {recording.map(window => "{window}").join(" and ")}:")
  made = gimbal.plan(track, drone, recording) catch e {
    Console.print("  No plan: {e}.")
    return
  }

  Console.print("      ms     pan    tilt    roll")
  for at, angles in made.angles {
    if made.flips.first_where(flip => flip.sample == at) is some(flip) {
      Console.print("  flip from {flip.start_ms} to {flip.end_ms} ms ({flip.kind.name})")
    }

    cells = angles.map(angle => "{angle.text().without_trailing_zeros()}".pad_start(8))
    Console.print("{track[at].time_ms}".pad_start(8) + cells.join(""))
  }
}

fn main() {
  track =
    List.filled_by(9, at => Sample.from_degrees(250 * at, :zyx, 0.0, -45.0 - 12.5 * F64(at), 0.0))
  show_plan(track, [Window { start_ms: 0, end_ms: 500 }, Window { start_ms: 900, end_ms: 2100 }])
  show_plan(track, [Window { start_ms: 0, end_ms: 2100 }])
}
