// Plans an hour of samples, four milliseconds apart, for a gimbal with timing.

import gimbal { Gimbal, Sample, Timing, Travel, Window }

const samples = 900_000

fn spin(per_sample: F64, tilt: F64) -> List<Sample> {
  List.filled_by(samples, at => Sample.from_degrees(4 * at, :zyx, per_sample * F64(at), tilt, 0.0))
}

// Returns the number of flips, or the negated number of conflicts.
fn outcome(track: [Sample], outer: Travel, recording: [Window]) -> Int {
  rig = Gimbal {
    order: :zyx,
    travel: [outer, :between(-120, 30), outer],
    max_step: 15,
    timing: Timing { speeds: [90, 60, 90] },
  }

  made = gimbal.plan(track, rig, recording) catch :blocked(conflicts) { return -conflicts.size }
  made.flips.size
}

// Returns 500 takes, with a pause of this length after each.
fn takes(pause_ms: Int) -> List<Window> {
  List.filled_by(500, at => Window { start_ms: 7200 * at, end_ms: 7200 * (at + 1) - pause_ms })
}

fn main() -> u8 {
  (narrow, wide) = (Travel.between(-320, 320), Travel.between(-9999, 9999))
  ends = [Window { start_ms: 0, end_ms: 9000 }, Window { start_ms: 3_591_000, end_ms: 3_600_000 }]
  outcomes = [
    outcome(spin(0.02, -10.0), narrow, takes(5000)),
    outcome(spin(0.02, -10.0), narrow, takes(1000)),
    outcome(spin(0.1, -10.0), narrow, ends),
    outcome(spin(0.1, -10.0), wide, takes(5000)),
    outcome(spin(0.1, -90.0), wide, takes(5000)),
  ]

  // A pause of five seconds has time to unwind one turn on each axis, and one of a second doesn't.
  // The slow spin is 50 turns. The fast one is 250, of which each wide axis can take 54 or 55.
  Console.print("outcomes: {outcomes}")
  if outcomes == [50, -50, 1, 196, 70] { 0 } else { 1 }
}
