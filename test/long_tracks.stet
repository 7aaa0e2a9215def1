// Plans an hour of samples, four milliseconds apart, in the shapes that cost the most.

import gimbal { Gimbal, Sample, Travel, Window }

const samples = 900_000

// The pan goes around 750 times.
fn spin(tilt_at: fn(F64) -> F64) -> List<Sample> {
  List.filled_by(
    samples,
    at => Sample.from_degrees(4 * at, :zyx, 0.3 * F64(at), tilt_at(F64(at)), 0.0),
  )
}

fn count_flips(track: [Sample], outer: Travel, recording: [Window]) -> Int {
  rig = Gimbal { order: :zyx, travel: [outer, :between(-120, 120), outer], max_step: 1 }
  gimbal.plan(track, rig, recording).flips.size
}

fn main() -> u8 {
  whole_hour = [Window { start_ms: 0, end_ms: 4 * samples }]
  short_takes =
    List.filled_by(samples / 10, at => Window { start_ms: 40 * at, end_ms: 40 * at + 20 })
  nodding = spin(at => 100.0 * (at / 900.0).sin())
  straight_down = spin(_ => -90.0)

  flips = [
    count_flips(nodding, :endless, whole_hour),
    count_flips(straight_down, :between(-1_000_000_000, 1_000_000_000), whole_hour),
    count_flips(straight_down, :between(-330, 330), short_takes),
    count_flips(straight_down, :between(-9999, 9999), []),
  ]

  // Between them, the outer axes can take three whole turns of the spin for each flip, or 111 with
  // the wider limits.
  Console.print("flips: {flips}")
  if flips == [0, 0, 250, 6] { 0 } else { 1 }
}
