// Plans an hour of spinning at lock, four milliseconds a sample, from a start beside a wide limit.

import gimbal { Degrees, Gimbal, Sample, Timing, Travel, Window }

fn main() -> u8 {
  track =
    List.filled_by(900_000, at => Sample.from_degrees(4 * at, :zyx, 0.1 * F64(at), -90.0, 0.0))
  takes = List.filled_by(500, at => Window { start_ms: 7200 * at, end_ms: 7200 * at + 2200 })
  wide = Travel.between(-9999, 9999)
  start: [Degrees; 3] = [9720, -90, 0]
  rig = Gimbal {
    order: :zyx,
    travel: [wide, :between(-120, 30), wide],
    max_step: 15,
    timing: Timing { speeds: [90, 60, 90] },
    start,
  }

  // The spin is 250 turns. From this start the outer axes can take 28 between them, and each pause
  // has time to unwind one turn on each.
  made = gimbal.plan(track, rig, takes)
  Console.print("flips: {made.flips.size}")
  if made.angles[0] == start and made.flips.size == 111 { 0 } else { 1 }
}
