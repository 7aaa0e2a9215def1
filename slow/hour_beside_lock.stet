// Plans an hour of spinning beside the lock in several ways. Each has the flips that it has on the
// lock, and may take three times as long. It takes about five minutes, on a quiet machine.

import gimbal { Degrees, Gimbal, Sample, Timing, Travel, Window }

// Returns the number of flips, and how long the plan took. The tilt goes down by `drop` in all.
fn spin(limit: Degrees, tilt: F64, wobble: F64, drop: F64 = 0.0) -> (Int, Duration) {
  track = List.filled_by(900_000, at => {
    off = wobble * (F64(at) / 7.0).sin() - drop * F64(at) / 900_000.0
    Sample.from_degrees(4 * at, :zyx, 0.1 * F64(at), tilt + off, 0.0)
  })

  takes = List.filled_by(500, at => Window { start_ms: 7200 * at, end_ms: 7200 * at + 2200 })
  outer = Travel.between(-limit, limit)
  rig = Gimbal {
    order: :zyx,
    travel: [outer, :between(-120, 30), outer],
    max_step: 15,
    lock_tolerance: 0.8,
    timing: Timing { speeds: [90, 60, 90] },
  }

  began = Clock.monotonic()
  flips = gimbal.plan(track, rig, takes).flips.size
  took = Clock.monotonic() - began
  Console.print("limit {limit}, tilt {tilt}, wobble {wobble}, drop {drop}: {flips} flips in {took}")
  (flips, took)
}

fn main() -> u8 {
  var has_passed = true
  rigs: [(Degrees, Int); 2] = [(1800, 115), (9999, 70)]
  for (limit, wanted) in rigs {
    (flips, on_lock) = spin(limit, -90.0, 0.0)
    if flips != wanted { has_passed = false }

    // The tilt motor can cross the lock in one move from up to 0.12 degrees. So it never can in the
    // first of these, always can in the next two, and sometimes can in the last.
    var slowest = on_lock
    for (tilt, wobble) in [(-89.7, 0.0), (-89.9, 0.0), (-90.0, 0.000005), (-90.15, 0.2)] {
      (count, took) = spin(limit, tilt, wobble)
      if count != wanted or took > on_lock * 3 { has_passed = false }
      slowest = max(slowest, took)
    }

    // Taking the whole hour to go through the lock may add half as much again.
    (count, took) = spin(limit, -89.7, 0.0, drop: 0.6)
    if count != wanted or took > slowest * 3 / 2 { has_passed = false }
  }

  if has_passed { 0 } else { 1 }
}
