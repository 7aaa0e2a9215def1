// Plans six minutes of spinning beside the lock, which may take three times as long as on it.

import gimbal { Gimbal, Sample, Timing, Travel, Window }

const outer = Travel.between(-1800, 1800)

const rig = Gimbal {
  order: :zyx,
  travel: [outer, :between(-120, 30), outer],
  max_step: 15,
  lock_tolerance: 0.8,
  timing: Timing { speeds: [90, 60, 90] },
}

// Returns how long the plan took.
fn time_spin(tilt: F64) -> Duration {
  track = List.filled_by(90_000, at => Sample.from_degrees(4 * at, :zyx, 0.1 * F64(at), tilt, 0.0))
  takes = List.filled_by(50, at => Window { start_ms: 7200 * at, end_ms: 7200 * at + 2200 })
  began = Clock.monotonic()
  flips = gimbal.plan(track, rig, takes).flips.size
  if flips != 3 { panic("there are {flips} flips at a tilt of {tilt}") }
  Clock.monotonic() - began
}

// Other work on the machine can slow either plan, so there are several tries.
fn keeps_up(tilt: F64) -> Bool {
  for _ in 0..5 {
    (on_lock, beside) = (time_spin(-90.0), time_spin(tilt))
    Console.print("{beside} at a tilt of {tilt}, and {on_lock} on the lock")
    if beside <= on_lock * 3 { return true }
  }

  false
}

fn main() -> u8 {
  // The tilt motor can cross the lock in one move from the second of these, but not the first.
  if keeps_up(-89.7) and keeps_up(-89.9) { 0 } else { 1 }
}
