// Plans six minutes of spinning beside the lock, which may take three times as long as on it.

import ./support/spin { Spin }

// Returns how long the plan took.
fn time_spin(tilt: F64) -> Duration {
  (flips, took) = Spin { minutes: 6, limit: 1800, tilt }.time()
  if flips != 3 { panic("there are {flips} flips at a tilt of {tilt}") }
  took
}

// Other work on the machine can slow either plan, so there are several tries.
fn keeps_up(tilt: F64) -> Bool {
  for _ in 0..5 {
    (on_lock, beside) = (time_spin(-90.0), time_spin(tilt))
    if beside <= on_lock * 3 { return true }
  }

  false
}

fn main() -> u8 {
  // The tilt motor can cross the lock in one move from the second of these, but not the first.
  if keeps_up(-89.7) and keeps_up(-89.9) { 0 } else { 1 }
}
