// Plans an hour of spinning beside the lock in several ways. Each has the flips that it has on the
// lock, and may take three times as long. It takes about five minutes, on a quiet machine.

import gimbal { Degrees }
import /test/support/spin { Spin }

fn main() -> u8 {
  var has_passed = true
  rigs: [(Degrees, Int); 2] = [(1800, 115), (9999, 70)]
  for (limit, wanted) in rigs {
    hour = Spin { minutes: 60, limit }
    (flips, on_lock) = hour.time()
    if flips != wanted { has_passed = false }

    // The tilt motor can cross the lock in one move from up to 0.12 degrees. So it never can in the
    // first of these, always can in the next two, and sometimes can in the last.
    var slowest = on_lock
    for (tilt, wobble) in [(-89.7, 0.0), (-89.9, 0.0), (-90.0, 0.000005), (-90.15, 0.2)] {
      (count, took) = Spin { ..hour, tilt, wobble }.time()
      if count != wanted or took > on_lock * 3 { has_passed = false }
      slowest = max(slowest, took)
    }

    // Taking the whole hour to go through the lock may add half as much again.
    (count, took) = Spin { ..hour, tilt: -89.7, drop: 0.6 }.time()
    if count != wanted or took > slowest * 3 / 2 { has_passed = false }
  }

  if has_passed { 0 } else { 1 }
}
