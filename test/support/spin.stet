// Times the plan for a steady spin at lock. The scripts in test/ and slow/ share it.

import gimbal { Degrees, Gimbal, Sample, Timing, Travel, Window }

// There are 250 samples a second, and a take of 2.2 seconds begins every 7.2.
pub data Spin {
  minutes: Size,

  // How far the pan and the roll can each turn from zero.
  limit: Degrees,

  // The tilt swings by `wobble` to each side, and goes down by `drop` in all.
  tilt: F64 = -90.0,
  wobble: F64 = 0.0,
  drop: F64 = 0.0,
}

// Prints and returns the number of flips, and how long the plan took.
pub fn Spin.time(self) -> (Int, Duration) {
  samples = 15_000 * @minutes
  track = List.filled_by(samples, at => {
    off = @wobble * (F64(at) / 7.0).sin() - @drop * F64(at) / F64(samples)
    Sample.from_degrees(4 * at, :zyx, 0.1 * F64(at), @tilt + off, 0.0)
  })

  takes =
    List.filled_by(samples / 1800, at => Window { start_ms: 7200 * at, end_ms: 7200 * at + 2200 })
  outer = Travel.between(-@limit, @limit)
  rig = Gimbal {
    order: :zyx,
    travel: [outer, :between(-120, 30), outer],
    max_step: 15,
    lock_tolerance: 0.8,
    timing: Timing { speeds: [90, 60, 90] },
  }

  began = Clock.monotonic()
  flips = gimbal.plan(track, rig, takes).flips.size
  took = Clock.monotonic() - began
  Console.print("{self}: {flips} flips in {took}")
  (flips, took)
}
