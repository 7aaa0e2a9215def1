// The owner's shots beside the lock, on the owner's drone with a raised lock tolerance.

import gimbal { Degrees, Gimbal, Plan, Sample, Timing, Window, plan }

const drone = Gimbal {
  order: :zyx,
  travel: [:between(-320, 320), :between(-120, 30), :between(-200, 200)],
  max_step: 15,
  lock_tolerance: 0.8,
  timing: Timing { speeds: [90, 60, 90] },
}

const whole_shot = Window { start_ms: 0, end_ms: 100_000 }

type Path = List<[Degrees; 3]>

fn float(angle: Degrees) -> F64 { F64(angle.units) / 1e6 }

fn track_of(path: Path, apart_ms: Int) -> List<Sample> {
  List.filled_by(path.size, at => {
    [pan, tilt, roll] = path[at]
    Sample.from_degrees(apart_ms * at, :zyx, float(pan), float(tilt), float(roll))
  })
}

fn tilting(tilts: [Degrees]) -> Path { tilts.map(tilt => [0, tilt, 0]) }

fn tilting_down(from: Degrees, to: Degrees, pace: Degrees) -> Path {
  List.filled_by((from - to).units / pace.units + 1, at => [0, from - pace * at, 0])
}

fn expect_followed(path: Path, apart_ms: Int, rig: Gimbal) {
  expect plan(track_of(path, apart_ms), rig, [whole_shot]) == Plan { angles: path, flips: [] }
}

test "a tilt that holds just past the lock leaves the pan and the roll still" {
  hold = tilting(List.filled(749, -90.3))
  expect_followed(tilting_down(-80, -90.3, 0.01) + hold + tilting_down(-90.3, -100, 0.01), 4, drone)
}

test "a slow tilt through a wide tolerance leaves the pan and the roll still" {
  wide = Gimbal { ..drone, lock_tolerance: 5 }
  rig = each(
    wide,
    Gimbal { ..wide, start: [0, -85, 0] },
    Gimbal { ..wide, timing: none, max_step: 1 },
  )
  expect_followed(tilting_down(-85, -95, 0.01), 10, rig)
}

test "a steady tilt through the lock never runs backward" {
  expect_followed(tilting_down(-89.5, -90.6, 0.1), 40, drone)
  rig = Gimbal { ..drone, lock_tolerance: 5, timing: each(drone.timing, none) }
  expect_followed(tilting_down(-87, -94, 1), 250, rig)
}

test "the tolerance still saves a flip if the tilt stops at the lock" {
  var rig = drone
  rig.travel[1] = :between(-90, 30)
  expect plan(track_of(tilting([-89, -89.7, -90.3, -89.7, -89]), 500), rig, [whole_shot])
    == Plan { angles: tilting([-89, -89.7, -89.7, -89.7, -89]), flips: [] }
}
