// Draws random shots with fine angles, and checks a plan for one against the rules.

import gimbal { Degrees, Gimbal, Plan, Sample, Timing, Travel, Window }
import random
import extra/space
import ./helpers { Path, float, track_of }
import ./matrices { degrees_apart, rotation }

// `path` has the motor angles that the track was made from. The samples are 10 ms apart.
pub data Shot { gimbal: Gimbal, path: Path }

pub fn Shot.track(self) -> List<Sample> { track_of(@path, 10, @gimbal.order) }

// The camera may be a further `past_limit` degrees off the track for each axis that's on a limit.
pub fn Shot.expect_rules(self, made: Plan, recording: [Window], past_limit: F64 = 0.0) {
  expect made.angles.size == @path.size
  for at, angles in made.angles {
    flip = made.flips.first_where(flip => flip.start_sample() < at <= flip.sample)
    var allowed = float(@gimbal.lock_tolerance) + 2e-6
    for axis, travel in @gimbal.travel {
      move = (angles[axis] - made.angles[max(at - 1, 0)][axis]).abs()
      expect flip is not none or move <= @gimbal.max_step
      if @gimbal.timing is some(timing) {
        expect move.units * 100 <= timing.speeds[axis] * 1_000_000
      }

      :between(low, high) = travel else continue
      expect low <= angles[axis] <= high
      if angles[axis] == low or angles[axis] == high { allowed += past_limit }
    }

    if flip is some(found) and at < found.sample {
      for axis, from in made.angles[found.start_sample()] {
        whole = (made.angles[found.sample][axis] - from).units
        done = (angles[axis] - from).units
        expect (done * found.moves - whole * (at - found.start_sample())).abs() <= found.moves
      }
    } else {
      expect @error_at(at, angles) <= allowed
    }
  }

  for flip in made.flips {
    expect @gimbal.timing is not none or flip.moves == 1
    expect flip.start_ms == 10 * flip.start_sample() and flip.end_ms == 10 * flip.sample
    settled_ms = flip.end_ms + (@gimbal.timing?.settling_ms else 0)
    expect recording.all(window => settled_ms < window.start_ms or window.end_ms <= flip.start_ms)
  }
}

// Returns how far these angles point the camera from the path's, in degrees.
pub fn Shot.error_at(self, sample: Int, angles: [Degrees; 3]) -> F64 {
  degrees_apart(
    rotation(@gimbal.order, floats(angles)),
    rotation(@gimbal.order, floats(@path[sample])),
  )
}

pub fn floats(angles: [Degrees; 3]) -> [F64; 3] {
  [float(angles[0]), float(angles[1]), float(angles[2])]
}

pub fn random_angle(edit rng: random.Rng, most: Degrees) -> Degrees {
  Degrees.units(rng.below(2 * most.units + 1)) - most
}

pub fn random_takes(edit rng: random.Rng) -> List<Window> {
  List.filled_by(rng.below(4), _ => {
    start_ms = rng.below(600)
    Window { start_ms, end_ms: start_ms + 1 + rng.below(80) }
  })
}

// Makes a path that keeps to the step and often rests at or beside a lock. The limits just hold it.
pub fn random_shot(edit rng: random.Rng) -> Shot {
  order = space.EulerOrder.all[rng.below(12)]
  steps: [Degrees; 5] = [0, 0.5, 7, 40, 90]
  max_step = steps[rng.below(5)]
  lock: Degrees = if order.repeats { 180 } else { -90 }
  beside: [Degrees; 4] = [0, 0.0004, 0.0006, 0.3]
  rest = lock + beside[rng.below(4)]

  var pose = [
    random_angle(edit rng, 400),
    rest + random_angle(edit rng, max_step * 3),
    random_angle(edit rng, 400),
  ]
  var velocity: [Degrees; 3] = [0, 0, 0], path = Path()
  for _ in 0..1 + rng.below(60) {
    path.push(pose)
    for axis in 0..3 {
      if rng.below(5) == 0 {
        velocity[axis] = random_angle(edit rng, max_step * 2).clamp(-max_step, max_step)
      }

      rests = axis == 1 and (pose[1] - rest).abs() <= max_step and rng.below(5) > 0
      pose[axis] = if rests { rest } else { pose[axis] + velocity[axis] }
    }
  }

  var travel: [Travel; 3] = [:endless, :endless, :endless]
  for axis in 0..3 {
    visited = path.map(angles => angles[axis]).sorted()
    if rng.below(4) > 0 {
      travel[axis] = :between(visited[0], visited[visited.size - 1])
    }
  }

  Shot { gimbal: Gimbal { order, travel, max_step }, path }
}

// Returns a window for every move that the shot's own path makes without a flip.
pub fn Shot.takes(self) -> List<Window> {
  var recording = List<Window>()
  for at in 1..@path.size {
    if not @flips_at_lock(at) {
      recording.push(Window { start_ms: 10 * at - 9, end_ms: 10 * at })
    }
  }

  recording
}

pub fn Shot.flips_at_lock(self, at: Int) -> Bool {
  @is_at_lock(at - 1) != @is_at_lock(at)
    and [0, 2].all(axis => (@path[at][axis] - @path[at - 1][axis]).abs() > 45)
}

pub fn Shot.is_at_lock(self, at: Int) -> Bool {
  lock: Degrees = if @gimbal.order.repeats { 0 } else { 90 }
  tolerance = @gimbal.lock_tolerance.units
  ((@path[at][1] - lock).units + tolerance / 2).floor_mod(180_000_000) <= tolerance
}

// Returns a shot on a gimbal that it wasn't made for, whose motors only just keep up.
pub fn timed_shot(edit rng: random.Rng) -> Shot {
  var shot = random_shot(edit rng)
  tolerances: [Degrees; 4] = [0, 0.001, 1, 40]
  shot.gimbal.lock_tolerance = tolerances[rng.below(4)]
  for axis in 0..3 {
    // Some limits cut just into the path, so that a flip may end in their allowance.
    low = shot.path[rng.below(shot.path.size)][axis] + 0.0007
    width = Degrees.units(200_000_000 + rng.below(400_000_000))
    shot.gimbal.travel[axis] = match rng.below(4) {
      0 => :endless
      1 => :between(low, low + width)
      else => :between(-width, 100)
    }
  }

  least = shot.gimbal.max_step.units / 10_000 + 1
  shot.gimbal.timing = Timing {
    speeds: [least + rng.below(least), least + rng.below(least), least + rng.below(least)],
    settling_ms: rng.below(2) * rng.below(30),
  }

  shot
}

// Makes a path whose third axis is still, and whose middle axis wanders through a lock and around
// the edge of its tolerance. The gimbal can follow it, though its limits may leave little else.
pub fn steady_shot(edit rng: random.Rng) -> Shot {
  order = space.EulerOrder.all[rng.below(12)]
  lock = Degrees.units(180_000_000 * rng.below(2)) - if order.repeats { 0 } else { 90 }
  tolerances: [Degrees; 5] = [0.001, 0.8, 0.8, 5, 40]
  lock_tolerance = tolerances[rng.below(5)]
  steps: [Degrees; 4] = [0.25, 7, 40, 170]
  max_step = steps[rng.below(4)]
  notch = Degrees.units(min(lock_tolerance, max_step).units / 10)
  place = rng.below(17) - 8

  var pose = [random_angle(edit rng, 400), lock + notch * place, random_angle(edit rng, 400)]
  var spin: Degrees = 0, tilt: Degrees = 0, path = Path()
  for _ in 0..1 + rng.below(60) {
    path.push(pose)
    if rng.below(9) == 0 { spin = random_angle(edit rng, max_step) * rng.below(2) }
    if rng.below(5) == 0 {
      tilt = notch * (rng.below(3) * if pose[1] < lock { 1 } else { -1 })
    }

    pose = [pose[0] + spin, pose[1] + tilt, pose[2]]
  }

  Shot.around(path, order, max_step, lock_tolerance, edit rng)
}

// Makes a path that nods through a lock and back, sometimes within the tolerance, while both outer
// axes wander. Now and then it holds, or goes off far enough for the limits to matter.
pub fn nodding_shot(edit rng: random.Rng) -> Shot {
  order = space.EulerOrder.all[rng.below(12)]
  lock = Degrees.units(180_000_000 * rng.below(2)) - if order.repeats { 0 } else { 90 }
  tolerances: [Degrees; 5] = [0.001, 0.8, 0.8, 5, 40]
  lock_tolerance = tolerances[rng.below(5)]
  steps: [Degrees; 5] = [0.25, 7, 40, 40, 170]
  max_step = steps[rng.below(5)]
  notch = Degrees.units(min(lock_tolerance, max_step).units / 11)
  fastest: [Degrees; 4] = [0.02, 2, 2, 30]
  paces = fastest.map(pace => min(pace, Degrees.units(max_step.units / 2)))

  var place = rng.below(19) - 9, mark = -place, path = Path()
  var first = random_angle(edit rng, 400), third = random_angle(edit rng, 400)
  var pan: Degrees = 0, roll = random_angle(edit rng, paces[0])
  for _ in 0..2 + rng.below(80) {
    path.push([first, lock + notch * place, third])
    if place == mark { mark = rng.below(23) - 11 }
    if rng.below(12) == 0 { pan = random_angle(edit rng, paces[rng.below(4)]) }
    if rng.below(12) == 0 {
      roll = random_angle(edit rng, paces[rng.below(3)]) * rng.below(3)
    }

    place += (mark - place).sign() * min(rng.below(3), (mark - place).abs())
    first += pan
    third += roll
  }

  Shot.around(path, order, max_step, lock_tolerance, edit rng)
}

// Gives the path a gimbal that can follow it, with or without timing, and with some room or none.
fn Shot.around(
  take path: Path,
  order: space.EulerOrder,
  max_step: Degrees,
  lock_tolerance: Degrees,
  edit rng: random.Rng,
) -> Shot {
  var travel: [Travel; 3] = [:endless, :endless, :endless]
  for axis in 0..3 {
    visited = path.map(angles => angles[axis]).sorted()
    room = random_angle(edit rng, 200).abs() * rng.below(3)
    if rng.below(4) > 0 {
      travel[axis] = :between(visited[0] - room, visited[visited.size - 1] + room)
    }
  }

  least = max_step.units / 10_000
  timing: Timing? = if rng.below(2) == 0 {
    Timing { speeds: [least + rng.below(least); 3] }
  } else {
    none
  }

  Shot { gimbal: Gimbal { order, travel, max_step, lock_tolerance, timing }, path }
}
