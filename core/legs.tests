import random
import extra/space
import ./helpers { between }

fn random_limit(edit rng: random.Rng, least: Int) -> Span? {
  if rng.below(6) > 0 { between(-least - rng.below(600), least + rng.below(600)) } else { none }
}

// The track drifts, and keeps coming to rest on a lock or just beside it.
fn random_choices(edit rng: random.Rng, pace: Pace) -> List<PoseSet> {
  var limits = [
    random_limit(edit rng, 180),
    random_limit(edit rng, 180),
    random_limit(edit rng, 180),
  ]
  order = space.EulerOrder.all[rng.below(12)]
  lock = F64(180 * rng.below(2) - if order.repeats { 0 } else { 90 })

  // A limit just past the lock leaves some samples with only one side of it.
  stop = angles.from_radians(lock.to_radians()) + rng.below(2 * degree)
  if rng.below(3) == 0 { limits[1] = Span { low: stop - turn, high: stop } }
  tolerance = [1000, 3 * degree][rng.below(2)]
  var pose = [0.0, lock, 0.0], rate = [0.0; 3], tilt = lock, choices = List<PoseSet>()
  for at in 0..pace.times.size {
    if rng.below(20) == 0 {
      tilt = lock + [0.0, 0.0, 0.0003, 1.0, -1.4, 30.0][rng.below(6)]
    }

    steps = pace.steps(max(at, 1)).map(step => F64(step) / F64(degree))
    pose[1] += (tilt - pose[1]).clamp(-0.9 * steps[1], 0.9 * steps[1])
    for axis in [0, 2] {
      if rng.below(10) == 0 { rate[axis] = 1.99 * rng.float() - 0.995 }
      pose[axis] += rate[axis] * steps[axis]
    }

    radians = pose.map(angle => angle.to_radians())
    orientation = space.Quat.from_euler(order, radians[0], radians[1], radians[2])
    choices.push(PoseSet.within(solutions.solve(orientation, order, tolerance), limits))
  }

  choices
}

test "sets that are walked together end up as they would one at a time" (seed: u64) {
  var rng = random.new(seed)
  for _ in 0..5 {
    var times: List<Int> = [0]
    for at in 0..1 + rng.below(80) { times.push(times[at] + 20 + rng.below(40)) }
    speeds = [1 + rng.below(3000), 1 + rng.below(100), 1 + rng.below(3000)]
    pace = Pace(1 + rng.below([5, 30, 200][rng.below(3)] * degree), speeds, times)
    choices = random_choices(edit rng, pace)
    last = choices.size - 1
    all = choices[last]
    sets = List.filled_by(4, _ => {
      target = [(rng.below(1400) - 700) * degree, rng.below(turn), (rng.below(1400) - 700) * degree]
      far = i128(rng.below(2) * rng.below(2 * turn))
      all.in_reach(all.only(all.nearest(target) else panic("a whole turn fits")), [far, far, far])
    })

    for at, together in walk_back(sets, last, 0, choices, pace) {
      alone = walk(sets[at], last, 0, choices, pace)
      expect together.is_empty() == alone.is_empty()
      if alone.is_empty() { continue }
      var a = copy alone, b = copy together
      expect not a.add_all(together) and not b.add_all(alone)
    }
  }
}

// A short leg would take every set through every sample, which takes minutes on a long track.
test "a leg lasts through a stay at lock, however near the track is and however slow the middle axis" (
  seed: u64,
) {
  var rng = random.new(seed)
  order = space.EulerOrder.all[rng.below(12)]
  lock = F64(180 * rng.below(2) - if order.repeats { 0 } else { 90 })
  pace = Pace(15 * degree, [90, 1 + rng.below(100), 90], List.filled_by(100, at => 4 * at))
  beside = 0.7 * rng.float() - 0.35
  choices = List.filled_by(100, at => {
    radians =
      [0.1 * F64(at), lock + beside + 0.003 * rng.float(), 0.0].map(angle => angle.to_radians())
    orientation = space.Quat.from_euler(order, radians[0], radians[1], radians[2])
    PoseSet.within(solutions.solve(orientation, order, 800_000), [none, none, none])
  })

  expect leg_at_lock(99, 0, choices, pace).start == 0
}
