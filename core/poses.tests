import random
import extra/space
import ./helpers { between, degrees, endless, poses_for }

const home = degrees(0, 0, 0)

test "the nearest pose may be either solution, with any whole turns" {
  poses = poses_for(10, 20, 30, endless)
  expect poses.nearest(home) == degrees(10, 20, 30)
  expect poses.nearest(degrees(700, 0, -300)) == degrees(730, 20, -330)
  expect poses.nearest(degrees(180, 180, -180)) == degrees(190, 160, -150)
}

test "a pose may touch a limit, but not pass it" {
  limits = [between(-45, 45), between(-90, 30), between(0, 0)]
  expect poses_for(-45, 30, 0, limits).nearest(home) == degrees(-45, 30, 0)
  expect poses_for(-46, 30, 0, limits).is_empty()
  expect poses_for(0, 0, 1, limits).is_empty()
}

test "limits may leave only the other solution, or only a later turn" {
  expect poses_for(0, 20, 0, [none, between(90, 180), none]).nearest(degrees(1, 0, 1))
    == degrees(180, 160, 180)
  expect poses_for(10, 0, 0, [between(720, 800), none, none]).nearest(home) == degrees(730, 0, 0)
}

test "at lock the first axis takes the turn, and the third takes what the first can't" {
  expect poses_for(30, -90, 20, endless).nearest(home) == degrees(50, -90, 0)
  limits = [between(-40, 40), between(-90, 90), between(-15, 15)]
  expect poses_for(50, -90, 0, limits).nearest(home) == degrees(40, -90, 10)
  expect poses_for(55, 90, 0, limits).nearest(home) == degrees(40, 90, -15)
  expect poses_for(56, each(-90, 90), 0, limits).is_empty()
}

const step = degrees(10, 10, 10)

test "a step may be as long as the maximum, and no longer" {
  from = poses_for(0, 0, 0, endless).only(home)
  expect poses_for(10, -10, 10, endless).near(from, step).nearest(home) == degrees(10, -10, 10)
  expect poses_for(0, 0, 11, endless).near(from, step).is_empty()
}

test "each axis has its own step, and at lock they add up" {
  steps = degrees(10, 2, 5)
  from = poses_for(0, 0, 0, endless).only(home)
  expect poses_for(10, 2, 5, endless).near(from, steps).nearest(home) == steps
  expect poses_for(each(0, 10), 3, 0, endless).near(from, steps).is_empty()
  expect poses_for(0, 0, 6, endless).near(from, steps).is_empty()

  down = poses_for(0, -90, 0, endless)
  expect not poses_for(15, -90, 0, endless).near(down, steps).is_empty()
  expect poses_for(16, -90, 0, endless).near(down, steps).is_empty()
}

test "a step goes on past half a turn only if the limits do" {
  narrow = [between(-180, 180), between(-90, 90), none]
  expect poses_for(185, 0, 0, narrow).near(poses_for(175, 0, 0, narrow), step).is_empty()
  wide = [between(-180, 190), between(-90, 90), none]
  expect poses_for(185, 0, 0, wide).near(poses_for(175, 0, 0, wide), step).nearest(home)
    == degrees(185, 0, 0)
}

test "a huge maximum step hides neither an unwinding nor a switch" {
  limits = [between(-180, 180), between(-90, 90), between(-180, 180)]
  huge = degrees(1000, 1000, 1000)
  expect poses_for(185, 0, 0, limits).near(poses_for(175, 0, 0, limits), huge).is_empty()
  expect poses_for(0, 95, 0, limits).near(poses_for(0, 85, 0, limits), huge).is_empty()
}

test "at lock the outer axes share a turn that's too fast for one" {
  down = degrees(0, -90, 0)
  from = poses_for(0, -90, 0, endless).only(down)
  expect poses_for(16, -90, 0, endless).near(from, step).nearest(down) == degrees(10, -90, 6)
  expect poses_for(21, -90, 0, endless).near(from, step).is_empty()
}

fn reach_of(steps: Steps) -> Reach { [steps[0], steps[1], steps[2]] }

test "a flip may change solution or go any number of turns, as far as each motor's reach" {
  from = poses_for(0, -80, 0, endless).only(degrees(0, -80, 0))
  far = degrees(each(10, 370, 360_010), -80, 0)
  target = each(far, degrees(180, -100, -540))
  to = poses_for(10, -80, 0, endless).only(target)

  var reach = reach_of([target[0], -80 * angles.degree - target[1], -target[2]])
  expect to.in_reach(from, reach).nearest(home) == target
  reach[0] -= 1
  expect to.in_reach(from, reach).is_empty()
}

test "the longest reach gets from one end of the widest limits to the other" {
  limits = [between(-1_000_000_000_000, 1_000_000_000_000), none, none]
  all = poses_for(0, -90, 0, limits)
  (low, high) = (degrees(-999_999_999_720, -90, 0), degrees(999_999_999_720, -90, 0))
  expect all.in_reach(all.only(low), [pace.longest_reach; 3]).nearest(high) == high
}

test "a set knows poses that it already has, even if it holds them in other patches" {
  wide = between(-1000, 1000)
  all = poses_for(0, -90, 0, [wide, wide, wide])
  start = all.only(degrees(0, -90, 0))
  var known = all.in_reach(start, reach_of(degrees(500, 400, 700)))
  expect not known.add_all(all.in_reach(start, reach_of(degrees(500, 0, 100))))
  expect not known.add_all(all.in_reach(start, reach_of(degrees(499, 360, 700))))

  further = each(degrees(501, 0, 700), degrees(0, 720, 0))
  expect known.add_all(all.in_reach(start, reach_of(further)))
  expect not known.add_all(all.in_reach(start, reach_of(further)))
}

// `near` gives the same poses if they aren't, but takes longer.
test "beside the lock, each patch's twin is half the list away" {
  limits = [between(-320, 320), between(-120, 30), between(-200, 200)]
  beside = solutions.of_pose(degrees(10, -89, 20), :zyx, 4 * angles.degree)
  patches = PoseSet.within(beside, limits).patches
  half = patches.size / 2
  expect half > 1 and patches.size == 2 * half
  for at, part in patches[..half] {
    expect part.is_between_twins(part, patches[at + half], 2 * angles.degree)
  }
}

test "a long spin at lock doesn't multiply the patches" {
  limits = [between(-720, 720), between(-120, 120), between(-720, 720)]
  var reach = poses_for(0, -80, 0, limits)
  for yaw in 0..2000 {
    reach = poses_for(yaw, -90, 0, limits).near(reach, step)
    expect 1 <= reach.patches.size <= 30
  }
}

fn wide_or_endless(edit rng: random.Rng) -> Span? {
  reach = [700, 9999, 1_000_000][rng.below(3)]
  if rng.below(5) > 0 { between(-reach - rng.below(360), reach + rng.below(360)) } else { none }
}

// A sample's time and memory depend on its patches, so they mustn't grow as the shot goes on. A
// step of a quarter turn or more, or a tumble from lock to lock, is still slow (see README.md).
test "the patches stay few, however far a shot turns at a lock or beside it" (seed: u64) {
  var rng = random.new(seed)
  max_step = 10 + rng.below(80)
  limits = [wide_or_endless(edit rng), wide_or_endless(edit rng), wide_or_endless(edit rng)]
  order = space.EulerOrder.all[rng.below(12)]
  lock = F64(180 * rng.below(2) - if order.repeats { 0 } else { 90 })
  drift = [rng.float() - 0.5, 0.0, rng.float() - 0.5]

  var pose = [0.0, lock, 0.0], pace = [0.0; 3], tilt = lock
  var reach: PoseSet? = none
  for _ in 0..1500 {
    if rng.below(50) == 0 {
      tilt = lock + [0.0, 0.0, 0.0003, 1.0, 30.0, -10.0][rng.below(6)]
    }

    pose[1] += (tilt - pose[1]).clamp(-F64(max_step), F64(max_step))
    for axis in [0, 2] {
      if rng.below(50) == 0 {
        pace[axis] = (drift[axis] + rng.float() - 0.5) * F64(max_step)
      }

      pose[axis] += pace[axis]
    }

    radians = pose.map(angle => angle.to_radians())
    orientation = space.Quat.from_euler(order, radians[0], radians[1], radians[2])
    all = PoseSet.within(solutions.solve(orientation, order, 1000), limits)
    next = if reach is some(before) { all.near(before, [max_step * angles.degree; 3]) } else { all }
    expect next.patches.size <= 60
    reach = if next.is_empty() { none } else { next }
  }
}
