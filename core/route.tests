import ./helpers { between, degrees, pace_for, pan_past_the_limit, poses_for }
import ./shot { Start }
import ./solutions
import ./untimed { Schedule, schedule }

fn shot_of(choices: [PoseSet], take pace: Pace, limits: Limits) -> Shot {
  var shot = Shot(pace, limits, none)
  shot.choices.extend(choices)
  shot
}

fn route_through(choices: [PoseSet], flips: [Int]) -> List<Pose> {
  var shot = shot_of(choices, pace_for(choices.size), [between(-270, 270); 3])
  follow(edit shot, flips.map(flip => Span { low: flip - 1, high: flip }))
    else panic("there's no way through")
}

test "the route flips where the schedule says, even if that's before it has to" {
  expect route_through(pan_past_the_limit(), [2]).map(pose => pose[0] / angles.degree)
    == [120, 150, -180, -150, -120]
}

test "the route starts wound back if that saves a flip" {
  limits = [between(-270, 270), between(-90, 90), between(-45, 45)]
  choices = [240, 270, 300].map(yaw => poses_for(-yaw, 0, 0, limits))
  expect schedule(choices, [false; 3], pace_for(3)) == Schedule { flips: [], blocked: [] }
  expect route_through(choices, []) == [degrees(120, 0, 0), degrees(90, 0, 0), degrees(60, 0, 0)]

  further = List.filled_by(8, i => poses_for(120 + 30 * i, 0, 0, limits))
  expect route_through(further, [])[0] == degrees(-240, 0, 0)
}

test "a stay at lock is used to line up for the way out" {
  limits = [between(-180, 180), between(-90, 90), between(-180, 180)]
  enter = poses_for(0, -80, 0, limits)
  down = poses_for(0, -90, 0, limits)
  leave = poses_for(90, -80, -90, limits)
  expect schedule([enter, down, leave], [false; 3], pace_for(3)).blocked == [2]
  expect route_through([enter, down, down, leave], [])
    == [degrees(0, -80, 0), degrees(30, -90, -30), degrees(60, -90, -60), degrees(90, -80, -90)]
}

test "with timing, a flip starts and ends on poses that are in reach of each other" {
  limits = [between(-180, 400), between(-90, 90), between(-45, 45)]
  var choices = [0, 90, 300, 330, 360, 390].map(yaw => poses_for(yaw, 0, 0, limits))
  choices[5] = choices[5].only(degrees(390, 0, 0))
  (speed, start) = each((150_000, 0), (149_999, 360))
  var shot = shot_of(choices, pace_for(6, [speed; 3]), limits)
  route = follow(edit shot, [Span { low: 0, high: 2 }]) else panic("there's a way")
  expect route.map(pose => pose[0] / angles.degree) == [start, start, 300, 330, 360, 390]
}

test "a route begins at its start, even at lock, and an endless axis counts on from there" {
  limits = [none, between(-90, 90), between(-45, 45)]
  start = degrees(760, -90, -40)
  var shot =
    Shot(pace_for(3), limits, Start { pose: start, solutions: solutions.of_pose(start, :zyx, 0) })
  for pitch in [-90, -90, -80] { shot.add(poses_for(0, pitch, 0, limits)) }

  // The first of these leaves no way through, so the choices are made again.
  preferred = each([[none, limits[1], between(20, 45)]], [limits])
  expect choose(edit shot, [], preferred) == [start, degrees(750, -90, -30), degrees(720, -80, 0)]
}
