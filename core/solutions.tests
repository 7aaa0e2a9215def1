import ./angles { degree }

fn rotation(order: space.EulerOrder, pose: Pose) -> space.Quat<F64> {
  radians = pose.map(angle => (F64(angle) / 1e6).to_radians())
  space.Quat.from_euler(order, radians[0], radians[1], radians[2])
}

fn are_same_orientation(order: space.EulerOrder, a: Pose, b: Pose) -> Bool {
  rotation(order, a).inverse().times(rotation(order, b)).to_rotation_vector().length() < 1e-7
}

test "both solutions give the orientation" (order: space.EulerOrder, a: i16, b: i16, c: i16) {
  pose = [Int(a) * degree, Int(b) * degree, Int(c) * degree]
  solutions = solve(rotation(order, pose), order, 0)
  expect are_same_orientation(order, pose, solutions.principal)
  expect are_same_orientation(order, pose, solutions.mirror(solutions.principal))
}

test "a pose has the solutions that its orientation does, whatever its turns" (a: i16, c: i16) {
  order = each(space.EulerOrder.all)
  turns = each(0, -2_000_000_000) * turn
  for middle in [-270, -180, -135, -91, -90, -89, -1, 0, 1, 45, 90, 135, 179, 180, 181, 360] {
    pose = [Int(a) * degree, middle * degree, Int(c) * degree]
    exact = of_pose([pose[0] + turns, pose[1] - turns, pose[2] + turns], order, 2 * degree)
    solved = solve(rotation(order, pose), order, 2 * degree)
    expect are_same_orientation(order, pose, exact.principal)
    expect (exact.principal[1], exact.lock_angle, exact.slope, exact.is_at_lock)
      == (solved.principal[1], solved.lock_angle, solved.slope, solved.is_at_lock)
  }
}

test "at each lock of each order, sliding leaves the orientation alone" {
  order = each(space.EulerOrder.all)
  lock = (each(-90, 90) + if order.repeats { 90 } else { 0 }) * degree
  pose = [40 * degree, lock, 15 * degree]
  solutions = solve(rotation(order, pose), order, 0)
  expect solutions.is_at_lock and solutions.lock_angle == lock and solutions.clearance() == 0

  [first, middle, third] = solutions.principal
  slide = 25 * degree
  expect are_same_orientation(order, pose, [first + slide, middle, third + solutions.slope * slide])
}

test "an orientation is at lock within half the tolerance" {
  orientation = rotation(:zyx, [0, -89 * degree, 0])
  expect solve(orientation, :zyx, 2 * degree).is_at_lock
  expect not solve(orientation, :zyx, 2 * degree - 1).is_at_lock
}

test "going on over the top isn't a switch, and turning around there is" {
  before = [0, 89 * degree, 0]
  over = [0, 91 * degree, 0]
  (from, to) = (solve(rotation(:zyx, before), :zyx, 0), solve(rotation(:zyx, over), :zyx, 0))
  expect not is_switch(from, before, to, over)
  expect is_switch(from, before, to, [half_turn, 89 * degree, half_turn])
}
