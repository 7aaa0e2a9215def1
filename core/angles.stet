// The search counts angles in whole millionths of a degree. That makes whole turns, limits and
// steps exact, so a track that just touches a limit isn't refused for a float's last bit.

pub const degree = 1_000_000
pub const quarter_turn = 90 * degree
pub const half_turn = 180 * degree
pub const turn = 360 * degree
pub const radian = 57_295_780

// The angles of the three motors, from the gimbal's mount inward to the camera.
pub type Pose = [Int; 3]

// The most that each of the three motors may move.
pub type Steps = [Int; 3]

// A pose as the claims see it. Its numbers have no bounds, since an endless axis has none.
pub spec data Point { first: Int, middle: Int, third: Int }

pub spec fn point(pose: Pose) -> Point { Point { first: pose[0], middle: pose[1], third: pose[2] } }

pub spec fn Point.less(self, by: [Int; 3]) -> Point {
  Point { first: @first - by[0], middle: @middle - by[1], third: @third - by[2] }
}

pub spec fn is_whole_turns(angle: Int) -> Bool { angle.floor_mod(turn) == 0 }

// Multiplies an angle by `sign`, which is 1 or -1.
pub spec fn signed(sign: Int, angle: Int) -> Int {
  if sign < 0 { -angle } else { angle }
}

// No axis moves more than `step` from one pose to the other.
pub spec fn are_near(a: Point, b: Point, step: Int) -> Bool {
  (a.first - b.first).abs() <= step
    and (a.middle - b.middle).abs() <= step
    and (a.third - b.third).abs() <= step
}

// No axis moves more than its own step.
pub spec fn are_within(a: Point, b: Point, steps: Steps) -> Bool {
  (a.first - b.first).abs() <= steps[0]
    and (a.middle - b.middle).abs() <= steps[1]
    and (a.third - b.third).abs() <= steps[2]
}

pub spec fn are_steps(steps: Steps) -> Bool { steps[0] >= 0 and steps[1] >= 0 and steps[2] >= 0 }

// The most that any axis has to move from one pose to the other, if whole turns don't count.
pub spec fn distance(a: Point, b: Point) -> Int {
  max(
    shorter_way(b.first - a.first),
    max(shorter_way(b.middle - a.middle), shorter_way(b.third - a.third)),
  )
}

pub spec fn shorter_way(angle: Int) -> Int { min(angle.floor_mod(turn), (-angle).floor_mod(turn)) }

// Returns the same steps, but with none longer than `most`.
pub fn capped(steps: Steps, most: Int) -> Steps {
  [min(steps[0], most), min(steps[1], most), min(steps[2], most)]
}

// Encoders often give angles that are halfway between two millionths. If a float's last bit rounded
// one of those down and the next one up, a move of just the maximum step would come out too long.
// So they all round down.
pub fn from_radians(radians: F64) -> Int {
  millionths = radians.to_degrees() * F64(degree)
  (millionths + 0.49997).floor().to_int() else panic("a rotation's angles are finite")
}

// Leaves out the whole turns, since a float can't hold both many of those and the millionths.
pub fn to_radians(angle: Int) -> F64 { (F64(angle.floor_mod(turn)) / F64(degree)).to_radians() }

// Returns the angle between two directions, by the shorter way around.
pub fn separation(a: Int, b: Int) -> Int {
  claim result == shorter_way(b - a)

  forward = (b - a).floor_mod(turn)
  min(forward, turn - forward)
}

// Returns the largest separation on any axis.
pub fn pose_separation(a: Pose, b: Pose) -> Int {
  claim result == distance(point(a), point(b))

  max(separation(a[0], b[0]), max(separation(a[1], b[1]), separation(a[2], b[2])))
}

// Returns a key that's least for the move with the least movement, and then the least on the third
// axis.
pub fn effort(from: Pose, to: Pose) -> (Int, Int) {
  moves = [(to[0] - from[0]).abs(), (to[1] - from[1]).abs(), (to[2] - from[2]).abs()]
  (moves.sum(), moves[2])
}
