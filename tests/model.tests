// Compares the planner with a search of every pose, on shots whose angles, limits and steps are all
// whole notches of 15, 30 or 45 degrees. At those sizes, tracks keep meeting the locks and the
// limits exactly.

import gimbal { Conflict, Degrees, FlipKind, Gimbal, Plan, PlanError, Sample, Travel, Window, plan }
import random
import extra/space
import ./matrices { Matrix, degrees_apart, rotation }

type Notches = [Int; 3]
type Limit = (Int, Int)?

// A full turn has `turn` notches. The samples are 10 ms apart.
data Shot {
  turn: Int,
  order: space.EulerOrder,
  limits: [Limit; 3],
  step: Int,
  track: List<Notches>,
  recording: List<Window>,
}

// `flips` has the samples that the flips arrive at.
type Outcome = flips(List<Int>) | refused(PlanError)

// Every pose within one turn, with the rotation that it gives.
type Grid = List<(Notches, Matrix)>

// For each sample, the poses of the grid that give its orientation.
type Equivalents = List<List<Notches>>

fn Shot.degrees(self, notches: Int) -> Degrees { Degrees.units(360_000_000 / @turn * notches) }

fn Shot.floats(self, pose: Notches) -> [F64; 3] {
  notch = 360.0 / F64(@turn)
  [notch * F64(pose[0]), notch * F64(pose[1]), notch * F64(pose[2])]
}

fn Shot.rotation(self, pose: Notches) -> Matrix { rotation(@order, @floats(pose)) }

fn Shot.grid(self) -> Grid {
  List.filled_by(@turn.pow(3), n => {
    pose = [n / @turn / @turn, n / @turn % @turn, n % @turn]
    (pose, @rotation(pose))
  })
}

fn Shot.equivalents(self, grid: Grid) -> Equivalents {
  @track.map(sample => {
    wanted = @rotation(sample)
    var found = List<Notches>()
    for (pose, matrix) in grid {
      // The first test only saves time.
      if (matrix[0] - wanted[0]).abs() < 0.01 and degrees_apart(matrix, wanted) < 1.0 {
        found.push(pose)
      }
    }

    found
  })
}

fn Shot.shorter_way(self, a: Int, b: Int) -> Int {
  min((a - b).floor_mod(@turn), (b - a).floor_mod(@turn))
}

fn Shot.furthest_axis(self, a: Notches, b: Notches) -> Int {
  max(@shorter_way(a[0], b[0]), max(@shorter_way(a[1], b[1]), @shorter_way(a[2], b[2])))
}

// Returns the lock that's nearest to a pose, and how far away it is. Midway, it's the higher one.
fn Shot.lock(self, pose: Notches) -> (Int, Int) {
  (low, high) = if @order.repeats { (0, @turn / 2) } else { (-@turn / 4, @turn / 4) }
  (to_low, to_high) = (@shorter_way(pose[1], low), @shorter_way(pose[1], high))
  if to_low < to_high { (low, to_low) } else { (high, to_high) }
}

fn Shot.within_limits(self, take poses: List<Notches>) -> List<Notches> {
  for axis, limit in @limits {
    (low, high) = limit else continue
    var allowed = List<Notches>()
    for pose in poses {
      for angle in low..=high {
        var moved = pose
        moved[axis] = angle
        if (angle - pose[axis]) % @turn == 0 { allowed.push(moved) }
      }
    }

    poses = allowed
  }

  poses
}

// Whether a move passes over a nearer one of the poses that it could arrive at.
fn Shot.changes_solution(self, a: Notches, b: Notches, arriving: [Notches]) -> Bool {
  arriving.any(other => @furthest_axis(a, other) < @furthest_axis(a, b))
}

fn Shot.is_step(self, a: Notches, b: Notches, arriving: [Notches]) -> Bool {
  var moves = [0, 0, 0]
  for axis, limit in @limits {
    move = if limit is none { @shorter_way(a[axis], b[axis]) } else { (a[axis] - b[axis]).abs() }
    if move > @step or move > @turn / 2 { return false }
    moves[axis] = move
  }

  match [a, b].count(pose => @lock(pose).1 == 0) {
    0 => not @changes_solution(a, b, arriving)
    1 => not (@degrees(moves[0]) > 45 and @degrees(moves[2]) > 45)
    else => true
  }
}

fn Shot.is_too_fast(self, equivalents: Equivalents, at: Int) -> Bool {
  (from, to) = (@track[at - 1], @track[at])
  is_near_lock = @degrees(min(@lock(from).1, @lock(to).1)) <= 30
  middle_keeps_up =
    equivalents[at - 1].any(a => equivalents[at].any(b => @shorter_way(a[1], b[1]) <= @step))
  if is_near_lock and middle_keeps_up { return false }
  equivalents[at - 1].all(a => equivalents[at].all(b => @furthest_axis(a, b) > @step))
}

fn Shot.is_recording(self, ms: Int) -> Bool {
  @recording.any(window => window.start_ms <= ms < window.end_ms)
}

// Returns each unbroken stretch of recording that would see the move to this sample.
fn Shot.takes_during(self, sample: Int) -> List<Window> {
  var takes = List<Window>()
  for ms in 10 * (sample - 1)..=10 * sample {
    if not @is_recording(ms) { continue }
    var stretch = Window { start_ms: ms, end_ms: ms }
    while @is_recording(stretch.start_ms - 1) { stretch.start_ms -= 1 }
    while @is_recording(stretch.end_ms) { stretch.end_ms += 1 }
    takes.push_unique(stretch)
  }

  takes
}

fn Shot.conflict(self, window: Window, sample: Int) -> Conflict {
  (before, after) = (@lock(@track[sample - 1]), @lock(@track[sample]))
  (lock, clearance) = if after.1 < before.1 { after } else { before }
  Conflict { window, lock_angle: @degrees(lock), clearance: @degrees(clearance), sample }
}

// Returns the shortest list of flips, and of those, the latest.
fn best(schedules: [List<Int>]) -> List<Int>? {
  try schedules.min_by(flips => (flips.size, flips.map(sample => -sample)))
}

fn Shot.modeled(self, equivalents: Equivalents) -> Outcome {
  choices = equivalents.map(poses => @within_limits(poses))
  for at, poses in choices {
    if poses.is_empty() { return :refused(:out_of_reach(at)) }
    if at > 0 and @is_too_fast(equivalents, at) { return :refused(:too_fast(at)) }
  }

  // This has each pose that can be reached, with the best flips that get there.
  var reached = choices[0].map(pose => (pose, List<Int>())), conflicts = List<Conflict>()
  for at in 1..choices.size {
    takes = @takes_during(at)
    flipped = (best(reached.map(((_, flips)) => flips)) else panic("some pose was reached")) + [at]
    next = choices[at].filter_map(pose => {
      var ways = List<List<Int>>()
      if takes.is_empty() { ways.push(flipped) }
      for (from, flips) in reached {
        if @is_step(from, pose, equivalents[at]) { ways.push_unique(flips) }
      }

      best(ways).map(flips => (pose, flips))
    })

    if not next.is_empty() {
      reached = next
      continue
    }

    for window in takes {
      if conflicts.all(other => other.window != window) { conflicts.push(@conflict(window, at)) }
    }

    reached = choices[at].map(pose => (pose, flipped))
  }

  if not conflicts.is_empty() { return :refused(:blocked(conflicts)) }
  :flips(best(reached.map(((_, flips)) => flips)) else panic("some pose was reached"))
}

fn Shot.travel(self, axis: Int) -> Travel {
  if @limits[axis] is some((low, high)) {
    :between(@degrees(low), @degrees(high))
  } else {
    :endless
  }
}

fn Shot.planned(self) -> Plan fails PlanError {
  track = List.filled_by(@track.size, at => {
    [first, second, third] = @floats(@track[at])
    Sample.from_degrees(10 * at, @order, first, second, third)
  })

  travel = [@travel(0), @travel(1), @travel(2)]
  plan(track, Gimbal { order: @order, travel, max_step: @degrees(@step) }, @recording)
}

fn Shot.notches(self, angles: [Degrees; 3]) -> Notches {
  notch = @degrees(1).units
  [angles[0].units / notch, angles[1].units / notch, angles[2].units / notch]
}

// Returns none at lock, where the plan's angles may be off the grid, and there aren't two
// solutions.
fn Shot.kind(self, equivalents: Equivalents, made: Plan, at: Int) -> FlipKind? {
  if @lock(@track[at - 1]).1 == 0 or @lock(@track[at]).1 == 0 { return none }
  (a, b) = (@notches(made.angles[at - 1]), @notches(made.angles[at]))
  if @changes_solution(a, b, equivalents[at]) { return :other_solution }
  if [0, 1, 2].any(axis => (a[axis] - b[axis]).abs() > @turn / 2) { :unwind } else { :swing }
}

// Returns the name of the outcome, and of each kind of flip that was compared.
fn Shot.expect_as_modeled(self, grid: Grid) -> List<Text> {
  equivalents = @equivalents(grid)
  outcome = @modeled(equivalents)
  made = @planned() catch e {
    expect (self, Outcome.refused(e)) == (self, outcome)  // A failure then prints the shot.
    return [
      match e {
        :blocked([_]) => "one conflict"
        :blocked(_) => "more conflicts"
        :out_of_reach(_) => "out of reach"
        else => "too fast"
      },
    ]
  }

  expect (self, Outcome.flips(made.flips.map(flip => flip.sample))) == (self, outcome)
  var seen: List<Text> = [["smooth", "one flip", "more flips"][min(made.flips.size, 2)]]
  for flip in made.flips {
    kind = @kind(equivalents, made, flip.sample) else continue
    expect (self, flip.kind) == (self, kind)
    seen.push(kind.name)
  }

  seen
}

// Gives the shot a new step, limits, track and windows.
fn Shot.redraw(edit self, edit rng: random.Rng) {
  // Half the steps are of one or two notches, and the rest are of any size up to over half a turn.
  @step = if rng.below(2) == 0 { 1 + rng.below(2) } else { rng.below(@turn / 2 + 3) }
  for axis in 0..3 {
    low = rng.below(@turn * 5 / 3) - @turn * 4 / 3
    high = low + @turn / 3 + rng.below(@turn * 11 / 6)
    @limits[axis] = if rng.below(6) > 0 { (low, high) } else { none }
  }

  @track.clear()
  @recording.clear()
  var pose = [rng.below(@turn), rng.below(@turn), rng.below(@turn)]
  var velocity = [0, 0, 0]
  for at in 0..2 + rng.below(30) {
    @track.push(pose)
    is_locked = @lock(pose).1 == 0
    for axis in 0..3 {
      if axis == 1 and is_locked and rng.below(2) == 0 { continue }
      if rng.below(3) == 0 { velocity[axis] = rng.below(2 * @step + 1) - @step }
      pose[axis] += if rng.below(150) == 0 { rng.below(@turn) } else { velocity[axis] }
    }

    // Beside the lock, the outer axes can go a long way while the camera hardly turns.
    if @lock(pose).1 == 1 and rng.below(4) == 0 {
      swing = @step + 1
      pose[0] += swing
      pose[2] += swing
      if degrees_apart(@rotation(pose), @rotation(@track[at])) > 60.0 { pose[2] -= 2 * swing }
    }

    if rng.below(7) == 0 {
      start_ms = 10 * at - rng.below(12)
      @recording.push(Window { start_ms, end_ms: start_ms + 1 + rng.below(40) })
    }
  }
}

// Returns the same shot with each notch cut into parts.
fn Shot.finer(self, parts: Int) -> Shot {
  var shot = Shot { ..self, turn: parts * @turn, step: parts * @step }
  for edit limit in shot.limits {
    limit = limit.map(((low, high)) => (parts * low, parts * high))
  }

  for edit pose in shot.track { pose = [parts * pose[0], parts * pose[1], parts * pose[2]] }
  shot
}

test "the flips and the conflicts are those that a search of every pose finds" {
  set_time_limit(120s)
  var rng = random.new(1), seen = Map<Text, Int>()

  // A plan may need to turn just 45 degrees at the lock, so notches of 30 are searched in halves.
  for (turn, parts, shots) in [(8, 1, 300), (12, 2, 500), (24, 1, 200)] {
    for order in space.EulerOrder.all {
      var shot = Shot { turn, order, limits: [none, none, none], step: 0, track: [], recording: [] }
      grid = shot.finer(parts).grid()
      for _ in 0..shots {
        shot.redraw(edit rng)
        for name in shot.finer(parts).expect_as_modeled(grid) { seen.increment(name) }
      }
    }
  }

  // The shots have to try all seven kinds of outcome, and all three of flip.
  expect seen.size == 10 and seen.all((_, count) => count >= 50)
}
