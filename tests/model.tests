// Compares the planner with a search of every pose, on shots whose angles, limits and steps are all
// whole notches of 15, 30 or 45 degrees. At those sizes, tracks keep meeting the locks and the
// limits exactly.

import gimbal {
  Conflict, Degrees, FlipKind, Gimbal, Plan, PlanError, Sample, Timing, Travel, Window, plan,
}
import random
import extra/space
import ./matrices { Matrix, degrees_apart, rotation }

const tick_ms = 10

type Notches = [Int; 3]
type Limit = (Int, Int)?

// A full turn has `turn` notches. The samples are a whole number of ticks apart, and speeds are in
// notches a tick.
data Shot {
  turn: Int,
  order: space.EulerOrder,
  limits: [Limit; 3],
  step: Int,
  track: List<Notches>,
  recording: List<Window>,
  times: List<Int> = [],
  speeds: Notches? = none,
  settling_ms: Int = 0,
  start: Notches? = none,
}

// Each flip's first and last sample.
type Flips = List<(Int, Int)>

type Outcome = flips(Flips) | refused(PlanError)

// Each pose that can be reached at a sample, with the best flips that get there. The best is first.
type Reached = List<(Notches, Flips)>

// Every pose within one turn, with the rotation that it gives.
type Grid = List<(Notches, Matrix)>

// For each sample, the poses of the grid that give its orientation.
type Equivalents = List<List<Notches>>

fn Shot.degrees(self, notches: Int) -> Degrees { Degrees.units(360_000_000 / @turn * notches) }

fn Shot.floats(self, pose: Notches) -> [F64; 3] {
  notch = 360.0 / F64(@turn)
  [notch * F64(pose[0]), notch * F64(pose[1]), notch * F64(pose[2])]
}

fn Shot.rotation(self, pose: Notches) -> Matrix { rotation(@order, @floats(pose)) }

fn Shot.grid(self) -> Grid {
  List.filled_by(@turn.pow(3), n => {
    pose = [n / @turn / @turn, n / @turn % @turn, n % @turn]
    (pose, @rotation(pose))
  })
}

fn Shot.equivalents(self, grid: Grid) -> Equivalents {
  @track.map(sample => {
    wanted = @rotation(sample)
    var found = List<Notches>()
    for (pose, matrix) in grid {
      // The first test only saves time.
      if (matrix[0] - wanted[0]).abs() < 0.01 and degrees_apart(matrix, wanted) < 1.0 {
        found.push(pose)
      }
    }

    found
  })
}

fn Shot.shorter_way(self, a: Int, b: Int) -> Int {
  min((a - b).floor_mod(@turn), (b - a).floor_mod(@turn))
}

fn Shot.furthest_axis(self, a: Notches, b: Notches) -> Int {
  max(@shorter_way(a[0], b[0]), max(@shorter_way(a[1], b[1]), @shorter_way(a[2], b[2])))
}

// Returns the lock that's nearest to a pose, and how far away it is. Midway, it's the higher one.
fn Shot.lock(self, pose: Notches) -> (Int, Int) {
  (low, high) = if @order.repeats { (0, @turn / 2) } else { (-@turn / 4, @turn / 4) }
  (to_low, to_high) = (@shorter_way(pose[1], low), @shorter_way(pose[1], high))
  if to_low < to_high { (low, to_low) } else { (high, to_high) }
}

fn Shot.within_limits(self, take poses: List<Notches>) -> List<Notches> {
  for axis, limit in @limits {
    (low, high) = limit else continue
    var allowed = List<Notches>()
    for pose in poses {
      for angle in low..=high {
        var moved = pose
        moved[axis] = angle
        if (angle - pose[axis]) % @turn == 0 { allowed.push(moved) }
      }
    }

    poses = allowed
  }

  poses
}

// Whether the middle axis can get from one pose to the other without meeting a lock.
fn Shot.keeps_side(self, a: Notches, b: Notches) -> Bool {
  [-1, 1].any(way => {
    var pose = a
    while @lock(pose).1 > 0 and @shorter_way(pose[1], b[1]) > 0 { pose[1] += way }
    @lock(pose).1 > 0
  })
}

// Whether a move off the lock passes over a nearer one of the poses that it could arrive at. That
// doesn't count if it keeps to its side of the lock, and one outer axis turns 45 degrees or less.
fn Shot.changes_solution(self, a: Notches, b: Notches, arriving: [Notches]) -> Bool {
  is_short = [0, 2].any(axis => @degrees(@shorter_way(a[axis], b[axis])) <= 45)
  if is_short and @keeps_side(a, b) { return false }
  arriving.any(other => @furthest_axis(a, other) < @furthest_axis(a, b))
}

fn Shot.move(self, a: Notches, b: Notches, axis: Int) -> Int {
  if @limits[axis] is none { @shorter_way(a[axis], b[axis]) } else { (a[axis] - b[axis]).abs() }
}

// Returns the milliseconds that the slowest motor needs for this move.
fn Shot.time_for(self, a: Notches, b: Notches) -> Int {
  speeds = @speeds else return 0
  var ms = 0
  for axis, speed in speeds { ms = max(ms, (tick_ms * @move(a, b, axis)).ceil_div(speed)) }
  ms
}

fn Shot.step_for(self, at: Int, axis: Int) -> Int {
  speeds = @speeds else return @step
  min(@step, speeds[axis] * (@times[at] - @times[at - 1]) / tick_ms)
}

fn Shot.is_step(self, a: Notches, b: Notches, at: Int, arriving: [Notches]) -> Bool {
  var moves = [0, 0, 0]
  for axis in 0..3 {
    moves[axis] = @move(a, b, axis)
    if moves[axis] > @step_for(at, axis) or moves[axis] > @turn / 2 { return false }
  }

  match [a, b].count(pose => @lock(pose).1 == 0) {
    0 => not @changes_solution(a, b, arriving)
    1 => not (@degrees(moves[0]) > 45 and @degrees(moves[2]) > 45)
    else => true
  }
}

fn Shot.is_too_fast(self, equivalents: Equivalents, at: Int) -> Bool {
  (from, to) = (@track[at - 1], @track[at])
  is_near_lock = @degrees(min(@lock(from).1, @lock(to).1)) <= 30
  middle_keeps_up = equivalents[at - 1].any(
    a => equivalents[at].any(b => @shorter_way(a[1], b[1]) <= @step_for(at, 1))
  )
  if is_near_lock and middle_keeps_up { return false }
  equivalents[at - 1].all(a => equivalents[at].all(b => {
    [0, 1, 2].any(axis => @shorter_way(a[axis], b[axis]) > @step_for(at, axis))
  }))
}

fn Shot.is_recording(self, ms: Int) -> Bool {
  @recording.any(window => window.start_ms <= ms < window.end_ms)
}

// Returns each unbroken stretch of recording that would see the move to this sample, or the
// settling time after it.
fn Shot.takes_during(self, sample: Int) -> List<Window> {
  @takes_between(@times[sample - 1], @times[sample])
}

fn Shot.takes_between(self, from_ms: Int, to_ms: Int) -> List<Window> {
  var takes = List<Window>()
  for ms in from_ms..=to_ms + @settling_ms {
    if not @is_recording(ms) { continue }
    var stretch = Window { start_ms: ms, end_ms: ms }
    while @is_recording(stretch.start_ms - 1) { stretch.start_ms -= 1 }
    while @is_recording(stretch.end_ms) { stretch.end_ms += 1 }
    takes.push_unique(stretch)
  }

  takes
}

fn Shot.conflict(self, window: Window, sample: Int) -> Conflict {
  (before, after) = (@lock(@track[sample - 1]), @lock(@track[sample]))
  (lock, clearance) = if after.1 < before.1 { after } else { before }
  Conflict { window, lock_angle: @degrees(lock), clearance: @degrees(clearance), sample }
}

// The best flips are the fewest. Then each in turn starts latest, and ends earliest.
fn rank(flips: Flips) -> (Int, Flips) { (flips.size, flips.map(((start, end)) => (-start, end))) }

// Returns the first sample of the pause that goes on up to this one.
fn pause_start(takes: [List<Window>], sample: Int) -> Int {
  var start = sample
  while start > 0 and takes[start].is_empty() { start -= 1 }
  start
}

fn Shot.modeled(self, equivalents: Equivalents) -> Outcome {
  choices = equivalents.map(poses => @within_limits(poses))
  takes = List.filled_by(choices.size, at => if at == 0 { [] } else { @takes_during(at) })
  for at, poses in choices {
    if poses.is_empty() { return :refused(:out_of_reach(at)) }
    if at == 0 or (@speeds is not none and takes[at].is_empty()) { continue }
    if @is_too_fast(equivalents, at) { return :refused(:too_fast(at)) }
  }

  first_poses: List<Notches> = if @start is some(start) { [start] } else { choices[0] }
  var reached: List<Reached> = [first_poses.map(pose => (pose, Flips()))]
  var conflicts = List<Conflict>()
  for at in 1..choices.size {
    first_start = max(pause_start(takes, at), if @speeds is none { at - 1 } else { 0 })
    next = choices[at].filter_map(pose => {
      var ways = List<Flips>()
      if reached[at - 1].first_where(((from, _)) => @is_step(from, pose, at, equivalents[at]))
          is some((_, flips)) {
        ways.push(flips)
      }

      for start in first_start..at {
        ms = @times[at] - @times[start]
        (_, flips) =
          reached[start].first_where(((from, _)) => @time_for(from, pose) <= ms) else continue
        ways.push(flips + [(start, at)])
      }

      ways.min_by(flips => rank(flips)).map(flips => (pose, flips))
    })

    // In a pause, a later flip may still get back to the track.
    reached.push(next.sorted_by(((_, flips)) => rank(flips)))
    if not next.is_empty() { continue }
    if takes[at].is_empty() and (at + 1 == takes.size or takes[at + 1].is_empty()) { continue }

    for window in if takes[at].is_empty() { takes[at + 1][..1] } else { takes[at][..] } {
      if conflicts.any(other => other.window == window) { continue }
      shortfall_ms = @shortfall(window, takes, reached, choices, equivalents)
      conflicts.push(Conflict { ..@conflict(window, at), shortfall_ms })
    }

    reached[at] = choices[at].map(pose => (pose, Flips()))
  }

  if not conflicts.is_empty() { return :refused(:blocked(conflicts)) }
  (_, flips) = reached[choices.size - 1].first() else return :refused(:too_fast(choices.size - 1))
  :flips(flips)
}

// Returns the shot as its moves are judged, with the start's orientation for its first sample.
fn Shot.judged(self) -> Shot {
  var shot = self
  if @start is some(start) { shot.track[0] = start }
  shot
}

// Returns the poses of the grid that give the track's own first sample.
fn Shot.first_equivalents(self, grid: Grid) -> List<Notches> {
  Shot { ..self, track: [@track[0]] }.equivalents(grid)[0]
}

// `outcome` is that of the judged shot, which knows nothing of the track's own first sample.
fn Shot.with_start_checked(self, take outcome: Outcome, grid: Grid) -> Outcome {
  start = @start else return outcome
  for axis, limit in @limits {
    if limit is some((low, high)) and not (low <= start[axis] <= high) {
      return :refused(:start_past_limit(axis))
    }
  }

  own = @first_equivalents(grid)
  if @within_limits(own).is_empty() { return :refused(:out_of_reach(0)) }
  if outcome is :refused(_) or own.any(pose => @furthest_axis(pose, start) == 0) { return outcome }
  window = @takes_between(@times[0], @times[min(1, @times.size - 1)]).first() else return outcome
  :refused(:start_off_track(window))
}

fn Shot.shortfall(
  self,
  window: Window,
  takes: [List<Window>],
  reached: [Reached],
  choices: [List<Notches>],
  equivalents: Equivalents,
) -> Int? {
  end = (try takes.find_where(seen_by => seen_by.has(window))) - 1
  last = try takes.find_last_where(seen_by => seen_by.has(window))
  start = pause_start(takes, end)
  if @speeds is none or start == end { return none }

  var goal = choices[last]
  for at in reverse end..last {
    goal = choices[at].filter(a => goal.any(b => @is_step(a, b, at + 1, equivalents[at + 1])))
  }

  needed = try reached[start].flat_map(((a, _)) => goal.map(b => @time_for(a, b))).min()
  needed - (@times[end] - @times[start])
}

// At lock the outer axes can share a flip more finely than the grid does, and need up to a tick
// less. Returns the modeled outcome, with any such shortfall taken from the planner's conflicts.
fn Shot.with_finer_shortfalls(self, take outcome: Outcome, found: PlanError) -> Outcome {
  :blocked(planned) = found else return outcome
  :refused(:blocked(modeled)) = outcome else return outcome
  if planned.size != modeled.size { return outcome }
  var conflicts = copy modeled
  takes = List.filled_by(@track.size, at => if at == 0 { [] } else { @takes_during(at) })
  for at, conflict in modeled {
    coarse = conflict.shortfall_ms else continue
    fine = planned[at].shortfall_ms else continue
    end = (takes.find_where(seen_by => seen_by.has(conflict.window)) else panic("it was seen")) - 1
    is_at_lock = [pause_start(takes, end), end].any(sample => @lock(@track[sample]).1 == 0)
    if is_at_lock and max(coarse - tick_ms, 0) < fine <= coarse {
      conflicts[at].shortfall_ms = fine
    }
  }

  :refused(:blocked(conflicts))
}

fn Shot.travel(self, axis: Int) -> Travel {
  if @limits[axis] is some((low, high)) {
    :between(@degrees(low), @degrees(high))
  } else {
    :endless
  }
}

fn Shot.planned(self) -> Plan fails PlanError {
  track = List.filled_by(@track.size, at => {
    [first, second, third] = @floats(@track[at])
    Sample.from_degrees(@times[at], @order, first, second, third)
  })

  travel = [@travel(0), @travel(1), @travel(2)]
  notch_a_tick = 360 / @turn * 1000 / tick_ms
  timing = @speeds.map(speeds => Timing {
    speeds: [notch_a_tick * speeds[0], notch_a_tick * speeds[1], notch_a_tick * speeds[2]],
    settling_ms: @settling_ms,
  })

  start = @start.map(pose => @angles(pose))
  plan(
    track,
    Gimbal { order: @order, travel, max_step: @degrees(@step), timing, start },
    @recording,
  )
}

fn Shot.angles(self, pose: Notches) -> [Degrees; 3] {
  [@degrees(pose[0]), @degrees(pose[1]), @degrees(pose[2])]
}

fn Shot.notches(self, angles: [Degrees; 3]) -> Notches {
  notch = @degrees(1).units
  [angles[0].units / notch, angles[1].units / notch, angles[2].units / notch]
}

// Returns none at lock, where the plan's angles may be off the grid, and there aren't two
// solutions.
fn Shot.kind(self, equivalents: Equivalents, made: Plan, start: Int, end: Int) -> FlipKind? {
  clearance = min(@lock(@track[start]).1, @lock(@track[end]).1)
  if clearance == 0 { return none }
  (a, b) = (@notches(made.angles[start]), @notches(made.angles[end]))
  if @changes_solution(a, b, equivalents[end]) { return :other_solution }
  if [0, 1, 2].any(axis => (a[axis] - b[axis]).abs() > @turn / 2) { return :unwind }
  if @degrees(clearance) <= 30 { :swing } else { :reposition }
}

// Returns the name of the outcome, and of each kind of flip that was compared.
fn Shot.expect_as_modeled(self, grid: Grid) -> List<Text> {
  judged = @judged()
  equivalents = judged.equivalents(grid)
  outcome = @with_start_checked(judged.modeled(equivalents), grid)
  made = @planned() catch e {
    // A failure then prints the shot.
    expect (self, Outcome.refused(e)) == (self, judged.with_finer_shortfalls(outcome, e))
    return [
      match e {
        :blocked(conflicts) if conflicts.any(conflict => conflict.shortfall_ms is not none) =>
          "shortfall"
        :blocked([_]) => "one conflict"
        :blocked(_) => "more conflicts"
        :out_of_reach(_) => "out of reach"
        :start_past_limit(_) => "start past a limit"
        :start_off_track(_) => "start off the track"
        else => "too fast"
      },
    ]
  }

  expect (self, Outcome.flips(made.flips.map(flip => (flip.start_sample(), flip.sample))))
    == (self, outcome)
  if @start is some(start) { expect (self, made.angles[0]) == (self, @angles(start)) }
  var seen: List<Text> = [["smooth", "one flip", "more flips"][min(made.flips.size, 2)]]
  for flip in made.flips {
    kind = judged.kind(equivalents, made, flip.start_sample(), flip.sample) else continue
    expect (self, flip.kind) == (self, kind)
    seen.push(kind.name)
  }

  seen
}

// Gives the shot a new step, limits, track and windows.
fn Shot.redraw(edit self, edit rng: random.Rng) {
  // Half the steps are of one or two notches, and the rest are of any size up to over half a turn.
  @step = if rng.below(2) == 0 { 1 + rng.below(2) } else { rng.below(@turn / 2 + 3) }
  for axis in 0..3 {
    low = rng.below(@turn * 5 / 3) - @turn * 4 / 3
    high = low + @turn / 3 + rng.below(@turn * 11 / 6)
    @limits[axis] = if rng.below(6) > 0 { (low, high) } else { none }
  }

  @track.clear()
  @recording.clear()
  var pose = [rng.below(@turn), rng.below(@turn), rng.below(@turn)]
  var velocity = [0, 0, 0]
  for at in 0..2 + rng.below(30) {
    @track.push(pose)
    is_locked = @lock(pose).1 == 0
    for axis in 0..3 {
      if axis == 1 and is_locked and rng.below(2) == 0 { continue }
      if rng.below(3) == 0 { velocity[axis] = rng.below(2 * @step + 1) - @step }
      pose[axis] += if rng.below(150) == 0 { rng.below(@turn) } else { velocity[axis] }
    }

    // Near the lock, the outer axes can go a long way while the camera hardly turns.
    if @lock(pose).1 == 1 and rng.below(4) == 0 {
      swing = @step + 1
      pose[0] += swing
      pose[2] += swing
      if degrees_apart(@rotation(pose), @rotation(@track[at])) > 60.0 { pose[2] -= 2 * swing }
    }

    if rng.below(7) == 0 {
      start_ms = tick_ms * at - rng.below(12)
      @recording.push(Window { start_ms, end_ms: start_ms + 1 + rng.below(40) })
    }
  }

  @times = List.filled_by(@track.size, at => tick_ms * at)
}

// Gives the shot a timing, and some longer moves. Its windows are drawn again, to leave short
// pauses.
fn Shot.draw_timing(edit self, edit rng: random.Rng) {
  // The motors can mostly keep up with the track, but a flip takes several moves.
  @speeds = [1 + rng.below(3), 1 + rng.below(3), 1 + rng.below(3)]
  @settling_ms = if rng.below(2) == 0 { 0 } else { rng.below(25) }
  for at in 1..@times.size {
    needed = @time_for(@track[at - 1], @track[at])
    ticks = if rng.below(12) == 0 { 1 + rng.below(4) } else { max(needed.ceil_div(tick_ms), 1) }
    @times[at] = @times[at - 1] + tick_ms * ticks
  }

  @recording.clear()
  var ms = rng.below(60) - 30
  while ms < @times[@times.size - 1] + 20 {
    end_ms = ms + 1 + rng.below(50)
    @recording.push(Window { start_ms: ms, end_ms })
    ms = end_ms + rng.below(120)
  }
}

// Gives the shot a track that keeps turning, on limits of a few turns. It needs several flips, and
// how far each one gets decides how many.
fn Shot.draw_spin(edit self, edit rng: random.Rng) {
  @step = 1 + rng.below(2)
  for axis in 0..3 {
    low = -rng.below(2 * @turn)
    turns = if axis == 1 { 1 } else { 1 + rng.below(3) }
    @limits[axis] = if rng.below(6) > 0 {
      (low, low + turns * @turn - 2 + rng.below(@turn))
    } else {
      none
    }
  }

  var pose = [0, rng.below(@turn), 0], velocity = [1, 0, rng.below(3) - 1]
  @track.clear()
  for _ in 0..40 + rng.below(80) {
    @track.push(pose)
    if rng.below(25) == 0 { velocity[2 * rng.below(2)] = rng.below(3) - 1 }
    velocity[1] = if rng.below(12) == 0 { rng.below(3) - 1 } else { 0 }
    for axis in 0..3 { pose[axis] += velocity[axis] }
  }

  @times = List.filled_by(@track.size, at => tick_ms * at)
}

// Gives the shot a start that's on the track, a little off it, or anywhere within the limits.
fn Shot.draw_start(edit self, edit rng: random.Rng, grid: Grid) {
  var start = rng.choice(@within_limits(@first_equivalents(grid))) else @track[0]
  place = rng.below(4)
  for axis, limit in @limits {
    (low, high) = limit else (0, @turn - 1)
    if place == 0 { start[axis] = low + rng.below(high - low + 1) }
    if place == 1 { start[axis] += rng.below(3) - 1 }
    if limit is none { start[axis] += @turn * (rng.below(7) - 3) }
  }

  @start = start
}

// Returns the same shot with each notch cut into parts.
fn Shot.finer(self, parts: Int) -> Shot {
  var shot = Shot { ..self, turn: parts * @turn, step: parts * @step }
  for edit limit in shot.limits {
    limit = limit.map(((low, high)) => (parts * low, parts * high))
  }

  shot.speeds = @speeds.map(speeds => [parts * speeds[0], parts * speeds[1], parts * speeds[2]])
  for edit pose in shot.track { pose = [parts * pose[0], parts * pose[1], parts * pose[2]] }
  shot
}

test "the flips and the conflicts are those that a search of every pose finds" {
  set_time_limit(120s)
  var rng = random.new(1), seen = Map<Text, Int>()

  // A plan may need to turn just 45 degrees at the lock, so notches of 30 are searched in halves.
  for (turn, parts, shots) in [(8, 1, 300), (12, 2, 500), (24, 1, 200)] {
    for order in space.EulerOrder.all {
      var shot = Shot { turn, order, limits: [none, none, none], step: 0, track: [], recording: [] }
      grid = shot.finer(parts).grid()
      for _ in 0..shots {
        shot.redraw(edit rng)
        for name in shot.finer(parts).expect_as_modeled(grid) { seen.increment(name) }
      }
    }
  }

  // The shots have to try all seven kinds of outcome, and all four of flip. Without timing, a
  // reposition is rare.
  expect seen.size == 11 and seen.all((name, count) => count >= 50 or name == "reposition")
}

test "with timing, the flips, conflicts and shortfalls are those that a search of every pose finds" {
  set_time_limit(120s)
  var rng = random.new(2), seen = Map<Text, Int>()
  for (turn, parts, shots) in [(8, 1, 400), (12, 2, 200), (24, 1, 200)] {
    for order in space.EulerOrder.all {
      var shot = Shot { turn, order, limits: [none, none, none], step: 0, track: [], recording: [] }
      grid = shot.finer(parts).grid()
      for _ in 0..shots {
        shot.redraw(edit rng)
        shot.draw_timing(edit rng)
        for name in shot.finer(parts).expect_as_modeled(grid) { seen.increment(name) }
      }
    }
  }

  // There's one more kind of outcome.
  expect seen.size == 12 and seen.all((_, count) => count >= 50)
}

test "with timing, a long spin has the flips that a search of every pose finds" {
  set_time_limit(120s)
  var rng = random.new(3), seen = Map<Text, Int>()
  for order in space.EulerOrder.all {
    var shot = Shot {
      turn: 8,
      order,
      limits: [none, none, none],
      step: 0,
      track: [],
      recording: [],
    }

    grid = shot.grid()
    for _ in 0..150 {
      shot.draw_spin(edit rng)
      shot.draw_timing(edit rng)
      for name in shot.expect_as_modeled(grid) { seen.increment(name) }
    }
  }

  expect ["more flips", "shortfall"].all(name => seen.get(name) is some(count) and count >= 100)
}

test "from a start, the outcome is the one that a search of every pose finds" {
  set_time_limit(120s)
  is_timed = each(false, true)
  var rng = random.new(5), seen = Map<Text, Int>()
  for (turn, parts, shots) in [(8, 1, 400), (12, 2, 100), (24, 1, 100)] {
    for order in space.EulerOrder.all {
      var shot = Shot { turn, order, limits: [none, none, none], step: 0, track: [], recording: [] }
      grid = shot.finer(parts).grid()
      for _ in 0..shots {
        shot.redraw(edit rng)
        if is_timed { shot.draw_timing(edit rng) }
        var fine = shot.finer(parts)
        fine.draw_start(edit rng, grid)
        for name in fine.expect_as_modeled(grid) { seen.increment(name) }
      }
    }
  }

  // A start adds two kinds of outcome.
  expect seen.size == (if is_timed { 14 } else { 13 })
  expect seen.all((name, count) => count >= 25 or (name == "reposition" and not is_timed))
}

test "from a start, a long timed spin has the flips that a search of every pose finds" {
  set_time_limit(120s)
  var rng = random.new(6), seen = Map<Text, Int>()
  for order in space.EulerOrder.all {
    var shot = Shot {
      turn: 8,
      order,
      limits: [none, none, none],
      step: 0,
      track: [],
      recording: [],
    }

    grid = shot.grid()
    for _ in 0..100 {
      shot.draw_spin(edit rng)
      shot.draw_timing(edit rng)
      shot.draw_start(edit rng, grid)
      for name in shot.expect_as_modeled(grid) { seen.increment(name) }
    }
  }

  expect ["more flips", "shortfall"].all(name => seen.get(name) is some(count) and count >= 100)
}

// On a grid, many poses are equally near.
test "ties are settled as they are without timing, if the motors are fast enough for any flip" {
  var rng = random.new(4), flips = 0
  for order in space.EulerOrder.all {
    var shot = Shot {
      turn: 8,
      order,
      limits: [none, none, none],
      step: 0,
      track: [],
      recording: [],
    }

    for _ in 0..1000 {
      shot.redraw(edit rng)

      // Each pause is one move.
      shot.recording =
        List.filled_by(16, at => Window { start_ms: 20 * at + 1, end_ms: 20 * at + 10 })
      untimed = shot.planned() catch _ { continue }
      expect (shot, Shot { ..shot, speeds: [100; 3] }.planned()) == (shot, untimed)
      flips += untimed.flips.size
    }
  }

  expect flips >= 500
}
