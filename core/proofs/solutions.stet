// Lemmas about changing solution.

part of solutions

spec fn are_turns_apart(a: Point, b: Point) -> Bool {
  is_whole_turns(a.first - b.first)
    and is_whole_turns(a.middle - b.middle)
    and is_whole_turns(a.third - b.third)
}

pub proof fn turns_dont_switch(
  from: Solutions,
  to: Solutions,
  a: Point,
  a_base: Point,
  b: Point,
  b_base: Point,
) {
  require are_turns_apart(a, a_base), are_turns_apart(b, b_base)
  claim switches(from, a, to, b) == switches(from, a_base, to, b_base)

  turns_keep_distance(a, a_base, b, b_base)  // A switch compares this distance with the next.
  turns_keep_distance(a, a_base, to.mirrored(b), to.mirrored(b_base))
  same_way(b.first - a.first, b_base.first - a_base.first)
  same_way(b.third - a.third, b_base.third - a_base.third)
  same_side(to, a.middle, a_base.middle)
  same_side(to, b.middle, b_base.middle)
}

proof fn turns_keep_distance(a: Point, a_base: Point, b: Point, b_base: Point) {
  require are_turns_apart(a, a_base), are_turns_apart(b, b_base)
  claim angles.distance(a, b) == angles.distance(a_base, b_base)

  same_way(b.first - a.first, b_base.first - a_base.first)      // Whole turns change no distance.
  same_way(b.middle - a.middle, b_base.middle - a_base.middle)  // The middle axis is no different.
  same_way(b.third - a.third, b_base.third - a_base.third)      // All three axes go alike.
}

proof fn same_way(a: Int, b: Int) {
  require is_whole_turns(a - b) or is_whole_turns(a + b)
  claim angles.shorter_way(a) == angles.shorter_way(b)
}

proof fn same_side(all: Solutions, a: Int, b: Int) {
  require is_whole_turns(a - b)
  claim all.is_above_lock(a) == all.is_above_lock(b)
}

// Either lock cuts the circle in the same two places.
proof fn plain_move_reverses(from: Solutions, a: Point, to: Solutions, b: Point) {
  require share_locks(from, to)
  claim is_plain_move(from, a, to, b) == is_plain_move(to, b, from, a)
}

// A step is a step in either direction, so the search may go backward in time.
pub proof fn step_reverses(from: Solutions, a: Point, to: Solutions, b: Point, steps: Steps) {
  claim if share_locks(from, to) {
    is_step(from, a, to, b, steps) == is_step(to, b, from, a, steps)
  }

  if share_locks(from, to) {
    (a_mirror, b_mirror) = (from.mirrored(a), to.mirrored(b))
    same_way(b_mirror.first - a.first, a_mirror.first - b.first)
    same_way(b_mirror.middle - a.middle, a_mirror.middle - b.middle)
    same_way(b_mirror.third - a.third, a_mirror.third - b.third)
    plain_move_reverses(from, a, to, b)
  }
}

// Away from lock, if the motors share a step and can keep up, then a move is a step unless the
// other solution is nearer, or it goes the long way around.
pub proof fn nearer_solution_is_step(
  from: Solutions,
  a: Point,
  to: Solutions,
  b: Point,
  max_step: Int,
) {
  spec is_direct = not from.is_at_lock
    and not to.is_at_lock
    and not to.has_nearer(a, b)
    and angles.are_near(a, b, half_turn)

  require share_locks(from, to), from.has(a), to.has(b)

  claim if is_direct and can_keep_up(from, to, [max_step; 3]) {
    is_step(from, a, to, b, [max_step; 3])
  }

  if is_direct {
    prove every c: Point {
      every d: Point {
        if from.has(c) and to.has(d) and angles.are_near(c, d, max_step) {
          angles.distance(a, b) <= max_step
        }
      }
    } by {
      distance_bounds(c, d, max_step)  // The step that there is bounds one of the two distances.
      two_distances(from, a, c, to, b, d)
    }
  }
}

proof fn distance_bounds(a: Point, b: Point, step: Int) {
  claim if angles.are_near(a, b, step) { angles.distance(a, b) <= step }
  claim if angles.are_near(a, b, half_turn) and angles.distance(a, b) <= step {
    angles.are_near(a, b, step)
  }
}

// Between two samples' solutions, there are only the distances to one of them and to its mirror.
proof fn two_distances(from: Solutions, a: Point, c: Point, to: Solutions, b: Point, d: Point) {
  require share_locks(from, to), not from.is_at_lock, not to.is_at_lock
  require from.has(a), from.has(c), to.has(b), to.has(d)
  claim angles.distance(c, d) == angles.distance(a, b)
    or angles.distance(c, d) == angles.distance(a, to.mirrored(b))

  // Each end is the same solution or its mirror, which makes four cases.
  one_of_two(from, a, c)
  one_of_two(to, b, d)  // The far end is like the near one.
  if are_turns_apart(c, a) {
    if are_turns_apart(d, b) {
      turns_keep_distance(c, a, d, b)
    } else {
      turns_keep_distance(c, a, d, to.mirrored(b))  // Only the far end is mirrored.
    }
  } else {
    if are_turns_apart(d, b) {
      mirrors_keep_distance(from, c, a, to, d, to.mirrored(b))
    } else {
      mirrors_keep_distance(from, c, a, to, d, b)
    }
  }
}

proof fn one_of_two(all: Solutions, a: Point, other: Point) {
  require not all.is_at_lock, all.has(a), all.has(other)
  claim are_turns_apart(other, a) or are_turns_apart(other, all.mirrored(a))
}

proof fn mirrors_keep_distance(
  from: Solutions,
  c: Point,
  a: Point,
  to: Solutions,
  d: Point,
  b: Point,
) {
  require share_locks(from, to),
    are_turns_apart(c, from.mirrored(a)),
    are_turns_apart(d, to.mirrored(b))
  claim angles.distance(c, d) == angles.distance(a, b)

  same_way(d.first - c.first, b.first - a.first)
  same_way(d.middle - c.middle, b.middle - a.middle)
  same_way(d.third - c.third, b.third - a.third)
}

proof fn middle_move_is_least(from: Solutions, to: Solutions, least: Int, step: Int) {
  spec start = point(from.principal)
  spec end = point(to.principal)

  require share_locks(from, to)
  require least == min(
    angles.shorter_way(end.middle - start.middle),
    angles.shorter_way(to.mirrored(end).middle - start.middle),
  )

  claim middle_keeps_up(from, to, step) == (least <= step)

  middle_goes_shorter_way(from, to, end, step)
  middle_goes_shorter_way(from, to, to.mirrored(end), step)
  prove every a: Point {
    every b: Point {
      if from.has(a) and to.has(b) { least <= (a.middle - b.middle).abs() }
    }
  } by {
    two_middle_moves(from, a, to, b)
  }
}

proof fn middle_goes_shorter_way(from: Solutions, to: Solutions, base: Point, step: Int) {
  spec start = point(from.principal)

  require base == point(to.principal) or base == to.mirrored(point(to.principal))

  claim if angles.shorter_way(base.middle - start.middle) <= step {
    middle_keeps_up(from, to, step)
  }

  turns = (start.middle - base.middle + half_turn).floor_div(turn)
  end = Point { ..base, middle: base.middle + turn * turns }
  prove from.has(start) and to.has(end)
}

// Mirroring both ends of a move only reverses it, so four pairs of solutions make just two moves.
proof fn two_middle_moves(from: Solutions, a: Point, to: Solutions, b: Point) {
  spec start = point(from.principal)
  spec end = point(to.principal)
  spec move = (a.middle - b.middle).abs()

  require share_locks(from, to)

  claim if from.has(a) and to.has(b) {
    angles.shorter_way(end.middle - start.middle) <= move
      or angles.shorter_way(to.mirrored(end).middle - start.middle) <= move
  }

  if from.has(a) and to.has(b) {
    if is_whole_turns(a.middle - start.middle) == is_whole_turns(b.middle - end.middle) {
      same_way(b.middle - a.middle, end.middle - start.middle)
    } else {
      same_way(b.middle - a.middle, to.mirrored(end).middle - start.middle)  // One is mirrored.
    }
  }
}
