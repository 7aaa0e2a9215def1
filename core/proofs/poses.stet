// Lemmas about sets of poses.

part of poses

spec fn suits(part: Patch, solutions: Solutions, limits: Limits) -> Bool {
  part.is_valid()
    and part.slope == solutions.slope
    and (solutions.is_at_lock or part.slide.high == 0)
    and every axis in 0..3 {
      if limits[axis] is none { part.turns.axes[axis] is none }
    }
}

// Neither outer axis crosses a limit along the arc, whatever its whole turns.
spec fn is_arc(arc: Span, base: Pose, slope: Int, limits: Limits) -> Bool {
  0 <= arc.low <= arc.high < turn
    and stays_clear(arc, base[0], 1, limits[0])
    and stays_clear(arc, base[2], slope, limits[2])
}

spec fn stays_clear(arc: Span, angle: Int, sign: Int, limit: Span?) -> Bool {
  range = limit else return true
  enters = if sign < 0 { angle - range.high } else { range.low - angle }
  leaves = if sign < 0 { angle - range.low + 1 } else { range.high - angle + 1 }
  not (arc.low < enters.floor_mod(turn) <= arc.high)
    and not (arc.low < leaves.floor_mod(turn) <= arc.high)
}

// `turns` has just the numbers of whole turns that bring `angle` within the limit.
spec fn are_turns_into(turns: Span?, limit: Span?, angle: Int) -> Bool {
  range = limit else return turns is none
  turns is some(span)
    and span.low == (range.low - angle).ceil_div(turn)
    and span.high == (range.high - angle).floor_div(turn)
}

proof fn arc_has(part: Patch, solutions: Solutions, limits: Limits, pose: Point) {
  require part.slope == solutions.slope, is_arc(part.slide, part.base, part.slope, limits)
  require solutions.is_at_lock or part.slide.high == 0, part.turns.diagonals is none
  require are_turns_into(part.turns.axes[0], limits[0], part.base[0] + part.slide.low)
  require are_turns_into(part.turns.axes[1], limits[1], part.base[1])
  require are_turns_into(
    part.turns.axes[2],
    limits[2],
    part.base[2] + angles.signed(part.slope, part.slide.low),
  )
  claim part.has(pose)
    == (solutions.comes_from(point(part.base), pose)
      and is_inside(limits, pose)
      and allows(part.slide, (pose.first - part.base[0]).floor_mod(turn)))
}

spec fn is_shaped_like(patches: [Patch], to: PoseSet, from: PoseSet) -> Bool {
  patch.are_valid(patches, to.solutions.slope)
    and (to.solutions.is_at_lock or patch.are_fixed(patches))
    and every axis in 0..3 {
      if to.is_endless(axis) and from.is_endless(axis) { patch.are_endless(patches, axis) }
    }
}

spec fn leads_to(source: Patch, from: Solutions, to: Solutions, pose: Point, steps: Steps) -> Bool {
  opaque
  any other: Point { source.has(other) and is_step(from, other, to, pose, steps) }
}

// Away from lock, a patch's poses differ only by whole turns, so all of them switch or none does.
proof fn bases_decide(
  source: Patch,
  from: Solutions,
  part: Patch,
  to: Solutions,
  pose: Point,
  steps: Steps,
) {
  spec is_switch = not from.is_at_lock
    and not to.is_at_lock
    and solutions.switches(from, point(source.base), to, point(part.base))
  spec first = min(steps[0], half_turn)
  spec middle = min(steps[1], half_turn)
  spec third = min(steps[2], half_turn)
  spec short = if from.is_at_lock == to.is_at_lock { half_turn } else { most_slide }

  require angles.are_steps(steps)
  require from.is_at_lock or source.slide.high == 0, to.is_at_lock or part.slide.high == 0

  claim if part.has(pose) {
    leads_to(source, from, to, pose, steps)
      == ((source.has_near(pose, [first, middle, min(third, short)])
          or source.has_near(pose, [min(first, short), middle, third]))
        and not is_switch)
  }

  if part.has(pose) and not from.is_at_lock and not to.is_at_lock {
    prove every other: Point {
      if source.has(other) { solutions.switches(from, other, to, pose) == is_switch }
    } by {
      solutions.turns_dont_switch(from, to, other, point(source.base), pose, point(part.base))
    }
  }
}
