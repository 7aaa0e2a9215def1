// Lemmas about sets of poses.

part of poses

spec fn suits(part: Patch, solutions: Solutions, limits: Limits) -> Bool {
  part.is_valid() and part.slope == solutions.slope and every axis in 0..3 {
    if limits[axis] is none { part.turns[axis] is none }
  }
}

// Neither outer axis crosses a limit along the arc, whatever its whole turns.
spec fn is_arc(arc: Span, base: Pose, slope: Int, limits: Limits) -> Bool {
  0 <= arc.low <= arc.high < turn
    and stays_clear(arc, base[0], 1, limits[0])
    and stays_clear(arc, base[2], slope, limits[2])
}

spec fn stays_clear(arc: Span, angle: Int, sign: Int, limit: Span?) -> Bool {
  range = limit else return true
  enters = if sign < 0 { angle - range.high } else { range.low - angle }
  leaves = if sign < 0 { angle - range.low + 1 } else { range.high - angle + 1 }
  not (arc.low < enters.floor_mod(turn) <= arc.high)
    and not (arc.low < leaves.floor_mod(turn) <= arc.high)
}

// `turns` has just the numbers of whole turns that bring `angle` within the limit.
spec fn are_turns_into(turns: Span?, limit: Span?, angle: Int) -> Bool {
  range = limit else return turns is none
  turns is some(span)
    and span.low == (range.low - angle).ceil_div(turn)
    and span.high == (range.high - angle).floor_div(turn)
}

proof fn same_turns_along(
  arc: Span,
  angle: Int,
  sign: Int,
  limit: Span?,
  turns: Span?,
  slide: Int,
  count: Int,
) {
  require 0 <= arc.low <= slide <= arc.high < turn, stays_clear(arc, angle, sign, limit)
  require are_turns_into(turns, limit, angle + angles.signed(sign, arc.low))
  claim allows(turns, count) == allows(limit, angle + angles.signed(sign, slide) + turn * count)
}

proof fn arc_has(part: Patch, solutions: Solutions, limits: Limits, pose: Point) {
  require part.slope == solutions.slope, is_arc(part.slide, part.base, part.slope, limits)
  require solutions.is_locked or part.slide.high == 0
  require are_turns_into(part.turns[0], limits[0], part.base[0] + part.slide.low)
  require are_turns_into(part.turns[1], limits[1], part.base[1])
  require are_turns_into(
    part.turns[2],
    limits[2],
    part.base[2] + angles.signed(part.slope, part.slide.low),
  )
  claim part.has(pose)
    == (solutions.comes_from(point(part.base), pose)
      and is_inside(limits, pose)
      and allows(part.slide, (pose.first - part.base[0]).floor_mod(turn)))

  unfold part.has(pose)
  place = part.place_of(pose)
  if allows(part.slide, place.slide) {
    same_turns_along(
      part.slide,
      part.base[0],
      1,
      limits[0],
      part.turns[0],
      place.slide,
      place.first,
    )
    same_turns_along(
      part.slide,
      part.base[2],
      part.slope,
      limits[2],
      part.turns[2],
      place.slide,
      place.third,
    )
    prove allows(part.turns[1], place.middle)
      == allows(limits[1], part.base[1] + turn * place.middle)
    prove (part.pose_at(place) == pose) == solutions.comes_from(point(part.base), pose)
  }
}

proof fn mirror_is_slide(solutions: Solutions, pose: Point) {
  require solutions.is_locked, solutions.principal[1] == solutions.lock_angle
  claim solutions.has(pose) == solutions.comes_from(point(solutions.principal), pose)
}
