// A patch holds many poses in a few numbers, so the search never has to list them.

part proofs/patch

import ./angles { Point, Pose, Steps, are_within, half_turn, point, signed, turn }
import ./pace { Reach, are_in_reach }
import ./span { Span, allows }
import ./turns { Turns }

const no_slide = Span { low: 1, high: 0 }

// The poses that come from `base` by any amount of `slide` (see Solutions), and any of these
// numbers of whole `turns`.
pub data Patch { base: Pose, slope: Int, slide: Span, turns: Turns }

pub fn Patch.is_empty(self) -> Bool { @slide.is_empty() or @turns.has_empty_axis() }

// Returns the pose at this amount of slide, before any whole turns are added.
pub fn Patch.slid(self, amount: Int) -> Pose {
  [@base[0] + amount, @base[1], @base[2] + @slope * amount]
}

// Returns a pose that's near `target`.
pub fn Patch.nearest(self, target: Pose) -> Pose {
  proved require @is_valid()
  claim @has(point(result))
  claim every axis in 0..3 {
    if @turns.axes[axis] is none { (result[axis] - target[axis]).abs() <= half_turn }
  }

  if @turns.diagonals is none { return @nearest_by_axes(target) }

  // One turn of the third axis may save the first axis more than it costs, but a second can't.
  wanted = nearest_turns(@halfway()[2], target[2])
  rows = [-1, 0, 1].map(offset => Patch { ..self, turns: @turns.row_near(wanted + offset) })
  poses = rows.map(row => row.nearest_by_axes(target))
  poses.min_by(pose => angles.effort(target, pose)) else panic("there are three rows")
}

// The third axis gets as near as it can, so that a spin while the camera looks straight down goes
// to the first axis.
fn Patch.nearest_by_axes(self, target: Pose) -> Pose {
  proved require @is_valid() and @turns.diagonals is none
  claim @has(point(result))
  claim every axis in 0..3 {
    if @turns.axes[axis] is none { (result[axis] - target[axis]).abs() <= half_turn }
  }

  halfway = @halfway()
  third = @nearest_on_axis(2, halfway[2], target[2])
  unslid_third = @base[2] + third - halfway[2]
  amount = @slide.nearest(@slope * (target[2] - unslid_third))
  slid = @slid(amount)
  pose = [
    @nearest_on_axis(0, slid[0], target[0]),
    @nearest_on_axis(1, slid[1], target[1]),
    @nearest_on_axis(2, slid[2], target[2]),
  ]

  spec place = Place {
    slide: amount,
    first: (pose[0] - slid[0]).floor_div(turn),
    middle: (pose[1] - slid[1]).floor_div(turn),
    third: (pose[2] - slid[2]).floor_div(turn),
  }

  prove @pose_at(place) == point(pose)
  pose
}

fn Patch.halfway(self) -> Pose { @slid((@slide.low + @slide.high) / 2) }

// Adds the whole turns that bring `angle` nearest to `target`.
fn Patch.nearest_on_axis(self, axis: Int, angle: Int, target: Int) -> Int {
  wanted = nearest_turns(angle, target)
  angle + turn * (if @turns.axes[axis] is some(allowed) { allowed.nearest(wanted) } else { wanted })
}

fn nearest_turns(angle: Int, target: Int) -> Int { (target - angle + half_turn).floor_div(turn) }

// Returns the numbers of whole turns that bring `angle` into `range`.
pub fn turns_into(range: Span, angle: Int) -> Span { range.shifted(-angle).divided(turn) }

pub fn Patch.of(pose: Pose, slope: Int) -> Patch {
  no_turns = Span.point(0)
  Patch {
    base: pose,
    slope,
    slide: Span.point(0),
    turns: Turns { axes: [no_turns, no_turns, no_turns] },
  }
}

// Adds to `found` the poses of this patch that are within `steps` of a pose of `from`.
pub fn Patch.add_near(self, from: Patch, steps: Steps, edit found: List<Patch>) {
  proved require @is_valid() and from.is_valid() and are_valid(found, @slope)
  proved require steps[0] >= 0 and steps[2] >= 0
  claim every pose: Point {
    any_has(found, pose)
      == (any_has(old found, pose) or (@has(pose) and from.has_near(pose, steps)))
  }

  claim keeps_shape(found, old found, self, from)

  // The whole turns by which each axis could wrap, given all that the two slides can make up.
  middle_wraps = turns_into(Span.point(0).widened(steps[1]), @base[1] - from.base[1])
  if middle_wraps.is_empty() { return }  // Beside the lock, that's often so for half of all pairs.
  first_wraps = turns_into(from.slide.minus(@slide).widened(steps[0]), @base[0] - from.base[0])
  third_slides = from.slide.times(from.slope).minus(@slide.times(@slope))
  third_wraps = turns_into(third_slides.widened(steps[2]), @base[2] - from.base[2])

  prove every pose: Point {
    every other: Point {
      if is_pair(self, pose, from, other, steps) {
        wraps = wraps_between(self, pose, from, other)
        allows(first_wraps, wraps.first)
          and allows(middle_wraps, wraps.middle)
          and allows(third_wraps, wraps.third)
      }
    }
  }

  for first in first_wraps.low..=first_wraps.high {
    invariant keeps_shape(found, old found, self, from)
      and adds_only_near(found, old found, self, from, steps)

    // The poses for every earlier choice of wraps have been found.
    invariant has_wraps_before(found, self, from, steps, first, middle_wraps.low, third_wraps.low)

    for middle in middle_wraps.low..=middle_wraps.high {
      // So have those with this first wrap and an earlier middle one.
      invariant has_wraps_before(found, self, from, steps, first, middle, third_wraps.low)

      for third in third_wraps.low..=third_wraps.high {
        invariant has_wraps_before(found, self, from, steps, first, middle, third)

        part = @near_with_wraps(from, [first, middle, third], steps)
        if not part.is_empty() { add(edit found, part) }
      }
    }
  }
}

// Whether `a` and `b` differ only in their middle angle, and `step` gets from either to this
// patch's. Then steps lead from both to the same poses of this one.
pub inline fn Patch.is_between_twins(self, a: Patch, b: Patch, step: Int) -> Bool {
  a.slide == b.slide
    and max((@base[1] - a.base[1]).abs(), (@base[1] - b.base[1]).abs()) <= step < half_turn
    and a == Patch { ..b, base: [b.base[0], a.base[1], b.base[2]] }
}

// Adds to `found` the poses of this patch that are within `reach` of a pose of `from`. A long pause
// may allow thousands of turns, so the whole ones are added all at once.
pub fn Patch.add_in_reach(self, from: Patch, reach: Reach, edit found: List<Patch>) {
  proved require @is_valid() and from.is_valid() and are_valid(found, @slope)
  proved require pace.is_reach(reach)
  claim every pose: Point {
    any_has(found, pose)
      == (any_has(old found, pose) or (@has(pose) and from.has_in_reach(pose, reach)))
  }

  claim keeps_shape(found, old found, self, from)

  (first, middle, third) = (split(reach[0]), split(reach[1]), split(reach[2]))
  spread = Patch { ..from, turns: from.turns.widened([first.0, middle.0, third.0]) }
  prove every pose: Point {
    spread.has_near(pose, [first.1, middle.1, third.1]) == from.has_in_reach(pose, reach)
  } by {
    spread_is_in_reach(
      spread,
      from,
      [first.0, middle.0, third.0],
      [first.1, middle.1, third.1],
      reach,
      pose,
    )
  }

  @add_near(spread, [first.1, middle.1, third.1], edit found)
}

// Returns whole turns and the rest. That keeps half a turn, to cover the gaps between the turns.
fn split(reach: i128) -> (Int, Int) {
  proved require reach >= 0
  claim is_split(reach, result.0, result.1)

  turns = max(reach - half_turn, 0) / turn
  (Int(turns), Int(reach - turn * turns))
}

// Whether any of these poses is within `steps` of a pose of `from`.
pub fn Patch.comes_within(self, from: Patch, steps: Steps) -> Bool {
  proved require @is_valid() and from.is_valid() and angles.are_steps(steps)
  claim result == any pose: Point { @has(pose) and from.has_near(pose, steps) }

  var found = List<Patch>()
  @add_near(from, steps, edit found)
  proof if found.first() is some(part) { has_a_pose(part) }
  not found.is_empty()
}

// Returns the poses within a step of a pose of `from` that has `wraps` fewer whole turns.
fn Patch.near_with_wraps(self, from: Patch, wraps: [Int; 3], steps: Steps) -> Patch {
  proved require @is_valid() and from.is_valid() and steps[0] >= 0 and steps[2] >= 0
  proved require (@base[1] + turn * wraps[1] - from.base[1]).abs() <= steps[1]
  claim is_narrowed(result, self, from, wraps, steps)
  claim every pose: Point {
    if result.has(pose) { @has(pose) and from.has_near(pose, steps) }
  } by {
    narrowed_is_near(result, self, from, wraps, steps, pose)
  }

  claim every pose: Point {
    every other: Point {
      if is_pair(self, pose, from, other, steps)
          and wraps_between(self, pose, from, other) == point(wraps) {
        result.has(pose) and not result.is_empty()
      }
    }
  } by {
    near_is_narrowed(result, self, from, wraps, steps, pose, other)
  }

  turns = @turns.intersection(from.turns.shifted(wraps))
    else return Patch { ..self, slide: no_slide }

  // A slide of u here needs a slide of `from` that's within a step of both `first + u` and
  // `third + sign * u`. Three ranges share a member just when each two of them do.
  first = @base[0] + wraps[0] * turn - from.base[0]
  third = (@base[2] + wraps[2] * turn - from.base[2]) * from.slope
  sign = @slope * from.slope
  slide = @slide
    .intersection(from.slide.widened(steps[0]).shifted(-first))
    .intersection(from.slide.widened(steps[2]).shifted(-third).times(sign))

  // This is where (1 - sign) * u has to be, for the first and third axes to agree.
  agreed = Span.point(third - first).widened(steps[0] + steps[2])
  if sign < 0 {
    return Patch { ..self, turns, slide: slide.intersection(agreed.divided(2)) }
  }

  Patch { ..self, turns, slide: if agreed.has(0) { slide } else { no_slide } }
}

// Joins what it can, or a long stay at lock would multiply the patches at every sample.
pub inline fn add(edit patches: List<Patch>, part: Patch) {
  proved require part.is_valid() and are_valid(patches, part.slope)
  claim every pose: Point {
    any_has(patches, pose) == (any_has(old patches, pose) or part.has(pose))
  }

  claim are_valid(patches, part.slope)
  claim if are_fixed(old patches) and part.slide.high == 0 { are_fixed(patches) }
  claim every axis in 0..3 {
    if are_endless(old patches, axis) and part.turns.axes[axis] is none {
      are_endless(patches, axis)
    }
  }

  if patches.any(other => other.covers(part)) { return }
  var joined = part
  for other in patches {
    invariant joined.base == part.base and joined.slope == part.slope and joined.is_valid()
    invariant every pose: Point {
      if part.has(pose) { joined.has(pose) }
    }

    invariant if are_fixed(patches) and part.slide.high == 0 { joined.slide.high == 0 }
    invariant every pose: Point {
      if joined.has(pose) { part.has(pose) or any_has(patches, pose) }
    }

    if other.base != part.base { continue }
    if other.turns == joined.turns {
      if joined.slide.union(other.slide) is some(both) { joined.slide = both }
    } else if other.slide.covers(joined.slide) {
      if joined.turns.union(other.turns) is some(both) { joined.turns = both }
    }
  }

  patches.retain(other => not joined.covers(other))
  patches.push(joined)
}

// Whether each of these poses is in one of the patches, which are for the same sample and limits.
pub fn Patch.is_covered_by(self, patches: [Patch]) -> Bool {
  proved require @is_valid() and are_valid(patches, @slope)

  if patches.any(other => other.covers(self)) { return true }
  var left: List<Patch> = [self]
  for other in patches {
    invariant are_valid(left, @slope)

    var rest = List<Patch>()
    for part in left { rest.append(part.without(other)) }
    left = rest
  }

  left.is_empty()
}

fn Patch.without(self, other: Patch) -> List<Patch> {
  proved require @is_valid() and other.is_valid()
  claim are_valid(result, @slope)

  slide = @slide.intersection(other.slide)
  if @base != other.base or slide.is_empty() or @turns.intersection(other.turns) is none {
    return [self]
  }

  var parts = @turns.without(other.turns).map(turns => Patch { ..self, slide, turns })
  for rest in @slide.outside(slide) {
    if not rest.is_empty() { parts.push(Patch { ..self, slide: rest }) }
  }

  parts
}

// Both patches have to be for the same sample, so that their slopes are equal.
inline fn Patch.covers(self, other: Patch) -> Bool {
  claim if result and @is_valid() and @slope == other.slope {
    every pose: Point {
      if other.has(pose) { @has(pose) }
    }
  }

  @base == other.base and @slide.covers(other.slide) and @turns.covers(other.turns)
}

// An amount of slide, and each axis's number of whole turns.
pub spec data Place { slide: Int, first: Int, middle: Int, third: Int }

pub spec fn Place.turns(self) -> Point { Point { first: @first, middle: @middle, third: @third } }

// Since the slide is less than a turn, a pose has only one place in the patch.
pub spec fn Patch.is_valid(self) -> Bool {
  (@slope == 1 or @slope == -1) and 0 <= @slide.low <= @slide.high < turn and @turns.is_valid()
}

pub spec fn are_valid(patches: [Patch], slope: Int) -> Bool {
  every part in patches { part.is_valid() and part.slope == slope }
}

pub spec fn Patch.has(self, pose: Point) -> Bool {
  opaque
  @has_place(@place_of(pose)) and @pose_at(@place_of(pose)) == pose
}

pub spec fn any_has(patches: [Patch], pose: Point) -> Bool {
  any part in patches { part.has(pose) }
}

pub spec fn Patch.has_near(self, pose: Point, steps: Steps) -> Bool {
  any other: Point { @has(other) and are_within(other, pose, steps) }
}

pub spec fn Patch.has_in_reach(self, pose: Point, reach: Reach) -> Bool {
  any other: Point { @has(other) and are_in_reach(other, pose, reach) }
}

// None of the patches can slide.
pub spec fn are_fixed(patches: [Patch]) -> Bool {
  every part in patches { part.slide.high == 0 }
}

// Every patch may add any number of whole turns on this axis.
pub spec fn are_endless(patches: [Patch], axis: Int) -> Bool {
  0 <= axis < 3 and every part in patches { part.turns.axes[axis] is none }
}

pub spec fn Patch.has_place(self, place: Place) -> Bool {
  @slide.low <= place.slide <= @slide.high and @turns.has(place.turns())
}

pub spec fn Patch.pose_at(self, place: Place) -> Point {
  Point {
    first: @base[0] + place.slide + turn * place.first,
    middle: @base[1] + turn * place.middle,
    third: @base[2] + signed(@slope, place.slide) + turn * place.third,
  }
}

pub spec fn Patch.place_of(self, pose: Point) -> Place {
  slide = (pose.first - @base[0]).floor_mod(turn)
  Place {
    slide,
    first: (pose.first - @base[0]).floor_div(turn),
    middle: (pose.middle - @base[1]).floor_div(turn),
    third: (pose.third - @base[2] - signed(@slope, slide)).floor_div(turn),
  }
}
