// Lemmas about patches.

part of patch

pub proof fn has_pose_at(part: Patch, place: Place) {
  require part.is_valid(), part.has_place(place)
  claim part.place_of(part.pose_at(place)) == place
  claim part.has(part.pose_at(place))
}

// `found` is still valid, and has no slide or bound on its turns that it couldn't have inherited.
pub spec fn keeps_shape(found: [Patch], before: [Patch], part: Patch, from: Patch) -> Bool {
  are_valid(found, part.slope)
    and (if are_fixed(before) and part.slide.high == 0 { are_fixed(found) })
    and every axis in 0..3 {
      if are_endless(before, axis)
          and part.turns.axes[axis] is none
          and from.turns.axes[axis] is none {
        are_endless(found, axis)
      }
    }
}

spec fn adds_only_near(
  found: [Patch],
  before: [Patch],
  part: Patch,
  from: Patch,
  steps: Steps,
) -> Bool {
  (every pose: Point {
    if any_has(before, pose) { any_has(found, pose) }
  })
    and every pose: Point {
      if any_has(found, pose) {
        any_has(before, pose) or (part.has(pose) and from.has_near(pose, steps))
      }
    }
}

spec fn is_pair(part: Patch, pose: Point, from: Patch, other: Point, steps: Steps) -> Bool {
  part.has(pose) and from.has(other) and are_within(other, pose, steps)
}

// How many more whole turns `pose` has than `other`, on each axis.
spec fn wraps_between(part: Patch, pose: Point, from: Patch, other: Point) -> Point {
  opaque
  (here, there) = (part.place_of(pose), from.place_of(other))
  Point {
    first: here.first - there.first,
    middle: here.middle - there.middle,
    third: here.third - there.third,
  }
}

// `found` has the poses for all the wraps that come before these, in the order of `add_near`'s
// loops.
spec fn has_wraps_before(
  found: [Patch],
  part: Patch,
  from: Patch,
  steps: Steps,
  first: Int,
  middle: Int,
  third: Int,
) -> Bool {
  every pose: Point {
    every other: Point {
      wraps = wraps_between(part, pose, from, other)
      is_before = wraps.first < first
        or (wraps.first == first
          and (wraps.middle < middle or (wraps.middle == middle and wraps.third < third)))
      if is_pair(part, pose, from, other, steps) and is_before { any_has(found, pose) }
    }
  }
}

// What `near_with_wraps` works out: the places of `part` that some place of `from` is near.
spec fn is_narrowed(
  narrowed: Patch,
  part: Patch,
  from: Patch,
  wraps: [Int; 3],
  steps: Steps,
) -> Bool {
  narrowed.base == part.base
    and narrowed.slope == part.slope
    and narrowed.turns.is_valid()
    and (every axis in 0..3 {
      if part.turns.axes[axis] is none and from.turns.axes[axis] is none {
        narrowed.turns.axes[axis] is none
      }
    })
    and (every place: Place {
      narrowed.has_place(place)
        == (part.has_place(place)
          and from.turns.has(place.turns().less(wraps))
          and can_match(part, place.slide, from, wraps, steps))
    })
    and (narrowed.slide.low > narrowed.slide.high
      or (part.slide.low <= narrowed.slide.low and narrowed.slide.high <= part.slide.high))
}

// The least slide of `from` that isn't too far below this slide of `part`, on either outer axis.
spec fn least_match(part: Patch, slide: Int, from: Patch, wraps: [Int; 3], steps: Steps) -> Int {
  first = part.base[0] + turn * wraps[0] + slide - from.base[0]
  third = part.base[2] + turn * wraps[2] + signed(part.slope, slide) - from.base[2]
  max(from.slide.low, max(first - steps[0], signed(from.slope, third) - steps[2]))
}

spec fn can_match(part: Patch, slide: Int, from: Patch, wraps: [Int; 3], steps: Steps) -> Bool {
  first = part.base[0] + turn * wraps[0] + slide - from.base[0]
  third = part.base[2] + turn * wraps[2] + signed(part.slope, slide) - from.base[2]
  least_match(part, slide, from, wraps, steps)
    <= min(from.slide.high, min(first + steps[0], signed(from.slope, third) + steps[2]))
}

proof fn narrowed_is_near(
  narrowed: Patch,
  part: Patch,
  from: Patch,
  wraps: [Int; 3],
  steps: Steps,
  pose: Point,
) {
  require from.is_valid(), is_narrowed(narrowed, part, from, wraps, steps)
  require (part.base[1] + turn * wraps[1] - from.base[1]).abs() <= steps[1]
  claim if narrowed.has(pose) { part.has(pose) and from.has_near(pose, steps) }

  if narrowed.has(pose) {
    here = part.place_of(pose)
    there = Place {
      slide: least_match(part, here.slide, from, wraps, steps),
      first: here.first - wraps[0],
      middle: here.middle - wraps[1],
      third: here.third - wraps[2],
    }

    has_pose_at(from, there)
  }
}

proof fn near_is_narrowed(
  narrowed: Patch,
  part: Patch,
  from: Patch,
  wraps: [Int; 3],
  steps: Steps,
  pose: Point,
  other: Point,
) {
  require is_narrowed(narrowed, part, from, wraps, steps)
  claim if is_pair(part, pose, from, other, steps)
      and wraps_between(part, pose, from, other) == point(wraps) {
    narrowed.has(pose) and not narrowed.is_empty()
  }
}

pub proof fn has_a_pose(part: Patch) {
  require part.is_valid()
  claim any pose: Point { part.has(pose) }

  counts = part.turns.fewest()
  has_pose_at(part, Place {
    slide: part.slide.low,
    first: counts.first,
    middle: counts.middle,
    third: counts.third,
  })
}

spec fn is_split(reach: Int, turns: Int, rest: Int) -> Bool {
  reach == turn * turns + rest and turns >= 0 and rest >= (if turns == 0 { 0 } else { half_turn })
}

// The whole turns, within `most`, that leave the least of a move.
spec fn turns_in(move: Int, most: Int) -> Int {
  max(-most, min((move + half_turn).floor_div(turn), most))
}

proof fn rest_is_left(move: Int, reach: Int, turns: Int, rest: Int) {
  require is_split(reach, turns, rest), move.abs() <= reach
  claim turns_in(move, turns).abs() <= turns and (move - turn * turns_in(move, turns)).abs() <= rest
}

// Going some whole turns and then the rest gets to the same poses as going the whole reach.
proof fn spread_is_in_reach(
  spread: Patch,
  from: Patch,
  turns: [Int; 3],
  rest: Steps,
  reach: Reach,
  pose: Point,
) {
  require from.is_valid(), spread.is_valid()
  require spread.base == from.base, spread.slope == from.slope, spread.slide == from.slide
  require every axis in 0..3 { is_split(reach[axis], turns[axis], rest[axis]) }
  require every counts: Point {
    spread.turns.has(counts) == from.turns.has_near(counts, turns)
  }

  claim spread.has_near(pose, rest) == from.has_in_reach(pose, reach)

  prove every start: Point {
    if from.has(start) and are_in_reach(start, pose, reach) { spread.has_near(pose, rest) }
  } by {
    rest_is_left(pose.first - start.first, reach[0], turns[0], rest[0])
    rest_is_left(pose.middle - start.middle, reach[1], turns[1], rest[1])
    rest_is_left(pose.third - start.third, reach[2], turns[2], rest[2])
    place = from.place_of(start)
    moved = Place {
      slide: place.slide,
      first: place.first + turns_in(pose.first - start.first, turns[0]),
      middle: place.middle + turns_in(pose.middle - start.middle, turns[1]),
      third: place.third + turns_in(pose.third - start.third, turns[2]),
    }

    has_pose_at(spread, moved)
  }

  prove every via: Point {
    every counts: Point {
      if spread.has(via)
          and are_within(via, pose, rest)
          and from.turns.has(counts)
          and are_within(counts, spread.place_of(via).turns(), turns) {
        from.has_in_reach(pose, reach)
      }
    }
  } by {
    place = Place {
      slide: spread.place_of(via).slide,
      first: counts.first,
      middle: counts.middle,
      third: counts.third,
    }

    has_pose_at(from, place)
  }
}

// A step is less than half a turn, so the pose has the same turns of the middle axis as both twins.
pub proof fn twin_is_near(part: Patch, a: Patch, b: Patch, pose: Point, steps: Steps) {
  require part.is_between_twins(a, b, steps[1]), part.has(pose)
  claim if a.has_near(pose, steps) { b.has_near(pose, steps) }

  prove every other: Point {
    if a.has(other) and are_within(other, pose, steps) { b.has_near(pose, steps) }
  } by {
    moved = Point { ..other, middle: other.middle - a.base[1] + b.base[1] }
    prove a.place_of(other).middle == part.place_of(pose).middle
    prove b.has(moved) and are_within(moved, pose, steps)
  }
}
