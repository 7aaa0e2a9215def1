// Sets of poses that all give one sample's orientation.

part proofs/poses

import ./angles { Point, Pose, Steps, half_turn, point, turn }
import ./pace { Reach, are_in_reach }
import ./patch { Patch, turns_into }
import ./solutions { Solutions, is_step }
import ./span { Span, allows }
import ./turns { Turns }

// A move into the lock or out of it is a flip if both outer axes turn more than this.
const most_slide = 45 * angles.degree

// The angles that each axis can reach, or none for an axis that turns without end.
pub type Limits = [Span?; 3]

pub type PoseSet { pub readonly solutions: Solutions, patches: List<Patch> }
  claim patch.are_valid(@patches, @solutions.slope)
  claim @solutions.is_at_lock or patch.are_fixed(@patches)

// Returns all the solutions that are within the limits.
pub fn PoseSet.within(solutions: Solutions, limits: Limits) -> PoseSet {
  claim identical(result.solutions, solutions)
  claim every pose: Point {
    result.has(pose) == (solutions.has(pose) and is_inside(limits, pose))
  }

  claim every axis in 0..3 {
    if limits[axis] is none { result.is_endless(axis) }
  }

  var patches = List<Patch>()
  add_within(solutions, solutions.principal, limits, edit patches)

  // At lock the mirror's outer angles are only a slide of half a turn. So both sides of the lock
  // get the same ones, which makes their patches twins. Exactly on it, there's just one side.
  // One side's patches all come before the other's, in the same order. `near` counts on that for
  // its speed.
  mirror = solutions.mirror(solutions.principal)
  if not solutions.is_at_lock {
    add_within(solutions, mirror, limits, edit patches)
  } else if solutions.clearance() > 0 {
    [first, _, third] = solutions.principal
    add_within(solutions, [first, mirror[1], third], limits, edit patches)
  }

  patches.shrink_to_fit()  // A long track keeps a set for every sample.
  PoseSet { solutions, patches }
}

// Returns the set for a gimbal that's parked at `pose`, which is one of the solutions. An endless
// axis may still add any whole turns, as in every other set, so the search needn't count them.
pub fn PoseSet.parked(solutions: Solutions, pose: Pose, limits: Limits) -> PoseSet {
  claim identical(result.solutions, solutions) and result.is_parked(pose, limits)

  var part = Patch.of(pose, solutions.slope)
  for axis in 0..3 {
    if limits[axis] is none { part.turns.axes[axis] = none }
  }

  PoseSet { solutions, patches: [part] }
}

// Adds the poses that come from `base` and are within the limits.
fn add_within(solutions: Solutions, base: Pose, limits: Limits, edit patches: List<Patch>) {
  proved require every part in patches { suits(part, solutions, limits) }
  claim every part in patches { suits(part, solutions, limits) }
  claim every pose: Point {
    patch.any_has(patches, pose)
      == (patch.any_has(old patches, pose)
        or (solutions.comes_from(point(base), pose) and is_inside(limits, pose)))
  }

  slides = if solutions.is_at_lock { arcs(base, solutions.slope, limits) } else { [Span.point(0)] }
  for at, slide in slides {
    invariant every pose: Point {
      patch.any_has(patches, pose)
        == (patch.any_has(old patches, pose)
          or (solutions.comes_from(point(base), pose)
            and is_inside(limits, pose)
            and any done in slides[..at] { allows(done, (pose.first - base[0]).floor_mod(turn)) }))
    }

    var part = Patch {
      base,
      slope: solutions.slope,
      slide,
      turns: Turns { axes: [none, none, none] },
    }

    for axis, angle in part.slid(slide.low) {
      part.turns.axes[axis] = limits[axis].map(range => turns_into(range, angle))
    }

    prove every pose: Point {
      part.has(pose)
        == (solutions.comes_from(point(base), pose)
          and is_inside(limits, pose)
          and allows(slide, (pose.first - base[0]).floor_mod(turn)))
    } by {
      arc_has(part, solutions, limits, pose)
    }

    if not part.is_empty() { patches.push(part) }
  }
}

// Cuts one full turn of slide wherever an outer axis crosses a limit, so that the same whole turns
// are allowed all along each arc.
fn arcs(base: Pose, slope: Int, limits: Limits) -> List<Span> {
  proved require slope == 1 or slope == -1
  claim every arc in result { is_arc(arc, base, slope, limits) }
  claim every slide in 0..turn {
    any arc in result { allows(arc, slide) }
  }

  var cuts: List<Int> = [0, turn]
  for (axis, sign) in [(0, 1), (2, slope)] {
    range = limits[axis] else continue
    inside = range.shifted(-base[axis]).times(sign)
    cuts.extend([inside.low.floor_mod(turn), (inside.high + 1).floor_mod(turn)])
  }

  cuts.sort()
  cuts.dedup()
  List.filled_by(cuts.size - 1, i => Span { low: cuts[i], high: cuts[i + 1] - 1 })
}

pub fn PoseSet.is_empty(self) -> Bool {
  claim result == every pose: Point { not @has(pose) }

  proof if @patches.first() is some(part) { patch.has_a_pose(part) }
  @patches.is_empty()
}

// Returns a pose that the motors can reach from `target` with little movement.
pub fn PoseSet.nearest(self, target: Pose) -> Pose? {
  claim (result is none) == @is_empty()
  claim if result is some(pose) { @has_within_half_turn(pose, target) }

  try @candidates(target).min_by(pose => angles.effort(target, pose))
}

// Returns a few poses to choose from. Each has its third axis as near to `target`'s as it can.
pub fn PoseSet.candidates(self, target: Pose) -> List<Pose> {
  claim result.is_empty() == @is_empty()
  claim every pose in result { @has_within_half_turn(pose, target) }

  @patches.map(part => part.nearest(target))
}

// Returns the poses that have no drift, or so little that they're exact if they can't slide back.
// That's all of them unless they're beside the lock.
pub fn PoseSet.exact(self) -> PoseSet {
  claim result.is_part_of(self)
  claim every axis in 0..3 {
    if @is_endless(axis) { result.is_endless(axis) }
  }

  if not @solutions.is_beside_lock() { return self }
  var patches = List<Patch>()
  for part in @patches {
    is_held = part.slide.low == part.slide.high
    amount = if is_held { part.slide.low } else { @solutions.slide_back(part.base) }
    if part.slide.has(amount) and @solutions.is_exact(part.slid(amount)) {
      patches.push(Patch { ..part, slide: Span.point(amount) })
    }
  }

  PoseSet { solutions: @solutions, patches }
}

// Returns the poses that are on the same side of the lock as this angle of the middle axis. That's
// all of them if they're on the lock.
pub fn PoseSet.on_side(self, middle: Int) -> PoseSet {
  claim result.is_part_of(self)
  claim every axis in 0..3 {
    if @is_endless(axis) { result.is_endless(axis) }
  }

  if @solutions.is_on_lock() { return self }
  patches = @patches.filter(part => @solutions.share_side(part.base[1], middle))
  PoseSet { solutions: @solutions, patches }
}

// Returns the poses that `other` has too.
pub fn PoseSet.among(self, other: PoseSet) -> PoseSet { @in_reach(other, [0, 0, 0]) }

// Returns the poses that the gimbal can reach without a flip from some pose of `from`. That works
// the same both forward and backward in time.
pub fn PoseSet.near(self, from: PoseSet, steps: Steps) -> PoseSet {
  proved require angles.are_steps(steps)
  claim identical(result.solutions, @solutions)
  claim every pose: Point {
    result.has(pose) == (@has(pose) and from.steps_to(@solutions, pose, steps))
  }

  claim every axis in 0..3 {
    if @is_endless(axis) and from.is_endless(axis) { result.is_endless(axis) }
  }

  // Flips have to be told from steps even if the maximum step is large enough to hide one. So no
  // step goes the long way around, or changes solution.
  [first, middle, third] = angles.capped(steps, half_turn)
  are_solutions_distinct = not @solutions.is_at_lock and not from.solutions.is_at_lock

  // Nor may a change of solution pass for a slide. So where just one sample is at lock, either
  // outer axis may take a whole step, but then the other gets a short one.
  short = if @solutions.is_at_lock == from.solutions.is_at_lock { half_turn } else { most_slide }
  short_third = [first, middle, min(third, short)]
  short_first = [min(first, short), middle, third]

  // Beside the lock, a patch's twin often leads to the same poses, so one of the two is enough.
  // `within` puts twins half the list apart, and narrowing a set mostly keeps them so. That's only
  // a guess, which `is_between_twins` checks. If it's wrong we do both, which is slower but as
  // right.
  half = from.patches.size.ceil_div(2)

  var patches = List<Patch>()
  for part in @patches {
    spec before = patches
    for next, source in from.patches {
      invariant is_shaped_like(patches, self, from)
      invariant every pose: Point {
        patch.any_has(patches, pose)
          == (patch.any_has(before, pose)
            or (part.has(pose) and any done in from.patches[..next] {
              leads_to(done, from.solutions, @solutions, pose, steps)
            }))
      }

      prove every pose: Point {
        if part.has(pose) {
          leads_to(source, from.solutions, @solutions, pose, steps)
            == ((source.has_near(pose, short_third) or source.has_near(pose, short_first))
              and not (are_solutions_distinct
                and solutions.switches(
                  from.solutions,
                  point(source.base),
                  @solutions,
                  point(part.base),
                )))
        }
      } by {
        bases_decide(source, from.solutions, part, @solutions, pose, steps)
      }

      if are_solutions_distinct
          and solutions.is_switch(from.solutions, source.base, @solutions, part.base) {
        continue
      }

      if not are_solutions_distinct
          and next >= half
          and part.is_between_twins(source, from.patches[next - half], middle) {
        spec twin = from.patches[next - half]
        prove every pose: Point {
          if part.has(pose) and leads_to(source, from.solutions, @solutions, pose, steps) {
            leads_to(twin, from.solutions, @solutions, pose, steps)
          }
        } by {
          bases_decide(twin, from.solutions, part, @solutions, pose, steps)
          patch.twin_is_near(part, source, twin, pose, short_third)
          patch.twin_is_near(part, source, twin, pose, short_first)
        }

        continue
      }

      part.add_near(source, short_third, edit patches)
      if short < third { part.add_near(source, short_first, edit patches) }
    }

    prove every pose: Point {
      from.steps_to(@solutions, pose, steps)
        == any source in from.patches { leads_to(source, from.solutions, @solutions, pose, steps) }
    }
  }

  patches.shrink_to_fit()
  PoseSet { solutions: @solutions, patches }
}

// Returns the poses that are within `reach` of some pose of `from`, as a flip's two ends must be.
pub fn PoseSet.in_reach(self, from: PoseSet, reach: Reach) -> PoseSet {
  proved require pace.is_reach(reach)
  claim identical(result.solutions, @solutions)
  claim every pose: Point {
    result.has(pose) == (@has(pose) and from.reaches(pose, reach))
  }

  claim every axis in 0..3 {
    if @is_endless(axis) and from.is_endless(axis) { result.is_endless(axis) }
  }

  var patches = List<Patch>()
  for at, part in @patches {
    invariant every pose: Point {
      patch.any_has(patches, pose)
        == (patch.any_has(@patches[..at], pose) and from.reaches(pose, reach))
    }

    spec before = patches
    for next, source in from.patches {
      invariant is_shaped_like(patches, self, from)
      invariant every pose: Point {
        patch.any_has(patches, pose)
          == (patch.any_has(before, pose)
            or (part.has(pose)
              and any done in from.patches[..next] { done.has_in_reach(pose, reach) }))
      }

      part.add_in_reach(source, reach, edit patches)
    }
  }

  PoseSet { solutions: @solutions, patches }
}

// Whether no axis has to move more than its step to get here from `from`, with a flip or without.
pub fn PoseSet.comes_within(self, from: PoseSet, steps: Steps) -> Bool {
  proved require angles.are_steps(steps)
  claim result == any a: Point {
    any b: Point { from.has(a) and @has(b) and angles.are_within(a, b, steps) }
  }

  @patches.any(part => from.patches.any(source => part.comes_within(source, steps)))
}

// Adds the poses of `other`, which is for the same sample and limits. Returns whether any was new.
pub fn PoseSet.add_all(edit self, other: PoseSet) -> Bool {
  require @solutions == other.solutions
  claim every axis in 0..3 {
    if (old self).is_endless(axis) and other.is_endless(axis) { @is_endless(axis) }
  }

  var has_grown = false
  for part in other.patches {
    if part.is_covered_by(@patches) { continue }
    patch.add(edit @patches, part)
    has_grown = true
  }

  has_grown
}

// Whether it has every pose of `other`, which is for the same sample and limits.
pub fn PoseSet.covers(self, other: PoseSet) -> Bool {
  require @solutions == other.solutions

  other.patches.all(part => part.is_covered_by(@patches))
}

// Moves every pose. They may then give another orientation, so they're only of use to measure from.
pub fn PoseSet.shifted(self, by: Pose) -> PoseSet {
  patches = @patches.map(part => {
    Patch { ..part, base: [part.base[0] + by[0], part.base[1] + by[1], part.base[2] + by[2]] }
  })

  PoseSet { solutions: @solutions, patches }
}

// Returns the set that holds just `pose`, which has to be one of this set's.
pub fn PoseSet.only(self, pose: Pose) -> PoseSet {
  claim identical(result.solutions, @solutions)
  claim every other: Point { result.has(other) == (other == point(pose)) }

  PoseSet { solutions: @solutions, patches: [Patch.of(pose, @solutions.slope)] }
}

pub spec fn is_inside(limits: Limits, pose: Point) -> Bool {
  allows(limits[0], pose.first) and allows(limits[1], pose.middle) and allows(limits[2], pose.third)
}

// They allow no pose that the others don't, and leave the same axes endless.
pub spec fn are_tighter(limits: Limits, others: Limits) -> Bool {
  every axis in 0..3 {
    if others[axis] is some(wider) {
      limits[axis] is some(span) and wider.covers(span)
    } else {
      limits[axis] is none
    }
  }
}

pub spec fn PoseSet.has(self, pose: Point) -> Bool { patch.any_has(@patches, pose) }

// It has the pose, which is within half a turn of `target` on each endless axis.
pub spec fn PoseSet.has_within_half_turn(self, pose: Pose, target: Pose) -> Bool {
  @has(point(pose)) and every axis in 0..3 {
    if @is_endless(axis) { (pose[axis] - target[axis]).abs() <= half_turn }
  }
}

// It's for the same sample as `whole`, and has only poses that that has.
pub spec fn PoseSet.is_part_of(self, whole: PoseSet) -> Bool {
  identical(@solutions, whole.solutions) and every pose: Point {
    if @has(pose) { whole.has(pose) }
  }
}

// This is the set that `within` gives.
pub spec fn PoseSet.is_all_within(self, limits: Limits) -> Bool {
  (every pose: Point {
    @has(pose) == (@solutions.has(pose) and is_inside(limits, pose))
  })
    and every axis in 0..3 {
      if limits[axis] is none { @is_endless(axis) }
    }
}

// This is the set that `parked` gives.
pub spec fn PoseSet.is_parked(self, at: Pose, limits: Limits) -> Bool {
  (every pose: Point {
    @has(pose)
      == (is_same_angle(pose.first, at[0], limits[0])
        and is_same_angle(pose.middle, at[1], limits[1])
        and is_same_angle(pose.third, at[2], limits[2]))
  })
    and every axis in 0..3 {
      if limits[axis] is none { @is_endless(axis) }
    }
}

pub spec fn is_same_angle(a: Int, b: Int, limit: Span?) -> Bool {
  if limit is none { angles.is_whole_turns(a - b) } else { a == b }
}

// Whether one of these poses is a step from `pose`, which is one of `to`.
pub spec fn PoseSet.steps_to(self, to: Solutions, pose: Point, steps: Steps) -> Bool {
  any other: Point { @has(other) and is_step(@solutions, other, to, pose, steps) }
}

pub spec fn PoseSet.reaches(self, pose: Point, reach: Reach) -> Bool {
  any other: Point { @has(other) and are_in_reach(other, pose, reach) }
}

// Whether every pose may add any number of whole turns on this axis.
pub spec fn PoseSet.is_endless(self, axis: Int) -> Bool { patch.are_endless(@patches, axis) }
