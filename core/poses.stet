// Sets of poses that all give one sample's orientation.

import ./angles { Pose, half_turn, turn }
import ./patch { Patch, turns_into }
import ./solutions { Solutions }
import ./span { Span }

// The angles that each axis can reach, or none for an axis that turns without end.
pub type Limits = [Span?; 3]

// No patch is empty.
pub type PoseSet { pub readonly solutions: Solutions, patches: List<Patch> }

// Returns all the solutions that are within the limits.
pub fn PoseSet.within(solutions: Solutions, limits: Limits) -> PoseSet {
  var patches = List<Patch>()
  for base in [solutions.principal, solutions.mirror(solutions.principal)] {
    slides = if solutions.is_locked { arcs(base, solutions.slope, limits) } else { [Span.point(0)] }
    for slide in slides {
      var part = Patch { base, slope: solutions.slope, slide, turns: [none, none, none] }
      for axis, angle in part.slid(slide.low) {
        part.turns[axis] = limits[axis].map(range => turns_into(range, angle))
      }

      if not part.is_empty() { patches.push(part) }
    }

    // Exactly at lock, the mirror is only a slide of half a turn.
    if solutions.clearance() == 0 { break }
  }

  PoseSet { solutions, patches }
}

// Cuts one full turn of slide wherever an outer axis crosses a limit, so that the same whole turns
// are allowed all along each arc.
fn arcs(base: Pose, slope: Int, limits: Limits) -> List<Span> {
  var cuts: List<Int> = [0, turn]
  for (axis, sign) in [(0, 1), (2, slope)] {
    range = limits[axis] else continue
    inside = range.shifted(-base[axis]).times(sign)
    cuts.extend([inside.low.floor_mod(turn), (inside.high + 1).floor_mod(turn)])
  }

  cuts.sort()
  cuts.dedup()
  List.filled_by(cuts.size - 1, i => Span { low: cuts[i], high: cuts[i + 1] - 1 })
}

pub fn PoseSet.is_empty(self) -> Bool { @patches.is_empty() }

// Returns a pose that the motors can reach from `target` with little movement.
pub fn PoseSet.nearest(self, target: Pose) -> Pose? {
  candidates = @patches.map(part => part.nearest(target))
  try candidates.min_by(pose => {
    moves = [(pose[0] - target[0]).abs(), (pose[1] - target[1]).abs(), (pose[2] - target[2]).abs()]
    (moves.sum(), moves[2])
  })
}

// Returns the poses that the gimbal can reach without a flip from some pose of `from`. That works
// the same both forward and backward in time.
pub fn PoseSet.near(self, from: PoseSet, max_step: Int) -> PoseSet {
  // Flips have to be told from steps even if the maximum step is large enough to hide one. So no
  // step goes the long way around, or to the further of two solutions.
  step = min(max_step, half_turn)
  are_solutions_distinct = not @solutions.is_locked and not from.solutions.is_locked

  var patches = List<Patch>()
  for part in @patches {
    for source in from.patches {
      if are_solutions_distinct and @solutions.is_switch(source.base, part.base) { continue }
      part.add_near(source, step, edit patches)
    }
  }

  PoseSet { solutions: @solutions, patches }
}

// Returns the set that holds just `pose`, which has to be one of this set's.
pub fn PoseSet.only(self, pose: Pose) -> PoseSet {
  PoseSet { solutions: @solutions, patches: [Patch.of(pose)] }
}
