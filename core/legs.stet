// Walks many sets of poses back through the track at once. Wide limits can leave a set for each of
// hundreds of pauses, and taking every one through every sample would take minutes.

import ./angles { Pose, degree, half_turn, quarter_turn, turn }
import ./pace { Pace, Reach }
import ./pauses { walk }
import ./poses { PoseSet }
import ./solutions { Solutions }
import ./span { Span }

// Some moves that can be taken as one, back to the sample `start`. If there were no limits, steps
// would lead from a pose to just those that are within `reach` of it, once it's moved by `shift`.
data Leg { start: Int, shift: Pose, reach: Reach }

// Returns what `walk` would for each set, from one sample to an earlier one.
pub fn walk_back(
  take sets: List<PoseSet>,
  from: Int,
  to: Int,
  choices: [PoseSet],
  pace: Pace,
) -> List<PoseSet> {
  // A leg takes two walks of its own.
  if sets.size <= 2 { return sets.map(set => walk(set, from, to, choices, pace)) }

  var at = from
  while at > to {
    leg = if choices[at].solutions.is_at_lock {
      leg_at_lock(at, to, choices, pace)
    } else {
      leg_off_lock(at, to, choices)
    }

    if leg.start >= at - 1 {
      for edit set in sets { set = choices[at - 1].near(set, pace.steps(at)) }
      at -= 1
      continue
    }

    // The limits only decide which poses can set out, and which can be arrived at.
    can_leave = walk(choices[leg.start], leg.start, at, choices, pace)
    can_arrive = walk(choices[at], at, leg.start, choices, pace)
    for edit set in sets {
      set = can_arrive.in_reach(set.in_reach(can_leave, [0, 0, 0]).shifted(leg.shift), leg.reach)
    }

    at = leg.start
  }

  sets
}

// Off the lock, a sample's poses are at least half a turn apart. So until the track has gone a
// quarter of a turn, each pose leads to the only one that's so near.
fn leg_off_lock(from: Int, to: Int, choices: [PoseSet]) -> Leg {
  var start = from, gone = 0
  while start > to and not choices[start - 1].solutions.is_at_lock {
    (here, next) = (choices[start].solutions, choices[start - 1].solutions)
    move = min(
      angles.pose_separation(here.principal, next.principal),
      angles.pose_separation(here.principal, next.mirror(next.principal)),
    )

    if gone + move >= quarter_turn { break }
    gone += move
    start -= 1
  }

  Leg { start, shift: [0, 0, 0], reach: [gone, gone, gone] }
}

// At lock each move allows the first axis a span of slides, and those add up. The third axis
// follows it, and takes the track's own spin. The sum stays under a turn, so that it can't be taken
// for one. The middle axis keeps to its side of the lock, unless some move lets it cross.
fn leg_at_lock(from: Int, to: Int, choices: [PoseSet], pace: Pace) -> Leg {
  first = choices[from].solutions
  var start = from, slides = Span.point(0), spin = 0, can_cross = false
  while start > to {
    (here, next) = (choices[start].solutions, choices[start - 1].solutions)
    steps = angles.capped(pace.steps(start), half_turn)
    if not next.is_at_lock or next.lock_angle != here.lock_angle { break }

    // The spin has to go only one way around.
    if steps[0] + steps[2] >= half_turn { break }
    turned = (level(next) - level(here) + half_turn).floor_mod(turn) - half_turn
    allowed = Span.point(0)
      .widened(steps[0])
      .intersection(Span.point(-turned).widened(steps[2]).times(first.slope))
    sum = slides.plus(allowed)
    if allowed.is_empty() or sum.high - sum.low > turn - degree { break }
    slides = sum
    spin += turned
    can_cross = can_cross or here.clearance() + next.clearance() <= steps[1]
    start -= 1
  }

  // If the span has no middle, the first axis's reach ends it above, and the third's below.
  half = (slides.high - slides.low).ceil_div(2)
  shift = [slides.high - half, 0, spin + first.slope * (slides.low + half)]
  (near, far) = (first.clearance(), choices[start].solutions.clearance())
  Leg { start, shift, reach: [half, if can_cross { near + far } else { (near - far).abs() }, half] }
}

// Returns the third axis's angle if the first slides to 0.
fn level(locked: Solutions) -> Int { locked.principal[2] - locked.slope * locked.principal[0] }
