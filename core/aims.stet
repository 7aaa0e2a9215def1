// Goes backward through the track, to learn where the gimbal has to be to go through the lock
// later.

import ./angles { quarter_turn }
import ./pace { Pace, longest_reach }
import ./poses { PoseSet }
import ./route { Arrival, is_endless_like }
import ./stays { Stay }

pub data Aims {
  // The poses to prefer at the first sample, and at the end of a flip or a stay.
  poses: Map<Int, PoseSet> = Map(),

  // The number of each stay in which some pose can go through with the track, by its first sample.
  passable: Map<Int, Int> = Map(),
}

// What the search has settled. `choices` has no dead ends.
pub data Course { choices: [PoseSet], arrivals: [Arrival], pace: read Pace }

// How well the gimbal follows the track through a stay, from best to worst.
type Fit =
  | close       // It begins near the track's own angles, and is always on their side of the lock.
  | straight    // It ends in line with where it began.
  | roundabout  // The outer axes may have to run half a turn, or more.

// If the gimbal can't go through in every stay, an earlier one comes before a later one.
pub fn find(all_stays: [Stay], course: Course) -> Aims {
  claim result.suit(course.choices)

  var aims = Aims {}
  for i, stay in reverse all_stays {
    before = if i == 0 { 0 } else { all_stays[i - 1].samples.high }
    ahead: List<PoseSet> = if aims.poses.get(stay.samples.high) is some(aim) { [aim] } else { [] }
    if stay.goes_through()
        and aims.go_through(stay, ahead + [course.choices[stay.samples.high]], before, course) {
      aims.passable[stay.samples.low] = i
    } else if ahead is [goal] {
      aims.pass_by(stay, goal, before, course)
    }
  }

  aims
}

// Adds the aims from the sample `before` up to this stay, for the best way through it to one of the
// `goals`. Returns whether there's any.
fn Aims.go_through(edit self, stay: Stay, goals: [PoseSet], before: Int, course: Course) -> Bool {
  proved require @suit(course.choices)
    and every goal in goals { is_endless_like(goal, course.choices) }
  claim @suit(course.choices)

  for fit in Fit.all {
    for goal in goals {
      var entries = course.entries(stay, goal, false, fit)
      _ = entries.add_all(course.entries(stay, goal, true, fit))
      if @lead_in(entries, stay.samples.low, before, course) { return true }
    }
  }

  false
}

// Adds the same for a stay in which the gimbal needn't go through, on the way to one where it does.
fn Aims.pass_by(edit self, stay: Stay, goal: PoseSet, before: Int, course: Course) {
  proved require @suit(course.choices) and is_endless_like(goal, course.choices)
  claim @suit(course.choices)

  (low, high) = (stay.samples.low, stay.samples.high)
  var entries = copy goal
  for at in reverse low..high { entries = course.step_back(entries, at) }
  if @lead_in(course.in_line(entries, low, goal, high), low, before, course) { return }
  _ = @lead_in(entries, low, before, course)
}

// Walks these poses back from one sample to an earlier one, and notes the aims on the way. Returns
// whether anything leads to them.
fn Aims.lead_in(edit self, take goal: PoseSet, from: Int, to: Int, course: Course) -> Bool {
  proved require @suit(course.choices) and is_endless_like(goal, course.choices)
  claim @suit(course.choices)

  var at = from, left = goal
  while not left.is_empty() {
    invariant @suit(course.choices) and is_endless_like(left, course.choices)

    if left.covers(course.choices[at]) {
      _ = @poses.swap_remove(at)
      return true
    }

    if at == to or course.arrivals[at] is :flip(_) { @poses[at] = left }
    if at == to { return true }
    if course.arrivals[at] is :flip(start) {
      if course.pace.speeds is none { return true }  // Such a flip may start from any pose.
      left = course.choices[start].in_reach(left, course.pace.reach(start, at))
      at = start
    } else {
      at -= 1
      left = course.step_back(left, at)
    }
  }

  false
}

// Returns the poses that can begin a stay and go through it to `goal`, in one of its two solutions.
fn Course.entries(self, stay: Stay, goal: PoseSet, is_mirrored: Bool, fit: Fit) -> PoseSet {
  claim if is_endless_like(goal, @choices) { is_endless_like(result, @choices) }

  (low, high) = (stay.samples.low, stay.samples.high)
  exits = stay.on_side(goal, high, is_mirrored)
  var wanted = stay.entering(@choices[low], is_mirrored, fit is :close)
  if fit is not :roundabout { wanted = @in_line(wanted, low, exits, high) }
  if wanted.is_empty() { return wanted }  // That saves a walk, and a stay may last an hour.

  var left = exits
  for at in reverse low..high {
    left = if fit is :close {
      stay.on_side(@choices[at], at, is_mirrored).near(left, @pace.steps(at + 1))
    } else {
      @step_back(left, at)
    }
  }

  wanted.among(left)
}

// Returns this sample's poses from which a step leads to one of the next sample's that are `ahead`.
pub fn Course.step_back(self, ahead: PoseSet, sample: Int) -> PoseSet {
  if ahead == @choices[sample + 1] { return @choices[sample] }
  @choices[sample].near(ahead, @pace.steps(sample + 1))
}

// Returns the `poses` of one sample that are in line with some of the `others`, in the same stay.
// Once the first axis has taken the spin, neither outer axis has over a quarter of a turn to go.
pub fn Course.in_line(self, poses: PoseSet, at: Int, others: PoseSet, other_at: Int) -> PoseSet {
  spun = others.shifted([stays.spin(other_at, at, @choices), 0, 0])
  poses.in_reach(spun, [quarter_turn, longest_reach, quarter_turn])
}

pub spec fn Aims.suit(self, choices: [PoseSet]) -> Bool {
  every _, aim in @poses { is_endless_like(aim, choices) }
}
