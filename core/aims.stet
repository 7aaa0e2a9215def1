// Finds the aims, which are the poses from which the gimbal can go through the lock later. It goes
// backward through the track, a stay at a time.

import ./course { Course }
import ./poses { PoseSet }
import ./stays { Stay }

pub data Aims {
  // The aims for the first sample, and for the end of each flip or stay. A sample is left out if
  // it has none, or if any of its poses will do.
  poses: Map<Int, PoseSet> = Map(),

  // The number of each stay in which some pose can go through with the track, by its first sample.
  passable: Map<Int, Int> = Map(),
}

// How well the gimbal follows the track through a stay, from best to worst.
type Fit =
  | close       // It begins near the track's own angles, and is always on their side of the lock.
  | straight    // It ends in line with where it began.
  | roundabout  // The outer axes may have to run half a turn, or more.

// If the gimbal can't go through in every stay, an earlier one comes before a later one.
pub fn find(all_stays: [Stay], course: Course) -> Aims {
  claim result.suit(course)

  var aims = Aims {}
  for i, stay in reverse all_stays {
    before = if i == 0 { 0 } else { all_stays[i - 1].samples.high }
    ahead: List<PoseSet> = if aims.poses.get(stay.samples.high) is some(aim) { [aim] } else { [] }
    if stay.goes_through()
        and aims.go_through(stay, ahead + [course.poses(stay.samples.high)], before, course) {
      aims.passable[stay.samples.low] = i
    } else if ahead is [goal] {
      aims.pass_by(stay, goal, before, course)
    }
  }

  aims
}

// Whether the pose for this sample has a bearing on going through the lock.
pub fn Aims.bear_on(self, sample: Int) -> Bool { @poses.has(sample) or @passable.has(sample) }

// Adds the aims from the sample `before` up to this stay, for the best way through it to one of the
// `goals`. Returns whether there's any.
fn Aims.go_through(edit self, stay: Stay, goals: [PoseSet], before: Int, course: Course) -> Bool {
  proved require @suit(course) and every goal in goals { course.keeps_endless(goal) }
  claim @suit(course)

  for fit in Fit.all {
    for goal in goals {
      var entries = entries_to(goal, stay, false, fit, course)
      _ = entries.add_all(entries_to(goal, stay, true, fit, course))
      if @lead_in(entries, stay.samples.low, before, course) { return true }
    }
  }

  false
}

// Adds the same for a stay in which the gimbal needn't go through, on the way to one where it does.
fn Aims.pass_by(edit self, stay: Stay, goal: PoseSet, before: Int, course: Course) {
  proved require @suit(course) and course.keeps_endless(goal)
  claim @suit(course)

  (low, high) = (stay.samples.low, stay.samples.high)
  entries = course.leading_to(goal, high, low)
  if @lead_in(stays.in_line(entries, low, goal, high, course), low, before, course) { return }
  _ = @lead_in(entries, low, before, course)
}

// Walks these poses back from one sample to an earlier one, and notes the aims on the way. Returns
// whether anything leads to them.
fn Aims.lead_in(edit self, take goal: PoseSet, from: Int, to: Int, course: Course) -> Bool {
  proved require @suit(course) and course.keeps_endless(goal)
  claim @suit(course)

  leading = course.walk_back(goal, from, to, (at, poses) => {
    invariant @suit(course)

    is_every_pose = poses.covers(course.poses(at))
    if is_every_pose {
      _ = @poses.swap_remove(at)
    } else if at == to or course.arrivals[at] is :flip(_) {
      @poses[at] = poses
    }

    is_every_pose
  })

  not leading.is_empty()
}

// Returns the poses that can begin a stay and go through it to `goal`, in one of its two solutions.
fn entries_to(goal: PoseSet, stay: Stay, is_mirrored: Bool, fit: Fit, course: Course) -> PoseSet {
  claim if course.keeps_endless(goal) { course.keeps_endless(result) }

  (low, high) = (stay.samples.low, stay.samples.high)
  exits = stay.on_side(goal, high, is_mirrored)
  var wanted = stay.entering(course.poses(low), is_mirrored, fit is :close)
  if fit is not :roundabout { wanted = stays.in_line(wanted, low, exits, high, course) }
  if wanted.is_empty() { return wanted }  // That saves a walk, and a stay may last an hour.

  if fit is not :close { return wanted.among(course.leading_to(exits, high, low)) }
  wanted.among(course.walk_back(exits, high, low, (_, _) => false, stay.sides(is_mirrored, course)))
}

pub spec fn Aims.suit(self, course: Course) -> Bool {
  every _, aim in @poses { course.keeps_endless(aim) }
}
