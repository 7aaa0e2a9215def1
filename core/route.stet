// Chooses one pose for each sample, with as few flips as possible. A flip is known by the sample
// that it arrives at.

import ./angles { Pose }
import ./poses { PoseSet }

const home: Pose = [0, 0, 0]

// `blocked` has the samples that can only be reached by a flip that isn't allowed.
pub data Schedule { flips: List<Int>, blocked: List<Int> }

// Follows all the possible poses until none is left, and then goes back to the last chance to flip.
// A flip may end on any pose, so no earlier one could have got further. Each sample is visited at
// most twice.
pub fn schedule(choices: [PoseSet], may_flip: [Bool], max_step: Int) -> Schedule {
  proved require max_step >= 0
  require may_flip.size == choices.size
  claim every flip in result.flips { 0 < flip < choices.size and may_flip[flip] }
  claim every sample in result.blocked { 0 < sample < choices.size and not may_flip[sample] }
  claim every i in 1..result.blocked.size { result.blocked[i - 1] < result.blocked[i] }

  var flips = List<Int>(), blocked = List<Int>()
  var start = 0
  while start < choices.size {
    end = run_end(choices, start, max_step)
    if end == choices.size { break }
    if may_flip[start + 1..=end].find_last_where(allowed => allowed) is some(offset) {
      start += 1 + offset
      flips.push(start)
    } else {
      // The search carries on, so that one report can name every window that's in trouble.
      start = end
      blocked.push(end)
    }
  }

  Schedule { flips, blocked }
}

// Returns the first sample that can't be reached from `start` without a flip, or the number of
// samples if all can be.
fn run_end(choices: [PoseSet], start: Int, max_step: Int) -> Int {
  proved require max_step >= 0
  claim start < result <= choices.size

  var reach = choices[start]
  for at in start + 1..choices.size {
    reach = choices[at].near(reach, max_step)
    if reach.is_empty() { return at }
  }

  choices.size
}

// Returns a pose for each sample, given the flips of a schedule in which nothing is blocked.
// It narrows `choices` in place, since a copy would double a long track's memory.
pub fn follow(edit choices: List<PoseSet>, flips: [Int], max_step: Int) -> List<Pose> {
  proved require max_step >= 0
  claim result.size == choices.size and choices.size == old choices.size

  var is_flip = List.filled(choices.size, false)
  for flip in flips { is_flip[flip] = true }

  // Dead ends are dropped first, so that any pose that's left will last until the next flip.
  for at in reverse 1..choices.size {
    if not is_flip[at] {
      choices[at - 1] = choices[at - 1].near(choices[at], max_step)
    }
  }

  var route = List<Pose>(), pose = home
  for at, choice in choices {
    next = if at == 0 or is_flip[at] {
      choice.nearest(pose)
    } else {
      choice.near(choices[at - 1].only(pose), max_step).nearest(pose)
    }

    pose = next else panic("the schedule found a way through")
    route.push(pose)
  }

  route
}
