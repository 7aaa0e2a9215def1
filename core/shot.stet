// A shot as the search sees it, which is a set of poses to choose from for each sample.

import ./angles { Point }
import ./pace { Pace }
import ./poses { PoseSet }
import ./solutions { is_step }

// Whether the gimbal can go from `a` to `b` without a flip, as it arrives at this sample.
pub spec fn is_step_to(choices: [PoseSet], sample: Int, a: Point, b: Point, pace: Pace) -> Bool {
  0 < sample < choices.size
    and is_step(
      choices[sample - 1].solutions,
      a,
      choices[sample].solutions,
      b,
      pace.steps_to(sample),
    )
}

// Every sample has a pose, and they're all for one axis order, whose locks are half a turn apart.
pub spec fn are_usable(choices: [PoseSet]) -> Bool {
  (every choice in choices { has_a_pose(choice) }) and every at in 1..choices.size {
    solutions.share_locks(choices[at - 1].solutions, choices[at].solutions)
  }
}

pub spec fn has_a_pose(choice: PoseSet) -> Bool {
  any pose: Point { choice.has(pose) }
}

// They're for the same samples, whichever of those samples' poses they have.
pub spec fn are_alike(choices: [PoseSet], others: [PoseSet]) -> Bool {
  choices.size == others.size
    and every at, choice in choices { identical(choice.solutions, others[at].solutions) }
}

pub spec fn is_endless(choices: [PoseSet], axis: Int) -> Bool {
  every choice in choices { choice.is_endless(axis) }
}
