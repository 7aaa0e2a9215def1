// Lemmas about routes.

part of route

spec fn are_narrowed(choices: [PoseSet], before: [PoseSet]) -> Bool {
  choices.size == before.size
    and (every at, choice in choices { choice.is_part_of(before[at]) })
    and every axis in 0..3 {
      if is_endless(before, axis) { is_endless(choices, axis) }
    }
}

spec fn leads_on(from: PoseSet, to: PoseSet, steps: angles.Steps) -> Bool {
  every pose: Point {
    if from.has(pose) { to.steps_to(from.solutions, pose, steps) }
  }
}
