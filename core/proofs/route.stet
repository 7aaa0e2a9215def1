// Lemmas about routes.

part of route

spec fn are_narrowed(choices: [PoseSet], before: [PoseSet]) -> Bool {
  choices.size == before.size
    and (every at, choice in choices { is_narrowed(choice, before[at]) })
    and every axis in 0..3 {
      if is_endless(before, axis) { is_endless(choices, axis) }
    }
}

spec fn is_narrowed(choice: PoseSet, before: PoseSet) -> Bool {
  identical(choice.solutions, before.solutions) and every pose: Point {
    if choice.has(pose) { before.has(pose) }
  }
}
