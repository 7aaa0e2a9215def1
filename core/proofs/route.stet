// Lemmas about routes.

part of route

spec fn are_narrowed(choices: [PoseSet], before: [PoseSet]) -> Bool {
  choices.size == before.size
    and (every at, choice in choices { is_narrowed(choice, before[at]) })
    and every axis in 0..3 {
      if is_endless(before, axis) { is_endless(choices, axis) }
    }
}

spec fn is_narrowed(choice: PoseSet, before: PoseSet) -> Bool {
  identical(choice.solutions, before.solutions) and every pose: Point {
    if choice.has(pose) { before.has(pose) }
  }
}

spec fn flips_between(flips: [Int], start: Int, end: Int) -> Bool {
  any flip in flips { start < flip <= end }
}

// Another route has to flip by `end`, and `chance` is the last time that it may.
proof fn last_chance_is_best(
  flips: [Int],
  blocked: [Int],
  other: Route,
  may_flip: [Bool],
  start: Int,
  chance: Int,
  end: Int,
) {
  require 0 <= start < chance <= end < may_flip.size
  require every at in chance + 1..=end { not may_flip[at] }
  require every flip in flips { flip <= start }
  claim if are_ascending(other.flips)
      and flips_between(other.flips, start, end)
      and beats(flips, blocked, other, may_flip) {
    beats(flips + [chance], blocked, other, may_flip)
  }

  if are_ascending(other.flips)
      and are_allowed(other.flips, may_flip)
      and are_no_worse(flips, other.flips) {
    if other.flips.find_where(flip => start < flip <= end) is some(next) {
      prove next >= flips.size
      prove other.flips[flips.size] <= other.flips[next] <= chance
    }
  }
}
