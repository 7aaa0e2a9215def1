// Lemmas about changing solution.

part of solutions

spec fn are_turns_apart(a: Point, b: Point) -> Bool {
  is_whole_turns(a.first - b.first)
    and is_whole_turns(a.middle - b.middle)
    and is_whole_turns(a.third - b.third)
}

pub proof fn turns_dont_switch(to: Solutions, a: Point, a_base: Point, b: Point, b_base: Point) {
  require are_turns_apart(a, a_base), are_turns_apart(b, b_base)
  claim to.switches(a, b) == to.switches(a_base, b_base)

  unfold to.switches(a, b)
  unfold to.switches(a_base, b_base)
  turns_keep_distance(a, a_base, b, b_base)
  turns_keep_distance(a, a_base, to.mirrored(b), to.mirrored(b_base))
}

proof fn turns_keep_distance(a: Point, a_base: Point, b: Point, b_base: Point) {
  require are_turns_apart(a, a_base), are_turns_apart(b, b_base)
  claim angles.distance(a, b) == angles.distance(a_base, b_base)

  same_way(b.first - a.first, b_base.first - a_base.first)
  same_way(b.middle - a.middle, b_base.middle - a_base.middle)
  same_way(b.third - a.third, b_base.third - a_base.third)
}

proof fn same_way(a: Int, b: Int) {
  require is_whole_turns(a - b) or is_whole_turns(a + b)
  claim angles.shorter_way(a) == angles.shorter_way(b)
}

// A step is a step in either direction, so the search may go backward in time.
pub proof fn step_reverses(from: Solutions, a: Point, to: Solutions, b: Point, max_step: Int) {
  claim if share_locks(from, to) {
    is_step(from, a, to, b, max_step) == is_step(to, b, from, a, max_step)
  }

  if share_locks(from, to) {
    unfold to.switches(a, b)
    unfold from.switches(b, a)
    (a_mirror, b_mirror) = (from.mirrored(a), to.mirrored(b))
    same_way(b_mirror.first - a.first, a_mirror.first - b.first)
    same_way(b_mirror.middle - a.middle, a_mirror.middle - b.middle)
    same_way(b_mirror.third - a.third, a_mirror.third - b.third)
    prove angles.distance(a, b_mirror) == angles.distance(b, a_mirror)
    prove angles.distance(a, b) == angles.distance(b, a)
  }
}
