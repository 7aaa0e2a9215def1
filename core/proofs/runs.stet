// Lemmas about runs of steps.

part of runs

// A pose for each sample from `start` on.
spec data Run { start: Int, poses: List<Point> }

spec fn Run.arrives(self, choices: [PoseSet], at: Int, pose: Point, pace: Pace) -> Bool {
  0 <= @start <= at < choices.size
    and @poses.size == at - @start + 1
    and @poses[at - @start] == pose
    and (every i, visited in @poses { choices[@start + i].has(visited) })
    and every i in 1..@poses.size {
      is_step_to(choices, @start + i, @poses[i - 1], @poses[i], pace)
    }
}

// Steps lead from some pose at `start` to this one at `at`.
spec fn can_reach(choices: [PoseSet], start: Int, at: Int, pose: Point, pace: Pace) -> Bool {
  opaque
  any run: Run { run.start == start and run.arrives(choices, at, pose, pace) }
}

proof fn reach_start(choices: [PoseSet], start: Int, pose: Point, pace: Pace) {
  require 0 <= start < choices.size
  claim if choices[start].has(pose) { can_reach(choices, start, start, pose, pace) }

  prove if choices[start].has(pose) {
    Run { start, poses: [pose] }.arrives(choices, start, pose, pace)
  }
}

proof fn reach_next(choices: [PoseSet], start: Int, at: Int, from: Point, to: Point, pace: Pace) {
  claim if can_reach(choices, start, at - 1, from, pace)
      and is_step_to(choices, at, from, to, pace)
      and choices[at].has(to) {
    can_reach(choices, start, at, to, pace)
  }

  if is_step_to(choices, at, from, to, pace) and choices[at].has(to) {
    prove every run: Run {
      if run.arrives(choices, at - 1, from, pace) {
        Run { start: run.start, poses: run.poses + [to] }.arrives(choices, at, to, pace)
      }
    }
  }
}

proof fn reach_back(choices: [PoseSet], start: Int, at: Int, pose: Point, pace: Pace) {
  require 0 <= start < at < choices.size
  claim if can_reach(choices, start, at, pose, pace) {
    any before: Point {
      choices[at - 1].has(before)
        and can_reach(choices, start, at - 1, before, pace)
        and is_step_to(choices, at, before, pose, pace)
    }
  }

  prove every run: Run {
    if run.start == start and run.arrives(choices, at, pose, pace) {
      before = run.poses[at - 1 - start]
      choices[at - 1].has(before)
        and can_reach(choices, start, at - 1, before, pace)
        and is_step_to(choices, at, before, pose, pace)
    }
  } by {
    before = run.poses[at - 1 - start]
    prove Run { start, poses: run.poses[..at - start] }.arrives(choices, at - 1, before, pace)
  }
}

spec fn is_run(choices: [PoseSet], start: Int, end: Int, pace: Pace) -> Bool {
  any pose: Point { can_reach(choices, start, end, pose, pace) }
}

// The last flip up to this sample, or else the first sample.
spec fn run_start(flips: [Int], at: Int) -> Int {
  claim if at >= 0 {
    0 <= result <= at
      and (result == 0 or flips.has(result))
      and not flips_between(flips, result, at)
  }

  if at <= 0 or flips.has(at) { at } else { run_start(flips, at - 1) }
}

// What's left of a sample's poses still has one that can be reached from the start of its run.
pub spec fn is_alive(left: PoseSet, choices: [PoseSet], flips: [Int], at: Int, pace: Pace) -> Bool {
  any pose: Point {
    left.has(pose) and can_reach(choices, run_start(flips, at), at, pose, pace)
  }
}

pub proof fn starts_alive(choices: [PoseSet], flips: [Int], at: Int, pace: Pace) {
  require 0 <= at < choices.size, runs_through(choices, flips, choices.size, pace)
  claim is_alive(choices[at], choices, flips, at, pace)
}

pub proof fn stays_alive(
  before: PoseSet,
  after: PoseSet,
  choices: [PoseSet],
  flips: [Int],
  at: Int,
  pace: Pace,
) {
  require 0 < at < choices.size, not flips.has(at), are_usable(choices)
  require identical(after.solutions, choices[at].solutions),
    is_alive(after, choices, flips, at, pace)
  require every pose: Point {
    if choices[at - 1].has(pose)
        and after.steps_to(choices[at - 1].solutions, pose, pace.steps_to(at)) {
      before.has(pose)
    }
  }

  claim is_alive(before, choices, flips, at - 1, pace)

  start = run_start(flips, at)
  prove every a: Point {
    every b: Point {
      if choices[at - 1].has(a) and after.has(b) and is_step_to(choices, at, a, b, pace) {
        before.has(a)
      }
    }
  } by {
    solutions.step_reverses(choices[at - 1].solutions, a, after.solutions, b, pace.steps_to(at))
  }

  prove every b: Point {
    if after.has(b) and can_reach(choices, start, at, b, pace) {
      is_alive(before, choices, flips, at - 1, pace)
    }
  } by {
    reach_back(choices, start, at, b, pace)
  }
}

// A run depends only on which poses each sample has, and not on how they're held.
pub proof fn runs_through_same(before: [PoseSet], after: [PoseSet], flips: [Int], pace: Pace) {
  require are_alike(after, before), runs_through(before, flips, before.size, pace)
  require every at, choice in before {
    every pose: Point {
      if choice.has(pose) { after[at].has(pose) }
    }
  }

  claim runs_through(after, flips, after.size, pace)

  prove every start: Int {
    every at: Int {
      every pose: Point {
        if can_reach(before, start, at, pose, pace) { can_reach(after, start, at, pose, pace) }
      }
    }
  }
}
