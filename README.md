# gimbal

A Stet package that turns a camera's orientation track into motor angles for a three-axis gimbal, and schedules flips so that none happens while the camera is recording.

Add it to your project with `stet add PATH/TO/THIS/FOLDER camera/gimbal`.

```stet
import camera/gimbal { Gimbal, Sample, Window }

fn main() {
  drone = Gimbal {
    order: :zyx,  // Pan, then tilt, then roll.
    travel: [:endless, :between(-120, 30), :between(-200, 200)],
    max_step: 15,
  }

  // The camera tilts down, passes under the drone and looks back.
  track = List.filled_by(9, at => {
    Sample.from_degrees(250 * at, :zyx, 0.0, -45.0 - 12.5 * F64(at), 0.0)
  })

  made = gimbal.plan(track, drone, [Window { start_ms: 900, end_ms: 2100 }])
  for flip in made.flips { Console.print("flip from {flip.start_ms} to {flip.end_ms} ms") }
  Console.print("the last tilt is {made.angles[8][1]}")
}
```

This prints `flip from 500 to 750 ms` and `the last tilt is -35.000000`. If the window starts at 0 instead, `plan` fails with "the window from 0 to 2100 ms needs a flip by sample 7, 30° from the lock at -90°". demo/main.stet prints a whole plan, and handles that failure.

## What you give it
- **A track** of `Sample { time_ms, orientation }`, in order of time. An orientation is a quaternion from `extra/space`, relative to the gimbal's mount.
- **A gimbal,** with any of the twelve axis orders, from the mount inward. Angles are `Degrees`, which are exact to six places. Near gimbal lock the camera may point up to `lock_tolerance` off the track, which is 0.001° unless you set it. A larger one lets a track that just misses the lock go through without a flip. Wherever the gimbal can go on following the track exactly with its third axis still, and with the same flips, it does so whatever the tolerance. See "Through the lock" below for a track that rolls there, or just misses.
  - An angle that's past a limit by 0.001° or less counts as within it, and the plan gives the limit itself. The camera may point that much further off the track for each such axis.
  - That covers a track of 32-bit floats that rests on a limit or has a fixed axis, if it's at least 0.4° from the lock. Nearer than that, rounding can put an outer axis further out, and cause a flip or a refusal. A `lock_tolerance` of 0.8° closes that gap, by counting those samples as at lock.
  - The maximum step has no allowance, so leave it a little room if the track has been through 32-bit floats, or goes through the lock at full speed.
- **The gimbal's timing,** if you like: `timing: Timing { speeds: [90, 60, 90], settling_ms: 500 }`. See "With timing" below.
- **The gimbal's start,** if you like: `start: [300, -10, 0]`. See "From a start" below.
- **Recording windows,** in any order. Each includes `start_ms` and not `end_ms`. `merge_windows` joins those that overlap or touch, as `plan` does.

## What you get back
A plan has three motor angles for each sample, and as few flips as possible. A flip goes from `start_sample()` at `start_ms` to `sample` at `end_ms`. Without timing that's from one sample to the next. Either way, a pause between windows has to hold two samples to be of use. A move into the lock or out of it is a flip if it turns both outer axes by more than 45°, however large the maximum step is. Between two samples that are both at lock, they may turn against each other within the maximum step. That leaves the picture still, and isn't a flip.

| A flip's `kind` | What the gimbal does |
|-|-|
| `:other_solution` | Changes to the other motor angles that give the same orientation. |
| `:unwind` | Takes an axis the long way around, to stay within its limits. |
| `:swing` | Moves more than the maximum step, or turns both outer axes over 45° into or out of the lock. The track is near the lock. |
| `:reposition` | The same, with neither end at the lock or within 30° of it. Without timing, that's only a long move that would have been within the step in the other solution. |

A move or a flip changes solution if the other motor angles for its end are nearer, judged by the axis that moves most, and ignoring limits and whole turns. But between two samples that are off the lock, it never does if the middle axis stays on one side of the lock, and at least one outer axis turns 45° or less, whole turns aside. So a pan of 175° at a tilt of -45° is a plain move with 45° of roll, and a change of solution with 46°.

| `plan` fails with | When |
|-|-|
| `:blocked(conflicts)` | A flip can't be avoided while recording. Each conflict has the `window`, the `lock_angle`, the track's `clearance` from that lock, the `sample`, and with timing maybe a `shortfall_ms`. |
| `:out_of_reach(sample)` | No angles within 0.001° of the limits give that orientation. |
| `:too_fast(sample)` | The track outruns the motors, whatever their limits. If either end of the move is within 30° of the lock, only the middle axis can be too slow. Any other long move there is a flip. |
| `:start_past_limit(axis)` | The start is past that axis's limits, by any amount. |
| `:start_off_track(window)` | The start is off the track, and that window is the first to overlap the first move, or the settling time after it. |
| another `PlanError` | An input is malformed. errors.stet lists them. |

An hour at 250 samples a second takes about a second and 300 MB, or up to ten seconds and 2 GB if it's all on the lock. Just beside the lock, where the tolerance counts it as at lock, that's up to about 20 seconds and 2.5 GB. Limits that are dozens of turns wide can be far slower if the maximum step is 90° or more, or the shot keeps tumbling from one lock to the other. Use `:endless` for a slip ring.

## Through the lock
A sample counts as at lock if it's within half of `lock_tolerance` of it. Take an unbroken series of those, with the sample before it and the one after, where there are any. **The track goes through the lock** there if its own angles at the two ends can be on opposite sides of the lock, with neither outer axis more than 45° apart.

- **The middle axis then goes through too,** if it can without adding or moving a flip. It crosses where the track does, or where the track comes nearest if it just misses. If the track wanders back and forth in there, it may cross only once.
- **Following the track exactly with the third axis still comes first.** Otherwise the first axis may take the track's roll at lock, and the outer axes line up again on the way out.
- **A plan with no start begins where it can go through,** unless every sample at lock is exactly on it.
- **Other shots at lock aren't protected.** That's one that only rolls beside the lock, rolls while it goes through and back inside the tolerance, begins or ends exactly on the lock, or turns an outer axis over 45° between the two ends. There the middle axis may keep to its side or turn back, and the outer axes may line up by half a turn in a take. The camera still points within the tolerance.
- **Nor is a shot whose limits leave only a whole turn as the way through.** Its outer axes run that turn, or half of it with the middle axis turning back.

## With timing
`speeds` has each motor's top speed in whole degrees a second, and `settling_ms` is how long the gimbal needs between a flip and a take. A speed below 1 fails with `:bad_speed(axis)`, and a negative settling time with `:negative_settling`.

- **A motor's step** for a move is the maximum step, or what its speed allows in that move's time if that's less. The rules above use that step.
- **A move counts as in a window** if the window overlaps it or the settling time after it. A pause is an unbroken series of the other moves.
- **A flip takes as many moves of a pause as it needs.** It's exempt from the maximum step, but not from the speeds. Between its ends each motor moves evenly in time, so the camera may be off the track there, though those samples still have to be in reach.
- **The plan has as few flips as possible.** Then each in turn starts as late as it can, and ends as early as it can.
- **A move in a pause isn't too fast,** since a flip may carry the gimbal over it. If no flip gets back to the track by the end of the pause, the conflict has the next window and the pause's last sample. If that's the track's last sample, the shot is `:too_fast` there, unless a window is blocked.
- **A conflict's `shortfall_ms`** is the fewest extra milliseconds that a flip across the whole pause just before its window would need, to get through that window. Its message then ends like "and the pause before it is 500 ms too short". It's none if no amount would do, or no pause comes just before the window.

An hour at 250 samples a second takes about a second, with hundreds of pauses or one long one. If it's all on the lock, it takes 4 to 15 seconds. On limits that are dozens of turns wide, that can grow to about 20 seconds, or a minute with motors that turn tens of degrees for each sample. Just beside the lock, where the tolerance counts it as at lock, it takes up to about three times as long. So a steady spin 0.3° from the lock takes 15 to 35 seconds and about 2 GB, on limits of up to ±9999°, and so does one that takes the whole hour to go through it. The rounding of 32-bit floats can put a track there too.

## From a start
`start` has the three motors' angles at the time of the track's first sample, with or without timing. To carry on from the last shot, plan with `Gimbal { ..drone, start: made.angles.last() }`. Without a start, a plan begins wherever suits the shot.

- **The plan's first angles are exactly the start,** even at the lock. An endless axis counts on from there. The usual rules choose among the plans that begin there.
- **The start may be off the track.** The first move is judged as though the first sample had the start's orientation. So are a flip that leaves from there, its kind, and a conflict's lock and shortfall. The track's own first sample still has to be in reach.
- **It can't be off the track in a take.** If the camera records any of the first move, or of the settling time after it, the start has to point it within `lock_tolerance` of the first sample, and 0.001° more for each axis that's on a limit. Otherwise a shot that would have had a plan fails with `:start_off_track`. A track of one sample is judged at that sample, and the settling time after it.
- **It has to be within the limits,** with no allowance, unless the track is empty. A start beyond a trillion degrees fails with `:bad_start(axis)` even then.

A start adds little time, though flips that it makes necessary can double it at lock. A huge limit is only as fast as `:endless` if the start is far from it too.

## How sure it is
**Proved outright:**
- In a plan, no millisecond of a listed flip or of the settling time after it is in a recording window, and there's one set of angles for each sample.
- With a start, a plan's first angles are exactly that start, unless the track is empty. `:start_past_limit` names an axis whose start really is past a limit.
- Every angle is within its limits, and no axis moves more than the maximum step except in a flip.
- With timing, no motor turns faster than its speed between any two samples, even in a flip. In a flip each motor moves evenly in time, to within a millionth of a degree.
- Merged windows are sorted, no two touch, and they cover just the milliseconds that yours did. Merging fails only if a window is empty or backward.
- Malformed input never gets a plan, and an error about the input points at something that's really wrong with it.
- With no windows, `plan` is never blocked.

**Proved, given the motor angles that were worked out for each orientation.** Working those out uses floats, and is only tested.

Plans:
- Each pose is one of those for its sample, with any angle that's just past a limit stopped at it. Only a start, and the samples between a flip's ends, may be off the track.
- No sample is between a flip's ends while the camera is recording, or in the settling time before.
- If the camera records any of a move, or of the settling time after it, both ends of that move are on the track. For a start, that means that it has passed the test of being on the track, which is itself only tested. So has the start of a one-sample track that's recorded.
- Only a listed flip changes solution between two samples that are off the lock, or turns both outer axes by more than 45° on the way into the lock or out of it.
- A well-formed shot that can keep the rules with no flip gets a plan with none.
- Without timing, no plan that keeps the rules has fewer flips, or the same number with any of them later. A move is only called a flip if it changes solution, breaks that 45° rule, or is longer than the maximum step or half a turn.
- A flip that changes solution is `:other_solution`. Any other that turns an axis over 180° is an unwind. The rest are swings if an end is at the lock or within 30° of it, and otherwise repositions. Without timing, a reposition always passes over a nearer solution.

Refusals:
- `:blocked` means that no plan keeps the rules, and has at least one conflict. Without timing, each conflict is real: any plan would have to flip on the way to that sample, or in the unbroken series of recorded moves before it.
- A conflict's window is a merged one that its move counts as in, or with timing, the first one after the pause that its sample ends. Every window that its move counts as in is reported, once and in order. Its lock angle and clearance are from the end of the move that's nearer to a lock.
- `:too_fast` means that some axis would have to move more than its step, even with no limits. Within 30° of the lock, it means that the middle axis would, in either solution. Such a move is never passed off as a flip.
- With timing, a move in a pause is different: a flip may cover it, and it's only `:too_fast` if it's the track's last. Any `:too_fast` with timing means that no plan keeps the rules.
- `:out_of_reach` means that no pose within the limits gives the sample.
- `:start_off_track` means that the start had to pass the test of being on the track, and didn't. It names the first window that needed that.

What those words cover:
- **"Changes solution" is as "What you get back" defines it.** So a move that keeps to one side of the lock can still count, if both outer axes turn more than 45°.
- **"No plan" and "no pose" leave out poses that only point near the track.** The lock tolerance just frees the outer axes to turn against each other, at samples within half that tolerance of the lock. The middle axis is always as far from the lock as the track is, on one side or the other.
- **Being on the track is judged at the samples,** and not between them.
- A pose within 0.001° of the limits counts as within them, and moves are measured before any angle is stopped at its limit.
- With a start, only plans that begin there count. The first sample is taken to have the start's orientation, though its own still has to be in reach.

The claims are on `plan` and `merge_windows` in gimbal.stet, and rules.stet defines their terms.

**Only tested:**
- That the angles worked out for an orientation point the camera that way, to within the lock tolerance and 0.000002° of rounding, and that no solution is missed. The same goes for how far a sample is from the lock, and which quaternions can be normalized.
- That a start counts as on the track just when it points the camera near enough, and that a shot that's blocked or too fast from an off-track start is refused as that.
- That 32-bit floats stay within the limits' allowance from 0.4° off the lock, and that at lock the outer axes don't use it in a shot that can do without.
- That when several moves are blocked, the report leaves none of their windows out.
- With timing, that the flips are the fewest, and start and end when they should, that each conflict has the right sample, and the shortfalls.
- Which angles are chosen when several plans have the same flips, such as starting near zero, following the track exactly where the third axis can be still, and going through the lock with the track. The flips and refusals are settled before any angles are chosen.
- That the work for a sample doesn't grow as a shot goes on turning at one lock, with a maximum step under 90°.
- That a timed spin beside the lock takes no more than three times as long as one on it. slow/hour_beside_lock.stet times whole hours, and is run by hand.
- That `plan` ends, and doesn't panic. The proofs are about calls that return or fail. Without timing, the search is proved to find a way through with the flips that it scheduled. With timing that's only tested, and so is that it never misses a plan, which would be a panic and not a refusal. Overflow and indexes are checked as it runs.

The tests compare the flips, the conflicts, and the kinds of flips away from lock with a search of every pose. That's on grids of 15°, 30° and 45°, for all twelve axis orders, with maximum steps from 0° to over 180°, and with and without a start. With timing they compare the shortfalls too, exactly unless the pause starts or ends at lock. Pointing, the speeds and that a shortfall is just enough are checked on random shots with fine angles.
