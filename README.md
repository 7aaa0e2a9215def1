# gimbal

A Stet package that turns a camera's orientation track into motor angles for a three-axis gimbal, and schedules flips so that none happens while the camera is recording.

Add it to your project with `stet add PATH/TO/THIS/FOLDER camera/gimbal`.

```stet
import camera/gimbal { Gimbal, Sample, Window }

fn main() {
  drone = Gimbal {
    order: :zyx,  // Pan, then tilt, then roll.
    travel: [:endless, :between(-120, 30), :between(-200, 200)],
    max_step: 15,
  }

  // The camera tilts down, passes under the drone and looks back.
  track = List.filled_by(9, at => {
    Sample.from_degrees(250 * at, :zyx, 0.0, -45.0 - 12.5 * F64(at), 0.0)
  })

  made = gimbal.plan(track, drone, [Window { start_ms: 900, end_ms: 2100 }])
  for flip in made.flips { Console.print("flip from {flip.start_ms} to {flip.end_ms} ms") }
  Console.print("the last tilt is {made.angles[8][1]}")
}
```

This prints `flip from 500 to 750 ms` and `the last tilt is -35.000000`. If the window starts at 0 instead, `plan` fails with "the window from 0 to 2100 ms needs a flip by sample 7, 30° from the lock at -90°". demo/main.stet prints a whole plan, and handles that failure.

## What you give it
- **A track** of `Sample { time_ms, orientation }`, in order of time. An orientation is a quaternion from `extra/space`, relative to the gimbal's mount.
- **A gimbal,** with any of the twelve axis orders, from the mount inward. Angles are `Degrees`, which are exact to six places. Near gimbal lock the camera may point up to `lock_tolerance` off the track, which is 0.001° unless you set it. A larger one lets a track that just misses the lock go through without a flip.
  - An angle that's past a limit by 0.001° or less counts as within it, and the plan gives the limit itself. The camera may point that much further off the track for each such axis.
  - That covers a track of 32-bit floats that rests on a limit or has a fixed axis, if it's at least 0.4° from the lock. Nearer than that, rounding can put an outer axis further out, and cause a flip or a refusal. A `lock_tolerance` of 0.8° closes that gap, by counting those samples as at lock.
  - The maximum step has no allowance, so leave it a little room if the track has been through 32-bit floats, or goes through the lock at full speed.
- **Recording windows,** in any order. Each includes `start_ms` and not `end_ms`. `merge_windows` joins those that overlap or touch, as `plan` does.

## What you get back
A plan has three motor angles for each sample, and as few flips as possible. A flip takes all the time from one sample to the next, so a pause between windows has to hold two samples to be of use. A move into the lock or out of it is a flip if it turns both outer axes by more than 45°, however large the maximum step is. Between two samples that are both at lock, they may turn against each other within the maximum step. That leaves the picture still, and isn't a flip.

| A flip's `kind` | What the gimbal does |
|-|-|
| `:other_solution` | Changes to the other motor angles that give the same orientation. |
| `:unwind` | Takes an axis the long way around, to stay within its limits. |
| `:swing` | Moves more than the maximum step, or turns both outer axes over 45° into or out of the lock. The track is near the lock. |

| `plan` fails with | When |
|-|-|
| `:blocked(conflicts)` | A flip can't be avoided while recording. Each conflict has the `window`, the `lock_angle`, the track's `clearance` from that lock, and the `sample`. |
| `:out_of_reach(sample)` | No angles within 0.001° of the limits give that orientation. |
| `:too_fast(sample)` | The track outruns the motors, whatever their limits. If either end of the move is within 30° of the lock, only the middle axis can be too slow. Any other long move there is a flip. |
| another `PlanError` | An input is malformed. errors.stet lists them. |

An hour at 250 samples a second takes about a second and 300 MB, or up to ten seconds and 2 GB if it's all at lock. Limits that are dozens of turns wide can be far slower if the maximum step is 90° or more, or the shot keeps tumbling from one lock to the other. Use `:endless` for a slip ring.

## How sure it is
**Proved outright:**
- In a plan, no millisecond of a listed flip is in a recording window, and there's one set of angles for each sample.
- Every angle is within its limits, and no axis moves more than the maximum step except at a flip.
- Merged windows are sorted, no two touch, and they cover just the milliseconds that yours did. Merging fails only if a window is empty or backward.
- Malformed input never gets a plan, and an error about the input points at something that's really wrong with it.
- With no windows, `plan` is never blocked.

**Proved, given the motor angles that were worked out for each orientation.** That part uses floats, and is only tested. Here a pose within 0.001° of the limits counts as within them, and moves are measured before any angle is stopped at its limit.
- Each pose in a plan is one of those for its sample, except that an angle past a limit is given that limit.
- Only a listed flip turns both outer axes by more than 45° on the way into the lock or out of it, or changes solution between two samples that are off it.
- No plan that keeps the rules has fewer flips, or the same number with any of them later. A move is only called a flip if it's one of those, or is longer than the maximum step or half a turn.
- Each flip has the right kind. A swing has a sample that's within 30° of the lock, or that the lock tolerance counts as at it.
- A well-formed shot that needs no flip gets a plan with none.
- `:blocked` means that no plan keeps the rules. It has at least one conflict, and each is real: any plan would have to flip on the way to that sample, or in the unbroken series of recorded moves before it.
- A conflict's window is a merged one that overlaps its move, and every window that overlaps that move is reported, once and in order. Its lock angle and clearance are from the end of the move that's nearer to a lock.
- `:out_of_reach` means that no pose within the limits gives the sample. `:too_fast` means that some axis would have to move more than the maximum step even with no limits, and that within 30° of the lock, the middle axis would have to, whichever solution it took. Such a move is never passed off as a flip.

The claims are on `plan` and `merge_windows` in gimbal.stet, and rules.stet defines their terms.

**Only tested:**
- That the angles worked out for an orientation point the camera that way, to within the lock tolerance and 0.000002° of rounding, and that none is missed. The same goes for how far a sample is from the lock, and which quaternions can be normalized.
- That 32-bit floats stay within the limits' allowance from 0.4° off the lock, and that at lock the outer axes don't use it in a shot that can do without.
- That when several moves are blocked, the report leaves none of their windows out.
- Which angles are chosen when several plans have the same flips, such as starting near zero.
- That the work for a sample doesn't grow as a shot goes on turning at one lock, with a maximum step under 90°.
- That `plan` ends, and doesn't panic. The proofs are about calls that return or fail. The search is proved to find a way through with the flips that it scheduled, but overflow and indexes are checked as it runs.

The tests compare the flips, the conflicts, and the kinds of flips away from lock with a search of every pose. That's on grids of 15°, 30° and 45°, for all twelve axis orders, with maximum steps from 0° to over 180°. Pointing is checked on random shots with fine angles.
