# gimbal

This Stet package plans the motor angles for a camera on a three-axis gimbal, such as a drone's or a crane's. You give it a track of the camera's orientations over time, the gimbal's limits, and the times when the camera is recording. It gives you three motor angles for each sample of the track.

A gimbal can't follow every track smoothly. When its middle axis turns so far that the two outer axes line up, it's in **gimbal lock**. A camera that pans, tilts and rolls is there when it looks straight down, since panning and rolling then do the same thing. Close to that point, a small turn of the camera can need a very large turn of the outer axes.

Away from the lock, two sets of motor angles give each orientation, and those are its two **solutions**. Sometimes the gimbal has to change to the other solution, swing around quickly, or unwind a motor that's reaching its limit. Any such move is a **flip**, and would spoil a recording. So the package puts the flips between your recording windows, or tells you which window it can't save.

## Planning a shot
Add the package to your project with `stet add PATH/TO/THIS/FOLDER camera/gimbal`. Then put this in src/main.stet, and run it with `stet run src/main.stet`.

```stet
import camera/gimbal { Gimbal, Sample, Window }

fn main() {
  drone = Gimbal {
    order: :zyx,  // Pan, then tilt, then roll.
    travel: [:endless, :between(-120, 30), :between(-200, 200)],
    max_step: 15,
  }

  // The camera tilts down, passes under the drone and looks back.
  track = List.filled_by(9, at => {
    Sample.from_degrees(250 * at, :zyx, 0.0, -45.0 - 12.5 * F64(at), 0.0)
  })

  made = gimbal.plan(track, drone, [Window { start_ms: 900, end_ms: 2100 }])
  for flip in made.flips { Console.print("flip from {flip.start_ms} to {flip.end_ms} ms") }
  Console.print("the last tilt is {made.angles[8][1]}")
}
```

The track tilts to -145°, but the motor stops at -120°. So the gimbal changes solution just before the recording begins, and the program prints this:

```text
flip from 500 to 750 ms
the last tilt is -35.000000
```

If the window starts at 0 instead, `plan` fails with "the window from 0 to 2100 ms needs a flip by sample 7, 30° from the lock at -90°". The program in demo/main.stet prints a whole plan, and handles that failure.

## Words that this page uses
The **first**, **middle** and **third** axes count from the mount inward, and the first and third are the **outer axes**. A **move** goes from one sample to the next, and a **take** is the time in one recording window.

The middle axis has two locks. They're at 90° and -90°, or at 0° and 180° if the axis order repeats an axis, as `:zxz` does. There are four ways to be close to one.

| A sample is | If the track there is |
|-|-|
| **near** the lock | within 30° of it |
| **at** lock | within half of the gimbal's `lock_tolerance` of it |
| **on** the lock | at lock, and within 0.00005° of it |
| **beside** the lock | at lock, but not on it |

At lock the outer axes may turn against each other, within the maximum step, to **line up** for the way out. That isn't a flip. On the lock it leaves the picture still, and beside the lock the picture drifts, by no more than the tolerance.

## What you give it
**The track** is a list of `Sample { time_ms, orientation }`, in order of time. An orientation is a quaternion from `extra/space`, relative to the gimbal's mount. `Sample.from_degrees` makes one from three angles.

**The recording windows** may be in any order. Each includes its `start_ms`, and leaves out its `end_ms`. `plan` joins those that overlap or touch, and you can do the same with `merge_windows`.

**The gimbal** has these fields. Its angles are `Degrees`, which are exact to six places.

| Field | What it says |
|-|-|
| `order` | This is any of the twelve axis orders, from the mount inward. |
| `travel` | Each motor is `:between(low, high)`, or `:endless` if it's on a slip ring. |
| `max_step` | No motor moves further than this between two samples, except in a flip. |
| `lock_tolerance` | At lock, the camera may point this far off the track. It's 0.001° unless you set it. A larger one lets a track that just misses the lock go through without a flip. |
| `timing` | This is optional, and gives the motors' speeds. See "With timing". |
| `start` | This is optional, and says where the motors are to begin with. See "From a start". |

An angle that's past a limit by 0.001° or less counts as within it, and the plan gives the limit itself. The camera may point that much further off the track for each such axis.

## What you get back
A plan has `angles`, with three for each sample, and as few `flips` as possible. A flip goes from `start_sample()` at `start_ms` to `sample` at `end_ms`. Without timing it takes one move, and comes as late as it can. With or without timing, the gap between two windows has to hold two samples to be of use.

| A flip's `kind` | What the gimbal does |
|-|-|
| `:other_solution` | It changes to the other solution. |
| `:unwind` | It takes an axis the long way around, to stay within its limits. |
| `:swing` | It moves more than the maximum step, or turns both outer axes over 45° into or out of the lock. One end is at the lock or near it. |
| `:reposition` | It does the same, with neither end at the lock or near it. Without timing, that's only a long move that would have been within the step in the other solution. |

Some moves are flips however large the maximum step is. Those are a turn of more than 180°, a change of solution between two samples that aren't at lock, and a move into or out of the lock that turns both outer axes by more than 45°. Any other move within the maximum step isn't a flip, even through the lock.

A move or a flip changes solution if the other solution for its end is nearer. That's judged by the axis that moves most, ignoring limits and whole turns. But it never does if neither end is at lock, the middle axis stays on one side of the lock, and one outer axis turns 45° or less. So a pan of 175° at a tilt of -45° is a plain move with 45° of roll, and a change of solution with 46°.

## When there's no plan
| `plan` fails with | When |
|-|-|
| `:blocked(conflicts)` | A flip can't be avoided while recording. Each conflict has the `window`, the `sample`, the nearest `lock_angle`, and the track's `clearance` from that lock. |
| `:out_of_reach(sample)` | No angles within 0.001° of the limits give that sample. |
| `:too_fast(sample)` | The track outruns the motors, whatever their limits. If either end of the move is near the lock, only the middle axis can be too slow, and any other long move is a flip. |
| `:start_past_limit(axis)` | The start is past that axis's limits. |
| `:start_off_track(window)` | The start is off the track, and that window is the first that needs it on the track. |
| another `PlanError` | An input is malformed. The file errors.stet lists the ways. |

## With timing
Give the gimbal `timing: Timing { speeds: [90, 60, 90], settling_ms: 500 }`, and each flip gets the time that it really needs. The speeds are each motor's top speed in whole degrees a second, and have to be at least 1. The settling time is how long the gimbal needs between a flip and a take, and can't be negative.

- A motor's step for a move is the maximum step, or what its speed allows in that move's time if that's less. The rules above use that step.
- A move counts as in a window if the window overlaps it or the settling time after it. A **pause** is an unbroken series of the other moves.
- A flip takes as many moves of a pause as it needs. It's exempt from the maximum step, but not from the speeds. Each motor moves evenly in time between the flip's ends, so the camera may be off the track there. Those samples still have to be in reach.
- The plan has as few flips as possible. Then each in turn starts as late as it can, and ends as early as it can.
- A move in a pause isn't too fast, since a flip may carry the gimbal over it. If no flip gets back to the track by the end of the pause, the conflict has the next window and the pause's last sample. If that's the track's last sample, the shot is `:too_fast` there, unless a window is blocked.
- A conflict's `shortfall_ms` is the fewest extra milliseconds that a flip across the whole pause just before its window would need, to get through that window. Its message then ends like "and the pause before it is 500 ms too short". It's none if no amount would do, or no pause comes just before the window.

## From a start
Without a start, a plan begins wherever suits the shot. Give the gimbal `start: [300, -10, 0]` to say where the motors are at the time of the first sample. To carry on from the last shot, plan with `Gimbal { ..drone, start: made.angles.last() }`.

- The plan's first angles are exactly the start, even at lock, and an endless axis counts on from there. The usual rules choose among the plans that begin there.
- The start may be off the track. The first move is judged as though the first sample had the start's orientation. So are a flip that leaves from there, its kind, and a conflict's lock and shortfall. The track's own first sample still has to be in reach.
- The start has to be on the track if the camera records any of the first move, or of the settling time after it. That means within `lock_tolerance` of the first sample, and 0.001° more for each axis that's on a limit. A track of one sample is judged at that sample, and the settling time after it.
- The start has to be within the limits, with no allowance, unless the track is empty. One that's beyond a trillion degrees is refused even then.

## Going through the lock
The lock tolerance is a last resort. Wherever the gimbal can go on following the track exactly with its third axis still, and with the same flips, it does. Otherwise the first axis may take the track's roll at lock, and the outer axes line up again on the way out.

Take an unbroken series of samples at lock, with the sample before it and the one after, where there are any. The track **goes through the lock** there if its own angles at the two ends can be on opposite sides of it, with neither outer axis more than 45° apart.

The middle axis then goes through too, if it can without adding or moving a flip. It crosses where the track does, or where the track comes nearest if it just misses. If the track wanders back and forth in there, it may cross only once. A plan with no start begins where it can go through, unless no sample is beside the lock.

Other shots at lock aren't protected. The camera still points within the tolerance, but the middle axis may keep to its side or turn back, and the outer axes may run half a turn in a take. That can happen in these shots:
- The shot begins or ends exactly on the lock, so that end is on neither side.
- The limits leave only a whole turn as the way through. The outer axes run that turn, or half of it with the middle axis turning back.
- The track only rolls beside the lock, or rolls while it goes through and back inside the tolerance.
- The track turns an outer axis over 45° between the two ends.

## Other limits
- **Lining up at lock is left to the last moment,** even if that's in a take and a pause had room for it. With a wide tolerance you may see it. At 2° from the lock, the picture can drift by over 2° while the track is still.
- **The fewest flips can mean ignoring most of a pause.** If the track goes to a mark and comes back in one pause, a single reposition may cover all of that, with no motor moving. To have the camera go there, give that time a window.
- **A larger tolerance can block a shot** if the maximum step is over 45°, since it changes which moves go into or out of the lock.
- **The tolerance doesn't help the middle axis reach.** If the tilt stops at -89.9°, a track at -90° is out of reach, even with a tolerance of 0.8°.
- **The tolerance also excuses a start that's far from the lock.** With a tolerance of 5°, a take may begin 5° off the track in any shot.
- **A start that's read from the encoders is easily refused.** With the default tolerance, 0.002° off the track is too far in a take. A start that's 0.0005° past a limit is refused too, though a track may be there.
- **The maximum step and the speeds have no allowance.** A track of 32-bit floats that moves at just the step or a motor's speed may be too fast. Leave a little room for such a track, and for one that goes through the lock at full speed.
- **A track of 32-bit floats needs care within 0.4° of the lock.** Further off, it may rest on a limit or have a fixed axis. Any nearer, rounding can put an outer axis past its limit, and cause a flip or a refusal. A `lock_tolerance` of 0.8° closes that gap.

## How long it takes
These times are for an hour of track, at 250 samples a second.

| If the whole track is | Without timing | With timing | Memory |
|-|-|-|-|
| away from the lock | about 1 second | about 1 second | about 300 MB |
| on the lock | up to 10 seconds | 4 to 15 seconds | up to 2 GB |
| beside the lock, or going through it | up to 20 seconds | up to 35 seconds | up to 2.5 GB |

The rounding of 32-bit floats can put a track beside the lock when it was meant to be on it. A start adds little time, though the flips that it makes necessary can double it at lock.

Limits that are dozens of turns wide can be slower. With timing, an hour on the lock can then take 20 seconds, or a minute if the motors turn tens of degrees for each sample. It can take far longer if the maximum step is 90° or more, or the shot keeps tumbling from one lock to the other. So use `:endless` for a slip ring. A huge limit is only as fast as that if the start is far from it.

## What you can rely on
What's proved holds for every input, whenever `plan` returns or fails. What's only tested has held for the shots that were tried. The claims are on `plan` and `merge_windows` in gimbal.stet, and rules.stet defines their terms.

### Proved
- No flip in the plan, and no settling time after one, overlaps a recording window.
- There are angles for every sample, and each is within its limits.
- No motor moves more than the maximum step, except in a flip.
- With timing, no motor ever turns faster than its speed. In a flip each moves evenly, to within a millionth of a degree.
- If you give a start, the plan's first angles are exactly that.
- Malformed input never gets a plan, and an error about the input points at something that's really wrong with it.
- With no windows, a shot is never blocked.
- Merged windows are sorted, no two touch, and they cover just the milliseconds that yours did. Merging fails only if a window is empty or backward.

### Proved, if the geometry is right
The package first works out which motor angles give each orientation, and whether a start is on the track. That uses floats, and is only tested. The rest is proved from there.

- The plan is on the track at every sample, except at a start or between a flip's two ends. It's always on the track at both ends of a move that counts as in a window.
- No flip is hidden. Only a listed one changes solution between two samples that aren't at lock, or turns both outer axes over 45° into or out of the lock. Each has the right kind.
- A well-formed shot that needs no flip gets a plan with none.
- Without timing, the flips are as few and as late as they can be.
- A shot is only blocked if no plan keeps the rules. Each conflict has a window that belongs to its move, and the lock that's nearest to that move. Without timing, each conflict is real, since any plan would have to flip in the unbroken series of recorded moves that ends at its sample.
- The refusals `:out_of_reach` and `:start_off_track` are true. So is `:too_fast`, and with timing it means that no plan keeps the rules. A move that's too fast is never passed off as a flip, except in a pause with timing.

These proofs judge the track at its samples, and not between them. When they say that there's no plan, or no better one, they count only plans that use the tolerance to turn the outer axes against each other at lock, and that begin at your start if you gave one.

### Only tested
- The motor angles point the camera along the track, to within the lock tolerance and 0.000002° of rounding, and no solution is missed. The rest of the geometry is tested too, such as the distance from the lock and what's said above about 32-bit floats.
- With timing, the flips are the fewest, and start and end when they should. Each conflict has the right sample and shortfall.
- If several moves are blocked, the report leaves none of their windows out. If a shot has several faults, the right one is reported.
- Of the plans that have the same flips, the right one is chosen. That covers all of "Going through the lock".
- `plan` ends, and doesn't panic. With timing, a plan that the search missed would be a panic, and not a refusal.
- The work for a sample doesn't grow as a shot goes on turning at one lock, and a timed spin beside the lock takes no more than three times as long as one on it. The times for whole hours are measured by hand, with slow/hour_beside_lock.stet.

The tests compare the flips, conflicts and shortfalls with a search of every pose, on grids of 15°, 30° and 45°, for all twelve axis orders. They check the pointing and the speeds on random shots with fine angles.
