# Notes

## Open questions
- **Is a move onto a limit measured to the limit, or to the track's angle just past it?** To the track's, since the maximum step gets no allowance. So with a step of 10° and a limit of 30°, a tilt from 20° to 30.0009° is too fast, as it is with no limit. The alternative is to accept it, since the motor would only move 10°.

## Rules that must always hold
1. The gimbal never flips while the camera is recording, even if a sample falls exactly on the lock.
2. If a flip can't be avoided in a window, I'm told the window and the lock angle. If it can be avoided, I get a plan.
3. No motor is sent past its limits, by any amount.
4. No motor moves more than the maximum step between two samples, except at a scheduled flip.
5. The motor angles point the camera the way my track says, to within the lock tolerance, and 0.001° for each axis that's stopped at a limit.
6. Merged windows are sorted, no two of them touch, and they cover just the milliseconds that mine did.

## Other rules
- A blocked shot gets no partial plan.
- The lock angle is the middle axis's angle at the nearest lock: 90° or -90°, or 0° or 180° if the order repeats an axis.
- A window leaves out its end, so 0 to 10 touches 10 to 20, and doesn't touch 11 to 20.
- A flip may start at the moment that a window ends, but has to end before the next one starts.
- A flip comes as late as it can.
- An angle that's halfway between two millionths of a degree is rounded the same way at every sample, until the track crosses a lock.
- A plan starts near zero on every axis, unless starting wound back, or in the other solution, saves a flip or puts one off. An endless axis keeps counting past 360°.
- At lock the first axis takes any spin, and the third moves only when it has to. Between two samples at lock, both may turn against each other, within the maximum step, to line up for the way out.
- At lock the outer axes keep out of their limits' allowance, unless the plan's flips need it somewhere at lock. Then the third axis may use it anywhere at lock, and if that isn't enough, the first too.
- However large the maximum step is, a move of more than 180° is a flip, and so is a change of solution between two samples that aren't at lock. So is a move with just one sample at lock that turns both outer axes by more than 45°. Any other move within the maximum step isn't a flip, even through the lock.
- A long move is the lock's fault, and not too fast, if one of its samples is within 30° of the lock and the middle axis needn't move more than the maximum step, in either solution and whatever its limits. The flip may still move that axis further, if that's less movement in all.
- A conflict's lock is the one that either end of its move is nearest to, and on a tie, the earlier end's. A move that crosses several windows gives a conflict for each.
- A window is reported once, for its first move that needs a flip. If there's no chance to flip between two windows, the one that's reported is where the gimbal gets stuck, even if it could be shot by itself.
- A window that doesn't end after it starts is refused, and so are two samples with the same time, and a limit beyond a trillion degrees. An empty track gets an empty plan.
