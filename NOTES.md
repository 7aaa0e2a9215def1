# Notes

## Rules that must always hold
1. While I'm recording, and for the settling time before, the gimbal is on the track and isn't flipping, even if a sample falls exactly on the lock. Nor is it moving onto the track from an off-track start.
2. If some plan keeps all the rules, from my start if I gave one, I get a plan. If a flip can't be avoided in a window, I'm told the window and the lock angle.
3. No motor is sent past its limits, by any amount, even in a flip.
4. No motor moves more than the maximum step between two samples, except in a scheduled flip. With timing, none ever turns faster than its speed, even in a flip.
5. The motor angles point the camera the way my track says, to within the lock tolerance, and 0.001° for each axis that's stopped at a limit. Only the samples between a flip's two ends, and a start that I gave, may be off the track.
6. Merged windows are sorted, no two of them touch, and they cover just the milliseconds that mine did.
7. A plan begins at the start that I gave.
8. A pan that keeps to one side of the lock, with 45° of roll or less, is never called a change of solution.
9. If the gimbal can follow my track exactly with its third axis still, and with the same flips, no lock tolerance takes it off those angles.
10. When my track goes through the lock or just misses it, and the gimbal can go through with the same flips, the tilt doesn't turn back, and the pan and roll don't run half a turn. That never costs a flip, moves one, or turns a plan into a refusal. Rule 9 comes first, and README.md says which shots aren't protected.

## Other rules
These are the ones that neither SPEC.md nor README.md gives.

### Input and measuring
- A window that doesn't end after it starts is refused, and so are two samples with the same time, and a limit beyond a trillion degrees. An empty track gets an empty plan.
- A flip may start at the moment that a window ends, but it and any settling time have to end before the next one starts.
- A move onto a limit is measured to the track's angle just past it, for the maximum step and for the speeds. So with a step of 10° and a limit of 30°, a tilt from 20° to 30.0009° is too fast.
- An angle that's halfway between two millionths of a degree is rounded the same way at every sample, until the track crosses a lock.

### Flips
- A flip's kind comes from its two ends. An end that's at lock is on neither side of it, so such a flip is a change of solution whenever the other one is nearer.
- A long move near the lock is a flip, and not too fast, if the middle axis needn't move more than its step, in either solution and whatever its limits. The flip may still move that axis further, if that's less movement in all.

### Refusals
- A shot gets one refusal, and no partial plan. Mistakes in the gimbal come first, and then the times, the windows and a start that's past a limit. Next is the first sample that's no rotation, out of reach or too fast, and then the blocked windows. A start that's off the track comes last.
- A conflict's lock is the one that either end of the move to its sample is nearest to, and on a tie, the earlier end's.
- A move that counts as in several windows gives a conflict for each, and each may have a shortfall. A window is reported once, for its first move that needs a flip.
- If there's no chance to flip between two windows, the one that's reported is where the gimbal gets stuck, even if it could be shot by itself. After a conflict, the gimbal is taken to go on from any pose for that conflict's sample.

### Which angles are chosen
- Without a start, a plan begins near zero on every axis, unless beginning wound back, or in the other solution, saves a flip or puts one off. With no sample beside the lock, that's so even if it then can't keep the third axis still. An endless axis keeps counting past 360°.
- A pose follows the track exactly if it points the camera within 0.0001° of it, which covers the rounding of 32-bit floats.
- If any sample is beside the lock, a plan also begins, and each flip ends, where the gimbal can follow the track exactly with its third axis still, at least until it's off the lock or flips.
- After that, a plan begins and each flip ends where the gimbal can go through the lock later, and on the track's own angles if it can. A flip within a series of samples at lock keeps the solution if it can, even if the other is less movement.
- A gimbal that has drifted within the lock tolerance only jumps across the lock to be exact again if it can then stay so, with its third axis still, until it's off the lock or flips. Rule 10 comes first.
- If a move that isn't a flip could cross the lock, or keep to its side with one outer axis turning 45° or less, it keeps to its side, even if crossing is less movement. Rule 9 comes first.
- At lock the first axis takes any spin, and the third moves only when it has to.
- At lock the outer axes keep out of their limits' allowance, unless the plan's flips need it somewhere at lock. Then the third axis may use it anywhere at lock, and if that isn't enough, the first too.

### Going through the lock
- If the gimbal can't go through in every series, an earlier one comes first. To go through, it may turn its outer axes around at an earlier series where the track doesn't.
- If a limit or the step keeps the middle axis from crossing with the track, it crosses at the next move where it can, or else at the last one before.
- It's the track's own first sample, and not the start, that says whether the track goes through.
- A start that has drifted at lock goes through in the solution whose third angle is within 45° of its own. If neither's is, it's the one on its side of the lock.
