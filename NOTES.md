# Notes

## Rules that must always hold
1. The gimbal never flips while the camera is recording, even if a sample falls exactly on the lock.
2. If a flip can't be avoided in a window, I'm told the window and the lock angle. If some plan keeps all the rules, I get a plan.
3. No motor is sent past its limits, by any amount, even in a flip.
4. No motor moves more than the maximum step between two samples, except at a scheduled flip.
5. The motor angles point the camera the way my track says, to within the lock tolerance, and 0.001° for each axis that's stopped at a limit. Only the samples between a flip's two ends, and a start that I gave, may be off the track.
6. Merged windows are sorted, no two of them touch, and they cover just the milliseconds that mine did.
7. With timing, no motor ever turns faster than its speed between two samples, even in a flip.
8. While I'm recording, and for the settling time before, the gimbal is on the track and isn't flipping.
9. A plan begins at the start that I gave.
10. If some plan from that start keeps all the rules, I get a plan.
11. If the gimbal can follow my track exactly with its third axis still, and with the same flips, no lock tolerance takes it off those angles.
12. No take, and no settling time before one, sees the gimbal move onto the track from an off-track start.
13. A pan that keeps to one side of the lock, with 45° of roll or less, is never called a change of solution.
14. When my track goes through the lock or just misses it, and the gimbal can go through with the same flips, the tilt doesn't turn back, and the pan and roll don't run half a turn. README.md says when a track goes through, and which shots aren't protected. Rule 11 comes first.
15. Going through never costs a flip, moves one, or turns a plan into a refusal.

## Other rules
- A blocked shot gets no partial plan.
- The lock angle is the middle axis's angle at the nearest lock: 90° or -90°, or 0° or 180° if the order repeats an axis.
- A window leaves out its end, so 0 to 10 touches 10 to 20, and doesn't touch 11 to 20.
- A flip may start at the moment that a window ends, but it and any settling time have to end before the next one starts.
- Without timing, a flip takes one move, and comes as late as it can.
- A move onto a limit is measured to the track's angle just past it, for the maximum step and for the speeds. So with a step of 10° and a limit of 30°, a tilt from 20° to 30.0009° is too fast.
- An angle that's halfway between two millionths of a degree is rounded the same way at every sample, until the track crosses a lock.
- Without a start, a plan starts near zero on every axis, unless starting wound back, or in the other solution, saves a flip or puts one off. With no sample beside the lock, that's so even if it then can't keep the third axis still, or go through the lock. An endless axis keeps counting past 360°.
- A pose is exact if it points the camera within 0.0001° of the track, which covers the rounding of 32-bit floats. A sample is beside the lock if it counts as at lock, and is more than 0.00005° from it.
- If any sample is beside the lock, a plan also starts, and each flip ends, where the gimbal can follow the track exactly with its third axis still, at least until it's off the lock or flips.
- A gimbal that has drifted within the lock tolerance only jumps across the lock to be exact again if it can then stay so, with its third axis still, until it's off the lock or flips. Rule 14 comes first.
- A sample that's at lock and isn't beside it is on the lock. If it's an end of a series, the track doesn't go through there.
- After following the track exactly, a plan starts and each flip ends where the gimbal can go through the lock later, and on the track's own angles if it can. A flip within a series keeps the solution if it can, even if the other is less movement.
- If the gimbal can't go through in every series, an earlier one comes first. To go through, it may turn its outer axes around at an earlier series where the track doesn't, or unwind them by a whole turn at lock if nothing else will do.
- If a limit or the step keeps the middle axis from crossing with the track, it crosses at the next move where it can, or else at the last one before.
- At lock the first axis takes any spin, and the third moves only when it has to. Between two samples at lock, both may turn against each other, within the maximum step, to line up for the way out.
- At lock the outer axes keep out of their limits' allowance, unless the plan's flips need it somewhere at lock. Then the third axis may use it anywhere at lock, and if that isn't enough, the first too.
- However large the maximum step is, a move of more than 180° is a flip, and so is a change of solution between two samples that aren't at lock. So is a move with just one sample at lock that turns both outer axes by more than 45°. Any other move within the maximum step isn't a flip, even through the lock.
- A sample that counts as at lock is on neither side of it. So a flip with an end there is a change of solution whenever the other one is nearer.
- If a move that isn't a flip could cross the lock, or keep to its side with one outer axis turning 45° or less, it keeps to its side, even if crossing is less movement. Rule 11 comes first.
- A long move is the lock's fault, and not too fast, if one of its samples is within 30° of the lock and the middle axis needn't move more than the maximum step, in either solution and whatever its limits. The flip may still move that axis further, if that's less movement in all.
- A conflict's lock is the one that either end of its move is nearest to, and on a tie, the earlier end's. A move that crosses several windows gives a conflict for each.
- A window is reported once, for its first move that needs a flip. If there's no chance to flip between two windows, the one that's reported is where the gimbal gets stuck, even if it could be shot by itself.
- A window that doesn't end after it starts is refused, and so are two samples with the same time, and a limit beyond a trillion degrees. An empty track gets an empty plan.
- The message for a shot that's too fast is like "the track moves too fast for the motors to reach sample 5", with or without timing.

## With timing
- A speed below 1 is refused, naming its axis, and so is a negative settling time.
- A motor's step for a move is the maximum step, or what its speed allows in that move's time if that's less. The rules above use that step.
- A move counts as in a window if that window overlaps it or the settling time after it, inclusive. A pause is an unbroken series of the other moves.
- A flip lasts from one sample of a pause to any later one. It's exempt from the maximum step, but not from the speeds. At the samples between, each motor moves evenly in time between the angles that the plan gives at the two ends, to within a millionth of a degree. Those samples still have to be in reach.
- A move in a pause isn't too fast if a flip can carry the gimbal over it.
- A flip's kind comes from its two ends.
- Of the plans with the fewest flips, the first flip starts as late as it can, and then ends as early as it can. Then the same goes for the second, and so on.
- If the gimbal can't be back on the track by the end of a pause, the conflict has the next window and the pause's last sample, and its lock is from the move to that sample. If that's the track's last sample there's no conflict for it, and unless a window is blocked, the shot is too fast there.
- A conflict's shortfall is the fewest extra whole milliseconds that a flip across the whole pause just before its window would need, to get the gimbal through that window. There's none if no amount would do, or no pause comes just before the window. Each window that the move after a pause counts as in may have one. After an earlier conflict, the gimbal is taken to go on from any pose for that conflict's sample.

## With a start
- A start is the three motors' angles at the time of the track's first sample. The plan's first angles are exactly those, even at the lock, and an endless axis counts on from there.
- The first move is judged as though the first sample had the start's orientation. So are a flip that leaves from there, its kind, and a conflict's lock and shortfall. The other rules choose among the plans that begin there.
- The track's own first sample still has to be in reach. It's that sample, and not the start, that says whether the track goes through the lock.
- A start that has drifted at lock goes through in the solution whose third angle is within 45° of its own. If neither's is, it's the one on its side of the lock.
- A start beyond a trillion degrees is refused, naming its axis, even if the track is empty. Any other start gets an empty plan for an empty track.
- A start that's past a limit is refused, naming its axis. It gets no allowance, since a plan can neither begin past the limit nor move the start onto it.
- A start is on the track if it points the camera as near to the first sample as rule 5 asks. If it isn't, and the first move counts as in a window, the refusal names the first such window. A track of one sample has no move, and is refused if the camera is recording at that sample or within the settling time. A shot that would be refused anyway, such as one that's blocked or too fast, gets that refusal instead.
