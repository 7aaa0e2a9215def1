# Notes

## Open questions
- **How long does a flip take?** The time from one sample to the next, however short or long that is. So at 250 samples a second, a half turn gets 4 ms, and may end 1 ms before a take. And a pause that holds fewer than two samples can't be used. The alternative is for the gimbal to state a time for a flip.
- **May the camera be slightly off the track, to keep within a limit or the step?** Only at lock. Elsewhere a track that's a millionth of a degree over is refused. So one that's stored as 32-bit floats usually fails if it rests on a limit, runs at just the maximum step, or has an axis that's fixed. The alternative is one tolerance for the whole track.
- **Is a plan returned when a flip can't be avoided in a window?** No. Without that flip, the angles would break the step limit or miss the shot, so planning fails, and the failure lists the windows.
- **What is "the lock angle"?** It's taken to be the middle axis's angle at the nearest gimbal lock: 90° or -90°, or 0° or 180° if the order repeats an axis. The report also says how far the track is from it.
- **Is changing solution the only kind of flip?** Two other moves can't keep to the maximum step: unwinding an axis that has reached its limit, and the outer axes' swing on a track that just misses lock. Refusing them would refuse ordinary shots, so they're scheduled as flips, by the same rules, and each flip says which kind it is.
- **Does a window include its end?** No. So 0 to 10 touches 10 to 20, and doesn't touch 11 to 20.

## Rules that must always hold
1. The gimbal never flips while the camera is recording, even if a sample falls exactly on the lock.
2. If a flip can't be avoided in a window, I'm told the window and the lock angle. If it can be avoided, I get a plan.
3. No motor is sent past its limits.
4. No motor moves more than the maximum step between two samples, except at a scheduled flip.
5. The motor angles point the camera the way my track says.
6. Merged windows are sorted, no two of them touch, and they cover just the milliseconds that mine did.

## Other rules
- A flip may start at the moment that a window ends, but has to end before the next one starts.
- A flip comes as late as it can.
- An angle that's halfway between two millionths of a degree is rounded the same way at every sample, until the track crosses a lock.
- A plan starts near zero on every axis, unless starting wound back, or in the other solution, saves a flip or puts one off. An endless axis keeps counting past 360°.
- At lock the first axis takes any spin, and the third moves only when it has to. Between two samples at lock, both may turn against each other, within the maximum step, to line up for the way out.
- However large the maximum step is, a move of more than 180° is a flip, and so is a change of solution between two samples that aren't at lock. So is a move with just one sample at lock that turns both outer axes by more than 45°. Any other move within the maximum step isn't a flip, even through the lock.
- A long move is the lock's fault, and not too fast, if one of its samples is within 30° of the lock and the middle axis needn't move more than the maximum step, in either solution and whatever its limits. The flip may still move that axis further, if that's less movement in all.
- A conflict's lock is the one that either end of its move is nearest to, and on a tie, the earlier end's. A move that crosses several windows gives a conflict for each.
- A window is reported once, for its first move that needs a flip. If there's no chance to flip between two windows, the one that's reported is where the gimbal gets stuck, even if it could be shot by itself.
- A window that doesn't end after it starts is refused, and so are two samples with the same time, and a limit beyond a trillion degrees. An empty track gets an empty plan.
