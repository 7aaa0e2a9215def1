# Notes

## Open questions
- **Is a plan returned when a flip can't be avoided in a window?** No. Without that flip, the angles would break the step limit or miss the shot, so planning fails, and the failure lists the windows.
- **What is "the lock angle"?** It's taken to be the middle axis's angle at the nearest gimbal lock: 90° or -90°, or 0° or 180° if the order repeats an axis. The report also says how far the track is from it.
- **Is changing solution the only kind of flip?** Two other moves can't keep to the maximum step: unwinding an axis that has reached its limit, and the outer axes' swing on a track that just misses lock. Refusing them would refuse ordinary shots, so they're scheduled as flips, by the same rules, and each flip says which kind it is.
- **Does a window include its end?** No. So 0 to 10 touches 10 to 20, and doesn't touch 11 to 20.

## Rules that must always hold
1. The gimbal never flips while the camera is recording.
2. If a flip can't be avoided in a window, I'm told the window and the lock angle. If it can be avoided, I get a plan.
3. No motor is sent past its limits.
4. No motor moves more than the maximum step between two samples, except at a scheduled flip.
5. The motor angles point the camera the way my track says.
6. Merged windows are sorted, no two of them touch, and they cover just the milliseconds that mine did.
