# Reviews

## 2027-01-07, of commit 649ca99

### Bugs
Both are small, and need a very long pan with some change of roll. The gimbal is the owner's: order zyx, pan from -320° to 320°, tilt from -120° to 30°, and roll from -200° to 200°. A pose is its pan, tilt and roll.

**1. With a large maximum step, a pan that's far from the lock is blocked.**
- Input: a maximum step of 180°, and no timing. Two samples, (0°, -30°, 0°) at 0 ms and (175°, -30°, 10°) at 1000 ms, with a window from 0 to 5000 ms.
- Right answer: those two poses, with no flip. They're within the limits, no motor moves more than the step or half a turn, and the tilt stays 60° from the lock, on the same side of it. NOTES.md says that any such move isn't a flip, and rule 2 promises a plan. With a roll of 0° in place of 10°, that's what I get.
- What it did: `:blocked`, with that window, the lock at -90°, a clearance of 60°, and sample 1. It's the same with tilt from -80° to 30° and roll from -45° to 45°, where the gimbal has no other solution to change to. (0°, -45°, 0°) to (150°, -45°, 35°) is blocked too.
- At a tilt of -60° the same shot gets a plan, but its second pose is (-5°, -120°, -170°), with no flip listed. So in the take the tilt goes through the lock and the roll turns 170°, though (175°, -60°, 10°) is within every limit and step.

**2. A reposition or an unwind is called `:other_solution`.** The angles and times are right.
- Input: a maximum step of 15°, speeds of 90°, 60° and 90° a second, and a start of (0°, 0°, 0°). Eight samples of (178°, -10°, 5°), 500 ms apart from 0 ms, with a window from 2501 to 3501 ms.
- Right answer: one `:reposition`, from 0 to 2000 ms. The gimbal turns around to its mark, at least 80° from the lock. README.md has `:other_solution` for a change to the other motor angles, and the roll here moves only 5°.
- What it did: that flip, with the kind `:other_solution`. From a start of (0°, -30°, 0°) to (175°, -30°, 5°) it's a reposition, and with a roll of 6° it isn't. A jump in the track with no start does the same.
- From a start of (300°, -30°, 0°) to (115°, -30°, 10°), with the window from 3001 ms, it's `:other_solution` too. That should be an `:unwind`, as it is with a roll of 0°.

### For the owner to decide
The maximum step is 15° and the speeds are as above, unless they're given.
- **A take that begins 1 ms after an off-track start gets a plan with no warning.** This is the open question in NOTES.md. From a start of (75°, -10°, 0°), on a track that stays at (90°, -10°, 0°) with samples 500 ms apart, a window from 0 ms is refused. One from 1 ms records nearly all of a 15° pan that the track doesn't have. With a step of 180°, no timing and a start at -80°, it records a pan of 170°.
- **The lock tolerance also excuses a start that's far from the lock.** With a tolerance of 5°, a start of (85°, -10°, 0°) on that track is accepted while recording. So raising it for shots near the lock loosens this check for every shot.
- **A start that's read from the encoders is easily refused.** With the default tolerance, a pan of 90.002° on that track is `:start_off_track` in a take. A tilt of 30.0005° is `:start_past_limit`, though a track may have that tilt.
- **The lock tolerance doesn't help the middle axis reach.** With a tolerance of 0.8° and a tilt that stops at -89.9°, a track at -90° is out of reach. The limit itself would keep rule 5.
- **A track of 32-bit floats that moves at just a motor's speed is too fast.** Pans of 0°, 9°, 18°, 100 ms apart and in a take, are refused at sample 2. They get a plan as 64-bit floats. README.md warns of this for the maximum step.

### What I tried
All of it went through a caller of my own, and found nothing else.
- 52,000 shots on grids of 15° and 45°, against a separate search of every pose, in all twelve orders, with and without timing and a start. The flips' samples, the first conflict's sample and its shortfall agreed. At lock the grid gives only an upper bound for a shortfall. That search tells the two solutions apart as the program does, so it couldn't see the bugs above.
- 40,000 takes that were built from a known motor path, with fine angles, through the lock and along the limits. Each got a plan that points the camera correctly.
- 60,000 orientations from 10⁻¹⁰° to 100° off the lock, some as 32-bit floats and some scaled by up to 10¹⁵⁴. Every plan pointed correctly, and its last pose was accepted as the next start.
- 18,000 still or slowly panning shots from a start, most at or near the lock. No motor moved without need.
- 40,000 shots with extreme times, speeds, steps, tolerances, limits and starts. None panicked or was slow.
- 400 ten-minute shots at or near the lock, with up to 3,000 takes. None took over 3 s. Four of the slowest kinds, at an hour and 250 samples a second, took 12 to 25 s each while run together.
- README.md's example, from a new project, and carrying on from its last pose.
