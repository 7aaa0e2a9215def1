# Reviews

## 2027-01-07, of commit 649ca99

### Bugs
Both are small, and need a very long pan with some change of roll. The gimbal is the owner's: order zyx, pan from -320° to 320°, tilt from -120° to 30°, and roll from -200° to 200°. A pose is its pan, tilt and roll.

**1. With a large maximum step, a pan that's far from the lock is blocked.**
- Input: a maximum step of 180°, and no timing. Two samples, (0°, -30°, 0°) at 0 ms and (175°, -30°, 10°) at 1000 ms, with a window from 0 to 5000 ms.
- Right answer: those two poses, with no flip. They're within the limits, no motor moves more than the step or half a turn, and the tilt stays 60° from the lock, on the same side of it. NOTES.md says that any such move isn't a flip, and rule 2 promises a plan. With a roll of 0° in place of 10°, that's what I get.
- What it did: `:blocked`, with that window, the lock at -90°, a clearance of 60°, and sample 1. It's the same with tilt from -80° to 30° and roll from -45° to 45°, where the gimbal has no other solution to change to. (0°, -45°, 0°) to (150°, -45°, 35°) is blocked too.
- At a tilt of -60° the same shot gets a plan, but its second pose is (-5°, -120°, -170°), with no flip listed. So in the take the tilt goes through the lock and the roll turns 170°, though (175°, -60°, 10°) is within every limit and step.

**2. A reposition or an unwind is called `:other_solution`.** The angles and times are right.
- Input: a maximum step of 15°, speeds of 90°, 60° and 90° a second, and a start of (0°, 0°, 0°). Eight samples of (178°, -10°, 5°), 500 ms apart from 0 ms, with a window from 2501 to 3501 ms.
- Right answer: one `:reposition`, from 0 to 2000 ms. The gimbal turns around to its mark, at least 80° from the lock. README.md has `:other_solution` for a change to the other motor angles, and the roll here moves only 5°.
- What it did: that flip, with the kind `:other_solution`. From a start of (0°, -30°, 0°) to (175°, -30°, 5°) it's a reposition, and with a roll of 6° it isn't. A jump in the track with no start does the same.
- From a start of (300°, -30°, 0°) to (115°, -30°, 10°), with the window from 3001 ms, it's `:other_solution` too. That should be an `:unwind`, as it is with a roll of 0°.

### For the owner to decide
The maximum step is 15° and the speeds are as above, unless they're given.
- **A take that begins 1 ms after an off-track start gets a plan with no warning.** This is the open question in NOTES.md. From a start of (75°, -10°, 0°), on a track that stays at (90°, -10°, 0°) with samples 500 ms apart, a window from 0 ms is refused. One from 1 ms records nearly all of a 15° pan that the track doesn't have. With a step of 180°, no timing and a start at -80°, it records a pan of 170°.
- **The lock tolerance also excuses a start that's far from the lock.** With a tolerance of 5°, a start of (85°, -10°, 0°) on that track is accepted while recording. So raising it for shots near the lock loosens this check for every shot.
- **A start that's read from the encoders is easily refused.** With the default tolerance, a pan of 90.002° on that track is `:start_off_track` in a take. A tilt of 30.0005° is `:start_past_limit`, though a track may have that tilt.
- **The lock tolerance doesn't help the middle axis reach.** With a tolerance of 0.8° and a tilt that stops at -89.9°, a track at -90° is out of reach. The limit itself would keep rule 5.
- **A track of 32-bit floats that moves at just a motor's speed is too fast.** Pans of 0°, 9°, 18°, 100 ms apart and in a take, are refused at sample 2. They get a plan as 64-bit floats. README.md warns of this for the maximum step.

### What I tried
All of it went through a caller of my own, and found nothing else.
- 52,000 shots on grids of 15° and 45°, against a separate search of every pose, in all twelve orders, with and without timing and a start. The flips' samples, the first conflict's sample and its shortfall agreed. At lock the grid gives only an upper bound for a shortfall. That search tells the two solutions apart as the program does, so it couldn't see the bugs above.
- 40,000 takes that were built from a known motor path, with fine angles, through the lock and along the limits. Each got a plan that points the camera correctly.
- 60,000 orientations from 10⁻¹⁰° to 100° off the lock, some as 32-bit floats and some scaled by up to 10¹⁵⁴. Every plan pointed correctly, and its last pose was accepted as the next start.
- 18,000 still or slowly panning shots from a start, most at or near the lock. No motor moved without need.
- 40,000 shots with extreme times, speeds, steps, tolerances, limits and starts. None panicked or was slow.
- 400 ten-minute shots at or near the lock, with up to 3,000 takes. None took over 3 s. Four of the slowest kinds, at an hour and 250 samples a second, took 12 to 25 s each while run together.
- README.md's example, from a new project, and carrying on from its last pose.

## 2027-01-07, a second review, of commit 45be4ab

### Bugs
All three need a `lock_tolerance` above the default, such as the 0.8° that README.md recommends for 32-bit floats. The gimbal is the owner's, as above, with a maximum step of 15°. With timing, the speeds are 90°, 60° and 90° a second, and the settling time is 0.

**1. A plain tilt through the lock turns the pan and the roll by 180° in a take, with no flip listed.**
- Input: timing, and a tolerance of 0.8°. The pan and roll are 0°, samples are 4 ms apart, and one window covers them all. The tilt goes from -80° to -90.3° by 0.01° a sample, stays there for 750 more samples, and goes on to -100° at the same rate.
- Right answer: the track's own angles, with the pan and roll at 0° throughout. They keep every limit and speed, and they're what the default tolerance gives. NOTES.md says that at lock the third axis moves only when it has to, and the spec wants no change of solution in a take.
- What it did: the tilt turns back at -90°, and waits at -89.7°. From 5168 to 7164 ms, the pan goes to -180° and the roll to 180°, at top speed. The plan ends in the other solution, at (-180°, -80°, 180°), and has no flips.
- It needs no hold, and no timing. With a tolerance of 5°, take a tilt from -85° to -95° by 0.01° every 10 ms. That does the same with timing, from a start of (0°, -85°, 0°) too, and with no timing and a maximum step of 1°.

**2. A steady tilt through the lock goes backward in a take, and then jumps.**
- Input: a tolerance of 0.8°, and timing. The pan and roll are 0°. Twelve samples, 40 ms apart and all in a window, have tilts of -89.5°, -89.6°, and so on to -90.6°.
- Right answer: those tilts, which the motor can follow exactly. The tolerance is there to save a flip, and this shot needs none.
- What it did: after -90°, the tilts are -89.9°, -89.8°, -89.7°, -89.6° and then -90.5°. That's just within rule 5, but the picture moves the wrong way for four samples, and then jerks by nine times the track's move.
- With a tolerance of 5°, with or without timing, tilts of -87° to -94° that are 250 ms apart come back as -87°, -88°, -89°, -90°, -89°, -88°, -93°, -94°.

**3. With timing, a spin just beside the lock takes minutes to plan.**
- Input: the last shot of test/long_timed_tracks.stet, with a tilt of -89.7° in place of -90°, and a tolerance of 0.8°. That's 900,000 samples, 4 ms apart, whose pan gains 0.1° at each. Pan and roll travel from -9999° to 9999°, and there are 500 windows of 2200 ms, one every 7200 ms.
- Right answer: a plan in about 20 s, which is README.md's figure at lock for such limits and motors. At a tilt of -90° it takes 10 s, and has the same 70 flips.
- What it did: it took 220 s, run alone. With limits of ±1800°, it took 68 s, against 11 s at -90°. README.md gives 4 to 15 s for limits that aren't dozens of turns wide.

### For the owner to decide
- **Lining up at lock is left to the last moment, even if that's in a take and a pause had room for it.** With timing and samples 500 ms apart, take (0°, -80°, 0°), then twenty of (0°, -90°, 0°), and then (80°, -80°, -80°). The windows are 0 to 501 ms and 7000 to 10501 ms. The outer axes wait through the pause, and turn 80° each in the take. README.md says that this leaves the picture still. But with a tolerance of 5° and a tilt of -88°, the picture drifts by 2.15° while the track is still.
- **A larger tolerance can block a shot, if the maximum step is over 45°.** With a step of 60°, no timing and a tilt that stops at -90°, a take of (0°, -84°, 0°), (60°, -86°, -60°), (120°, -84°, -120°) gets a plan. With a tolerance of 10° it's blocked, by the rule on moves into the lock and out of it.
- **The fewest flips can mean ignoring most of a pause.** With timing and no windows, take 200 samples, 500 ms apart, at a tilt of -10°. The pan is 90° from sample 2 to sample 196, and otherwise 0°. The plan has one reposition of 98 s, in which no motor moves, so the camera never goes to the mark. That would matter to a crew that frames or rehearses between takes.

### What I tried
All of it went through a caller of my own, and found nothing else. The first review's two bugs are still open.
- 42,000 shots with fine angles, in all twelve orders, with tolerances up to 20°, and most with timing. Each had as many flips when it was run backward. None got worse with wider limits, a larger step or tolerance, faster motors or fewer windows.
- Each plan for those pointed correctly. It kept its flips when it was planned again from its own first pose, from a later one, or with everything but its flips recorded. About 3,700 shortfalls were just enough, and a millisecond less wasn't.
- 12,000 takes that tilt steadily through the lock, some with a hold or a slow pan. With the default tolerance, none moved the roll or tilted backward. At 0.8° or 5°, over half had bug 2, and about one in forty had bug 1.
- 2,100 timed shots of up to four minutes, most at or beside the lock, with windows as close together as one for each frame. The slowest took 7 s, and led to bug 3.
- Quaternions scaled by 10⁻³¹⁰ to 10³⁰⁸. Each got the right angles, or was refused as not a rotation.
