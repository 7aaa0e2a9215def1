// A patch holds many poses in a few numbers, so wide limits cost no more than narrow ones.

import ./angles { Pose, half_turn, turn }
import ./span { Span }

// The poses that come from `base` by any amount of `slide` (see Solutions), and any of each axis's
// numbers of whole `turns`. An axis with none may add as many as it likes.
pub data Patch { base: Pose, slope: Int, slide: Span, turns: [Span?; 3] }

pub fn Patch.is_empty(self) -> Bool {
  @slide.is_empty() or @turns.any(turns => turns is some(span) and span.is_empty())
}

// Returns the pose at this amount of slide, before any whole turns are added.
pub fn Patch.slid(self, amount: Int) -> Pose {
  [@base[0] + amount, @base[1], @base[2] + @slope * amount]
}

// Returns a pose that's near `target`. The third axis gets as near as it can, so that a spin while
// the camera looks straight down goes to the first axis.
pub fn Patch.nearest(self, target: Pose) -> Pose {
  halfway = @slid((@slide.low + @slide.high) / 2)
  third = @nearest_on_axis(2, halfway[2], target[2])
  unslid_third = @base[2] + third - halfway[2]
  var pose = @slid(@slide.nearest(@slope * (target[2] - unslid_third)))
  for axis in 0..3 {
    pose[axis] = @nearest_on_axis(axis, pose[axis], target[axis])
  }

  pose
}

// Adds the whole turns that bring `angle` nearest to `target`.
fn Patch.nearest_on_axis(self, axis: Int, angle: Int, target: Int) -> Int {
  wanted = (target - angle + half_turn).floor_div(turn)
  angle + turn * (if @turns[axis] is some(allowed) { allowed.nearest(wanted) } else { wanted })
}

// Returns the numbers of whole turns that bring `angle` into `range`.
pub fn turns_into(range: Span, angle: Int) -> Span { range.shifted(-angle).divided(turn) }
