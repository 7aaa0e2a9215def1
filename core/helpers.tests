// Lets the core's tests give their angles in whole degrees.

import extra/space
import ./angles { Pose, degree }
import ./pace { Pace }
import ./poses { Limits, PoseSet }
import ./solutions
import ./span { Span }

pub const endless: Limits = [none, none, none]

pub fn degrees(yaw: Int, pitch: Int, roll: Int) -> Pose {
  [yaw * degree, pitch * degree, roll * degree]
}

pub fn between(low: Int, high: Int) -> Span? { Span { low: low * degree, high: high * degree } }

// Returns the poses within the limits that give this orientation.
pub fn poses_for(yaw: Int, pitch: Int, roll: Int, limits: Limits) -> PoseSet {
  radians = [yaw, pitch, roll].map(angle => F64(angle).to_radians())
  orientation = space.Quat.from_euler(:zyx, radians[0], radians[1], radians[2])
  PoseSet.within(solutions.solve(orientation, :zyx, 0), limits)
}

// The samples are a millisecond apart, and the maximum step is 30 degrees.
pub fn pace_for(samples: Size, speeds: [Int; 3]? = none) -> Pace {
  Pace(30 * degree, speeds, List.filled_by(samples, at => at))
}

// The pan can't get past 180 degrees, which it reaches at the third sample.
pub fn pan_past_the_limit() -> List<PoseSet> {
  limits = [between(-180, 180), between(-90, 90), between(-45, 45)]
  [120, 150, 180, 210, 240].map(yaw => poses_for(yaw, 0, 0, limits))
}
