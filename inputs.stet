// What a caller says about the shot and the gimbal.

part of gimbal

// The camera's orientation relative to the gimbal's mount. It needn't be normalized.
pub data Sample { time_ms: Int, orientation: space.Quat<F64> }

// How far a motor can turn. `between` has its lowest and highest angles, which may be more than a
// turn apart, and `endless` is for a motor on a slip ring.
pub type Travel = between(Degrees, Degrees) | endless

pub data Gimbal {
  // The axes from the mount inward to the camera, so `:zyx` is pan, then tilt, then roll.
  order: space.EulerOrder,
  travel: [Travel; 3],

  // The most that any motor may move between two samples, except in a flip.
  max_step: Degrees,

  // How far off the track the camera may point at gimbal lock, where a tiny error in an orientation
  // would otherwise send the outer axes anywhere. The default absorbs the rounding of 32-bit
  // floats.
  lock_tolerance: Degrees = 0.001,

  // Without it, a flip takes just one move, however short that is.
  timing: Timing? = none,

  // Where the motors are at the time of the track's first sample, which may be off the track. A
  // plan begins exactly there. Without it, a plan begins wherever suits the shot.
  start: [Degrees; 3]? = none,
}

pub data Timing {
  // Each motor's top speed in degrees a second, in the gimbal's axis order.
  speeds: [Int; 3],

  // How long the gimbal needs after a flip, before the camera can record.
  settling_ms: Int = 0,
}

// Makes a sample from three angles in degrees. Their order needn't be the gimbal's.
pub fn Sample.from_degrees(
  time_ms: Int,
  order: space.EulerOrder,
  first: F64,
  second: F64,
  third: F64,
) -> Sample {
  orientation =
    space.Quat.from_euler(order, first.to_radians(), second.to_radians(), third.to_radians())
  Sample { time_ms, orientation }
}
