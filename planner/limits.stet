// The motors' limits, and the allowance that an angle has past them.

part of gimbal

// An angle that's past a limit by no more than this counts as within it, and is given the limit.
const limit_allowance: Degrees = 0.001

// Returns the limits with their allowance, but leaves out any that a track of this many samples
// can't get to. Keeping count of the turns on both outer axes makes a long spin at lock slow, and a
// caller may write a huge limit to mean none.
fn Gimbal.limits(self, samples: Size) -> Limits {
  claim stand_for(result, self, samples)

  origin = @start else [0, 0, 0]
  var limits: Limits = [none, none, none]
  for axis, travel in @travel {
    :between(low, high) = travel else continue

    // An endless axis starts within half a turn of the origin, and moves at most that for each
    // sample.
    room = min(origin[axis] - low, high - origin[axis])
    is_out_of_the_way = room.units / angles.half_turn > samples
    if not is_out_of_the_way {
      limits[axis] = Span { low: low.units, high: high.units }.widened(limit_allowance.units)
    }
  }

  limits
}

fn without_allowance(limit: Span?) -> Span? {
  limit.map(span => span.widened(-limit_allowance.units))
}

// Moves each angle that's past a limit onto it. That never makes a motor's move longer.
fn Gimbal.stop_at_limits(self, wanted: Plan) -> Plan {
  proved require every travel in @travel { is_usable(travel) }
  claim is_stopped_at_limits(result, wanted, self)

  [first, middle, third] = @travel
  Plan {
    ..wanted,
    angles: wanted.angles.map(pose => [
      first.nearest(pose[0]),
      middle.nearest(pose[1]),
      third.nearest(pose[2]),
    ]),
  }
}

fn Travel.nearest(self, angle: Degrees) -> Degrees {
  if self is :between(low, high) { angle.clamp(low, high) } else { angle }
}
