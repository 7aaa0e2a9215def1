// What a caller says about the shot and the gimbal.

part of gimbal

// Degrees holds about nine times this, which leaves room to add up three axes' moves.
const largest_limit: Degrees = 1_000_000_000_000

// An angle that's past a limit by no more than this counts as within it, and is given the limit.
const limit_allowance: Degrees = 0.001

// Rounding a pose to millionths of a degree may point the camera this far off the track.
const rounding: Degrees = 0.000002

// The camera's orientation relative to the gimbal's mount. It needn't be normalized.
pub data Sample { time_ms: Int, orientation: space.Quat<F64> }

// How far a motor can turn. `between` has its lowest and highest angles, which may be more than a
// turn apart, and `endless` is for a motor on a slip ring.
pub type Travel = between(Degrees, Degrees) | endless

pub data Gimbal {
  // The axes from the mount inward to the camera, so `:zyx` is pan, then tilt, then roll.
  order: space.EulerOrder,
  travel: [Travel; 3],

  // The most that any motor may move between two samples, except in a flip.
  max_step: Degrees,

  // How far off the track the camera may point at gimbal lock, where a tiny error in an orientation
  // would otherwise send the outer axes anywhere. The default absorbs the rounding of 32-bit
  // floats.
  lock_tolerance: Degrees = 0.001,

  // Without it, a flip takes just one move, however short that is.
  timing: Timing? = none,

  // Where the motors are at the time of the track's first sample, which may be off the track. A
  // plan begins exactly there. Without it, a plan begins wherever suits the shot.
  start: [Degrees; 3]? = none,
}

pub data Timing {
  // Each motor's top speed in degrees a second, in the gimbal's axis order.
  speeds: [Int; 3],

  // How long the gimbal needs after a flip, before the camera can record.
  settling_ms: Int = 0,
}

// Makes a sample from three angles in degrees. Their order needn't be the gimbal's.
pub fn Sample.from_degrees(
  time_ms: Int,
  order: space.EulerOrder,
  first: F64,
  second: F64,
  third: F64,
) -> Sample {
  orientation =
    space.Quat.from_euler(order, first.to_radians(), second.to_radians(), third.to_radians())
  Sample { time_ms, orientation }
}

fn Gimbal.validate(self) fails PlanError {
  for axis, travel in @travel {
    if travel is :between(low, high) and not (-largest_limit <= low <= high <= largest_limit) {
      fail :bad_travel(axis)
    }
  }

  if @max_step < 0 { fail :negative_step }
  if @lock_tolerance < 0 { fail :negative_tolerance }
  if @start?.find_where(angle => not (-largest_limit <= angle <= largest_limit)) is some(axis) {
    fail :bad_start(axis)
  }

  timing = @timing else return
  if timing.speeds.find_where(speed => speed < 1) is some(axis) { fail :bad_speed(axis) }
  if timing.settling_ms < 0 { fail :negative_settling }
}

// Returns the first axis whose start is past a limit. There's no allowance, since a plan can
// neither begin past the limit nor move the start onto it.
fn Gimbal.axis_past_limit(self) -> Int? {
  start = try @start
  [0, 1, 2].find_where(axis => @travel[axis].nearest(start[axis]) != start[axis])
}

// Returns the first merged window that the first move counts as in, if the start is off the track.
// A track of one sample has no move, so it's judged at that sample.
fn Gimbal.spoiled_window(self, track: [Sample], merged: [Window]) -> Window? {
  proved require windows.are_sorted_and_apart(merged) and is_in_order(track) and settling(self) >= 0
  claim (result is not none) == is_start_seen_off_track(track, self, merged)
  claim if result is some(window) { is_first_to_see_start(window, track, self, merged) }

  start = try @start
  first = try track.first()
  if @is_on_track(start, first) { return none }
  try windows.during(merged, first.time_ms, @settled_ms(track.get(1) else first)).first()
}

// Whether the pose points the camera as near to the sample as any pose of a plan has to. So a shot
// may start where the last one ended, or on a track that has been through 32-bit floats.
fn Gimbal.is_on_track(self, pose: [Degrees; 3], sample: Sample) -> Bool {
  wanted = sample.orientation.normalize() else return false
  on_limits = [0, 1, 2].count(axis => {
    @travel[axis] is :between(low, high) and (pose[axis] == low or pose[axis] == high)
  })

  error = solutions.pointing_error(in_units(pose), @order, wanted)
  error - rounding.units - on_limits * limit_allowance.units <= @lock_tolerance.units
}

// Returns the merged windows that the move to this sample counts as in.
fn Gimbal.windows_for(self, sample: Int, track: [Sample], merged: [Window]) -> [Window] {
  proved require windows.are_sorted_and_apart(merged) and is_in_order(track) and settling(self) >= 0
  require 0 < sample < track.size
  claim result.is_empty() == not is_recorded(sample, track, self, merged)
  claim windows.are_sorted_and_apart(result)
  claim every window in result { merged.has(window) and sees(window, sample, track, self) }
  claim every window in merged {
    if sees(window, sample, track, self) { result.has(window) }
  }

  windows.during(merged, track[sample - 1].time_ms, @settled_ms(track[sample]))
}

// Returns the first and last sample of the moves that count as in this window.
fn Gimbal.samples_for(self, window: Window, track: [Sample]) -> Span {
  settled_before = track.partition_point(sample => @settled_ms(sample) < window.start_ms)
  before_end = track.partition_point(sample => sample.time_ms < window.end_ms)
  Span { low: max(settled_before - 1, 0), high: min(before_end, track.size - 1) }
}

// No window starts after the last time that an Int holds, so it's safe to stop there.
fn Gimbal.settled_ms(self, sample: Sample) -> Int {
  sample.time_ms.saturating_add(@timing?.settling_ms else 0)
}

fn Gimbal.pace(self, track: [Sample]) -> Pace {
  proved require @max_step >= 0 and has_usable_timing(self) and is_in_order(track)
  claim is_pace_of(result, track, self)

  times = track.map(sample => sample.time_ms)
  Pace(@max_step.units, @timing?.speeds, times)
}

fn validate_times(track: [Sample]) fails PlanError {
  claim succeeds == is_in_order(track)

  for at in 1..track.size {
    if track[at].time_ms <= track[at - 1].time_ms { fail :out_of_order(at) }
  }
}

// Returns none if the sample's orientation can't be normalized.
fn Gimbal.solutions_for(self, sample: Sample) -> Solutions? {
  claim (result is none) == (sample.orientation.normalize() is none)
  claim if result is some(all) {
    solutions.is_nearest_lock(all.lock_angle, @order, all.principal[1])
  }

  solutions.solve(try sample.orientation.normalize(), @order, @lock_tolerance.units)
}

fn Gimbal.solutions_of(self, pose: [Degrees; 3]) -> Solutions {
  solutions.of_pose(in_units(pose), @order, @lock_tolerance.units)
}

// Returns the limits with their allowance, but leaves out any that a track of this many samples
// can't get to. Keeping count of the turns on both outer axes makes a long spin at lock slow, and a
// caller may write a huge limit to mean none.
fn Gimbal.limits(self, samples: Size) -> Limits {
  claim stand_for(result, self, samples)

  origin = @start else [0, 0, 0]
  var limits: Limits = [none, none, none]
  for axis, travel in @travel {
    :between(low, high) = travel else continue

    // An endless axis starts within half a turn of the origin, and moves at most that for each
    // sample.
    room = min(origin[axis] - low, high - origin[axis])
    is_out_of_the_way = room.units / angles.half_turn > samples
    if not is_out_of_the_way {
      limits[axis] = Span { low: low.units, high: high.units }.widened(limit_allowance.units)
    }
  }

  limits
}

fn without_allowance(limit: Span?) -> Span? {
  limit.map(span => span.widened(-limit_allowance.units))
}

// Moves each angle that's past a limit onto it. That never makes a motor's move longer.
fn Gimbal.stop_at_limits(self, wanted: Plan) -> Plan {
  proved require every travel in @travel { is_usable(travel) }
  claim is_stopped_at_limits(result, wanted, self)

  [first, middle, third] = @travel
  Plan {
    ..wanted,
    angles: wanted.angles.map(pose => [
      first.nearest(pose[0]),
      middle.nearest(pose[1]),
      third.nearest(pose[2]),
    ]),
  }
}

fn Travel.nearest(self, angle: Degrees) -> Degrees {
  if self is :between(low, high) { angle.clamp(low, high) } else { angle }
}
