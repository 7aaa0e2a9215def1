// Refuses input that's malformed, and a start that no plan could begin at.

part of gimbal

// Degrees holds about nine times this, which leaves room to add up three axes' moves.
const largest_limit: Degrees = 1_000_000_000_000

// Rounding a pose to millionths of a degree may point the camera this far off the track.
const rounding: Degrees = 0.000002

fn Gimbal.validate(self) fails PlanError {
  for axis, travel in @travel {
    if travel is :between(low, high) and not (-largest_limit <= low <= high <= largest_limit) {
      fail :bad_travel(axis)
    }
  }

  if @max_step < 0 { fail :negative_step }
  if @lock_tolerance < 0 { fail :negative_tolerance }
  if @start?.find_where(angle => not (-largest_limit <= angle <= largest_limit)) is some(axis) {
    fail :bad_start(axis)
  }

  timing = @timing else return
  if timing.speeds.find_where(speed => speed < 1) is some(axis) { fail :bad_speed(axis) }
  if timing.settling_ms < 0 { fail :negative_settling }
}

fn validate_times(track: [Sample]) fails PlanError {
  claim succeeds == is_in_order(track)

  for at in 1..track.size {
    if track[at].time_ms <= track[at - 1].time_ms { fail :out_of_order(at) }
  }
}

// Returns the first axis whose start is past a limit. There's no allowance, since a plan can
// neither begin past the limit nor move the start onto it.
fn Gimbal.axis_past_limit(self) -> Int? {
  start = try @start
  [0, 1, 2].find_where(axis => @travel[axis].nearest(start[axis]) != start[axis])
}

// Returns the first merged window that the first move counts as in, if the start is off the track.
// A track of one sample has no move, so it's judged at that sample.
fn Gimbal.spoiled_window(self, track: [Sample], merged: [Window]) -> Window? {
  proved require windows.are_sorted_and_apart(merged) and is_in_order(track) and settling(self) >= 0
  claim (result is not none) == is_start_seen_off_track(track, self, merged)
  claim if result is some(window) { is_first_to_see_start(window, track, self, merged) }

  start = try @start
  first = try track.first()
  if @is_on_track(start, first) { return none }
  try windows.during(merged, first.time_ms, @settled_ms(track.get(1) else first)).first()
}

// Whether the pose points the camera as near to the sample as any pose of a plan has to. So a shot
// may start where the last one ended, or on a track that has been through 32-bit floats.
fn Gimbal.is_on_track(self, pose: [Degrees; 3], sample: Sample) -> Bool {
  wanted = sample.orientation.normalize() else return false
  on_limits = [0, 1, 2].count(axis => {
    @travel[axis] is :between(low, high) and (pose[axis] == low or pose[axis] == high)
  })

  error = solutions.pointing_error(in_units(pose), @order, wanted)
  error - rounding.units - on_limits * limit_allowance.units <= @lock_tolerance.units
}
