// Why there's no plan.

part of gimbal

// `bad_travel`, `bad_speed`, `bad_start` and `start_past_limit` hold an axis's index, and the other
// numbers are indexes into the track.
pub type PlanError =
  | blocked(List<Conflict>)
  | out_of_reach(Int)
  | too_fast(Int)
  | out_of_order(Int)
  | not_a_rotation(Int)
  | empty_window(Window)
  | bad_travel(Int)
  | negative_step
  | negative_tolerance
  | bad_speed(Int)
  | negative_settling
  | bad_start(Int)
  | start_past_limit(Int)
  | start_off_track(Window)

// A window in which the gimbal would have to flip.
pub data Conflict {
  // The window after merging, which may be several of the caller's.
  window: Window,

  // The middle axis's angle at the gimbal lock that's nearest to the flip.
  lock_angle: Degrees,

  // How far the track is from that lock there. If it's far, the cause isn't the lock. It's a limit,
  // or with timing, a jump in the pause.
  clearance: Degrees,

  // The window's first sample that can't be reached without a flip, or the one just after the
  // window. If the gimbal can't be back on the track by the end of the pause before the window,
  // it's that pause's last sample.
  sample: Int,

  // The fewest extra milliseconds that a flip across the whole pause just before the window would
  // need, to get the gimbal through the window. It's none if no amount would do, if no pause comes
  // just before the window, or if the gimbal has no timing.
  shortfall_ms: Int? = none,
}

pub Conflict is Shown {
  fn text(self) -> Text {
    lock = "{@clearance.text().without_trailing_zeros()}° from the lock at {@lock_angle.text().without_trailing_zeros()}°"
    need = "the window from {@window} needs a flip by sample {@sample}, {lock}"
    shortfall_ms = @shortfall_ms else return need
    "{need}, and the pause before it is {shortfall_ms} ms too short"
  }
}

pub PlanError is Shown {
  fn text(self) -> Text {
    match self {
      :blocked(conflicts) => conflicts.map(conflict => conflict.text()).join("; ")
      :out_of_reach(sample) => "no motor angles within the limits give sample {sample}"
      :too_fast(sample) => "the track moves too fast for the motors to reach sample {sample}"
      :out_of_order(sample) => "sample {sample} isn't later than the one before it"
      :not_a_rotation(sample) => "the orientation of sample {sample} can't be normalized"
      :empty_window(window) => EmptyWindow { window }.text()
      :bad_travel(axis) => "the limits of axis {axis} are backward, or beyond a trillion degrees"
      :negative_step => "the maximum step is negative"
      :negative_tolerance => "the lock tolerance is negative"
      :bad_speed(axis) => "the speed of axis {axis} is less than a degree a second"
      :negative_settling => "the settling time is negative"
      :bad_start(axis) => "the start of axis {axis} is beyond a trillion degrees"
      :start_past_limit(axis) => "the start of axis {axis} is past its limits"
      :start_off_track(window) =>
        "the start is off the track, and the window from {window} needs it on the track"
    }
  }
}
