// The owner's drone, and short ways to write a shot for it.

import gimbal { Degrees, FlipKind, Gimbal, Plan, Sample, Timing, Window }
import extra/space

pub const drone = Gimbal {
  order: :zyx,
  travel: [:between(-320, 320), :between(-120, 30), :between(-200, 200)],
  max_step: 15,
  timing: Timing { speeds: [90, 60, 90] },
}

pub const whole_shot = window(0, 100_000)

// The motor angles that a track is made from.
pub type Path = List<[Degrees; 3]>

pub fn untimed(rig: Gimbal) -> Gimbal { Gimbal { ..rig, timing: none } }

pub fn window(start_ms: Int, end_ms: Int) -> Window { Window { start_ms, end_ms } }

pub fn float(angle: Degrees) -> F64 { F64(angle.units) / 1e6 }

pub fn track_of(path: Path, apart_ms: Int = 500, order: space.EulerOrder = :zyx) -> List<Sample> {
  List.filled_by(path.size, at => {
    [first, middle, third] = path[at]
    Sample.from_degrees(apart_ms * at, order, float(first), float(middle), float(third))
  })
}

pub fn panning(pans: [F64], tilt: F64 = 0.0, apart_ms: Int = 500) -> List<Sample> {
  List.filled_by(pans.size, at => Sample.from_degrees(apart_ms * at, :zyx, pans[at], tilt, 0.0))
}

pub fn tilting(tilts: [F64], apart_ms: Int = 500) -> List<Sample> {
  List.filled_by(tilts.size, at => Sample.from_degrees(apart_ms * at, :zyx, 0.0, tilts[at], 0.0))
}

// Returns the sample as a planning tool would store it, in 32-bit floats.
pub fn in_32_bits(sample: Sample) -> Sample {
  [x, y, z, w] = sample.orientation.to_f32().parts
  Sample { ..sample, orientation: space.Quat { parts: [F64(x), F64(y), F64(z), F64(w)] } }
}

pub fn flip_times(made: Plan) -> List<(FlipKind, Int, Int)> {
  made.flips.map(flip => (flip.kind, flip.start_ms, flip.end_ms))
}

pub fn angles_of(made: Plan, axis: Int) -> List<Degrees> { made.angles.map(angles => angles[axis]) }
