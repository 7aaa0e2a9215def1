import gimbal { Sample }
import extra/space

// Returns the sample as a planning tool would store it, in 32-bit floats.
pub fn in_32_bits(sample: Sample) -> Sample {
  [x, y, z, w] = sample.orientation.to_f32().parts
  Sample { ..sample, orientation: space.Quat { parts: [F64(x), F64(y), F64(z), F64(w)] } }
}
