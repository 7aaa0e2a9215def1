import arrays
import gimbal { Sample }
import extra/space

// Returns the sample as a planning tool would store it, in 32-bit floats.
pub fn in_32_bits(sample: Sample) -> Sample {
  parts = arrays.map(sample.orientation.to_f32().parts, part => F64(part))
  Sample { ..sample, orientation: space.Quat { parts } }
}
