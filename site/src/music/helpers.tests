import math { tau }
import ../rules/flutes { Flute }

// How strongly one pitch sounds in these samples, as the height of its sine wave.
pub fn strength(samples: [F64], hertz: F64, rate: F64) -> F64 {
  var real = 0.0, imaginary = 0.0
  for index, sample in samples {
    // Fading both ends keeps one pitch from leaking into its neighbors.
    faded = sample * (1.0 - (tau * F64(index) / F64(samples.size)).cos())
    real += faded * (tau * hertz * F64(index) / rate).cos()
    imaginary += faded * (tau * hertz * F64(index) / rate).sin()
  }

  2.0 * real.hypot(imaginary) / F64(samples.size)
}

pub fn loudest_flute(samples: [F64], rate: F64) -> Flute? {
  Flute.all.max_by(flute => (1e6 * strength(samples, flute.hertz, rate)).to_int_clamped())
}
