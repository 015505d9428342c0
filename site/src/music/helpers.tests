import math { tau }
import ../rules/flutes { Flute }
import ./synth { Synth }

// How strongly one pitch sounds in these samples, as the height of its sine wave.
pub fn strength(samples: [F64], hertz: F64, rate: F64) -> F64 {
  var real = 0.0, imaginary = 0.0
  for index, sample in samples {
    // Fading both ends keeps one pitch from leaking into its neighbors.
    faded = sample * (1.0 - (tau * F64(index) / F64(samples.size)).cos())
    real += faded * (tau * hertz * F64(index) / rate).cos()
    imaginary += faded * (tau * hertz * F64(index) / rate).sin()
  }

  2.0 * real.hypot(imaginary) / F64(samples.size)
}

pub fn loudest_flute(samples: [F64], rate: F64) -> Flute? {
  Flute.all.max_by(flute => (1e6 * strength(samples, flute.hertz, rate)).to_int_clamped())
}

pub data Ears { left: List<F64>, right: List<F64> }

// The next samples, as each ear hears them.
pub fn listen(edit synth: Synth, count: Int) -> Ears {
  var samples = List.filled(2 * count, F32(0.0))
  synth.fill(edit samples)
  Ears {
    left: samples.chunks(2).map(pair => F64(pair[0])),
    right: samples.chunks(2).map(pair => F64(pair[1])),
  }
}

pub fn peak(samples: [F64]) -> F64 { samples.map(sample => sample.abs()).max() else 0.0 }

// A click is a step from one sample to the next that's larger than the music's own.
pub fn steepest_step(samples: [F64]) -> F64 {
  peak(List.filled_by(samples.size - 1, index => samples[index + 1] - samples[index]))
}

// A WAV file's samples from this time on. Ear 0 is the left.
pub fn excerpt(file: [u8], from_ms: Int, length_ms: Int = 200, ear: Int = 0) -> List<F64> {
  List.filled_by(24 * length_ms, index => {
    word = file.le16(44 + 2 * ear + 4 * (from_ms * 24 + index)) else panic("the file is too short")
    F64(i16.wrap(word)) / 32_768.0
  })
}
