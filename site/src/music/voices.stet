// The two instruments: a bamboo pipe, and the plucked string that answers a credited note.
import math { tau }
import ../rules/flutes { Airspeed, Flute, Kit }

pub type Pipe { pub readonly flute: Flute, phase: F64 = 0.0, low: F64 = 0.0, band: F64 = 0.0 }

pub fn Pipe.new(flute: Flute) -> Pipe { Pipe { flute } }

// How hard a flute is blown, from -0.5 to 0.5 across its range. It goes a little sharp as it rises.
pub fn pressure_at(flute: Flute, airspeed: Airspeed) -> F64 {
  F64(airspeed - flute.sweet_spot()) / F64(flute.fastest - flute.slowest)
}

// The pipe's next sample. The noise is the turbulence of the air, from -1 to 1. A least gain can
// make a flute louder, and a fixed pressure holds its pitch, but neither makes a silent one sound.
pub fn Pipe.blow(
  edit self,
  kit: Kit,
  airspeed: Airspeed,
  noise: F64,
  rate: F64,
  least_gain: F64 = 0.0,
  fixed_pressure: F64? = none,
) -> F64 {
  // The first rule holds for each sample that's made, and not just for the picture.
  claim if not (kit.carries(@flute) and @flute.slowest <= airspeed <= @flute.fastest) {
    result == 0.0
  }

  flown_gain = kit.gain(@flute, airspeed)
  if flown_gain == 0.0 { return 0.0 }
  gain = max(flown_gain, least_gain)
  pressure = fixed_pressure else pressure_at(@flute, airspeed)
  stride = tau * @flute.hertz * (1.0 + 0.007 * pressure) / rate
  @phase = (@phase + stride) % tau
  volume = if @flute.is_drone() { 0.085 } else { 0.2 }
  volume * gain * (@tone(gain) + @breath(noise, stride))
}

// Bending a sine wave adds its second and third harmonics. A drone needs more of them, to be heard
// from a small speaker.
fn Pipe.tone(self, gain: F64) -> F64 {
  sine = @phase.sin()
  richness = if @flute.is_drone() { 0.45 } else { 0.08 + 0.12 * gain }
  sine + richness * (2.0 * sine * sine - 1.0 + 0.5 * sine * (3.0 - 4.0 * sine * sine))
}

// Noise that rings in the pipe at its own pitch, which is what makes it sound like bamboo.
fn Pipe.breath(edit self, noise: F64, stride: F64) -> F64 {
  @low += stride * @band
  @band += stride * (noise - @low - 0.06 * @band)
  0.028 * @band / stride.sqrt() + 0.012 * noise
}

// The string sounds an octave above its flute. Like a đàn bầu's, it slides up to the note and then
// wavers.
pub type Pluck { hertz: F64, seconds: F64 = 0.0, phase: F64 = 0.0 }

pub fn Pluck.new(flute: Flute) -> Pluck { Pluck { hertz: 2.0 * flute.hertz } }
pub fn Pluck.has_faded(self) -> Bool { @seconds > 3.5 }

pub fn Pluck.ring(edit self, rate: F64) -> F64 {
  @seconds += 1.0 / rate
  brightness = (-7.0 * @seconds).exp()
  waver = 0.007 * min(@seconds, 1.0) * (tau * 5.2 * @seconds).sin()
  @phase += tau * @hertz * (1.0 - 0.04 * brightness.powi(4) + waver) / rate
  envelope = min(@seconds / 0.004, 1.0) * (-2.1 * @seconds).exp()
  0.2 * envelope * (@phase + 1.3 * brightness * @phase.sin()).sin()
}
