// The echo of the open fields, which is a small Schroeder reverberator.

type Delay { samples: List<F64>, at: Int = 0, muffled: F64 = 0.0 }

fn Delay.new(ms: F64, rate: F64) -> Delay {
  Delay { samples: List.filled((ms * rate / 1000.0).to_int_clamped(1, 100_000), 0.0) }
}

fn Delay.push(edit self, sample: F64) {
  @samples[@at] = sample
  @at = (@at + 1) % @samples.size
}

// Repeats a sound, more softly and more dully each time.
fn Delay.repeat(edit self, input: F64) -> F64 {
  heard = @samples[@at]
  @muffled += 0.55 * (heard - @muffled)
  @push(input + 0.78 * @muffled)
  heard
}

// Smears a sound in time, and leaves its tone alone.
fn Delay.smear(edit self, input: F64) -> F64 {
  heard = @samples[@at] - 0.6 * input
  @push(input + 0.6 * heard)
  heard
}

pub type Echo { repeats: List<Delay>, smears: List<Delay> }

// Giving each ear a different stretch makes the space seem wide.
pub fn Echo.new(rate: F64, stretch: F64) -> Echo {
  Echo {
    repeats: [53.1, 61.7, 71.3, 83.9, 97.3, 109.1].map(ms => Delay(ms * stretch, rate)),
    smears: [12.6, 5.1].map(ms => Delay(ms * stretch, rate)),
  }
}

pub fn Echo.answer(edit self, input: F64) -> F64 {
  var sound = 0.0
  for edit delay in @repeats { sound += delay.repeat(input) }
  for edit delay in @smears { sound = delay.smear(sound) }
  0.07 * sound
}
