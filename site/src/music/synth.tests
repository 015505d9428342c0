import ../rules/flutes { rack }
import ./helpers { loudest_flute, strength }

const rate = 16_000.0

// The next half second, as the left ear and the right hear it.
fn listen(edit synth: Synth) -> (List<F64>, List<F64>) {
  var samples = List.filled(16_000, F32(0.0))
  synth.fill(edit samples)
  (samples.chunks(2).map(pair => F64(pair[0])), samples.chunks(2).map(pair => F64(pair[1])))
}

fn sound_of(breath: Breath) -> List<F64> {
  var synth = Synth(rate)
  synth.blow(breath)
  listen(edit synth).0
}

fn peak(samples: [F64]) -> F64 { samples.map(sample => sample.abs()).max() else 0.0 }

test "at its sweet spot, each flute is the loudest thing that's heard" {
  for flute in rack {
    expect loudest_flute(sound_of(Breath { fitted: [flute], airspeed: flute.sweet_spot() }), rate)
      == flute
  }
}

test "a flute isn't heard just outside its range, or when it isn't fitted" {
  hertz = Flute.xe.hertz
  expect strength(sound_of(Breath { fitted: [:xe], airspeed: 830 }), hertz, rate) > 0.03
  expect strength(sound_of(Breath { fitted: [:xe], airspeed: 814 }), hertz, rate) < 0.004
  expect strength(sound_of(Breath { fitted: [:xe], airspeed: 1026 }), hertz, rate) < 0.004
  expect strength(sound_of(Breath { fitted: [:ho], airspeed: 920 }), hertz, rate) < 0.004
}

test "where two ranges overlap, both flutes sound over the drone" {
  sound = sound_of(Breath { fitted: [:ho, :xu, :xe], airspeed: 570 })
  expect Flute.all.filter(flute => strength(sound, flute.hertz, rate) > 0.05) == [:ho, :xu, :mother]
}

test "the sound comes from the kite's side of the sky" {
  var synth = Synth(rate)
  synth.blow(Breath { fitted: [:xe], airspeed: 920, side: -1.0 })
  (left, right) = listen(edit synth)
  expect peak(left) > 1.5 * peak(right)
}

test "it's silent until it's blown, and dies away afterward" {
  var synth = Synth(rate)
  expect peak(listen(edit synth).0) == 0.0
  synth.blow(Breath { fitted: [:xe], airspeed: 920 })
  synth.pluck(:xe)
  expect 0.2 < peak(listen(edit synth).0) < 0.8
  synth.blow(none)
  for _ in 0..8 { _ = listen(edit synth) }
  expect peak(listen(edit synth).0) < 0.001 and synth.plucks.is_empty()
}

test "a pluck rings an octave above its flute" {
  var synth = Synth(rate)
  synth.pluck(:cong)
  expect strength(listen(edit synth).0, 880.0, rate) > 0.05
}
