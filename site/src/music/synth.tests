import ../rules/flutes { rack }
import ./helpers { listen, loudest_flute, peak, steepest_step, strength }

const rate = 16_000.0
const half_second = 8000

fn sound_of(breath: Breath) -> List<F64> {
  var synth = Synth(rate)
  synth.blow(breath)
  listen(edit synth, half_second).left
}

test "at its sweet spot, each flute is the loudest thing that's heard" {
  for flute in rack {
    expect loudest_flute(sound_of(Breath { fitted: [flute], airspeed: flute.sweet_spot() }), rate)
      == flute
  }
}

test "a flute isn't heard just outside its range, or when it isn't fitted" {
  hertz = Flute.xe.hertz
  expect strength(sound_of(Breath { fitted: [:xe], airspeed: 830 }), hertz, rate) > 0.03
  expect strength(sound_of(Breath { fitted: [:xe], airspeed: 814 }), hertz, rate) < 0.004
  expect strength(sound_of(Breath { fitted: [:xe], airspeed: 1026 }), hertz, rate) < 0.004
  expect strength(sound_of(Breath { fitted: [:ho], airspeed: 920 }), hertz, rate) < 0.004
}

test "where two ranges overlap, both flutes sound over the drone" {
  sound = sound_of(Breath { fitted: [:ho, :xu, :xe], airspeed: 570 })
  expect Flute.all.filter(flute => strength(sound, flute.hertz, rate) > 0.05) == [:ho, :xu, :mother]
}

test "the sound comes from the kite's side of the sky" {
  var synth = Synth(rate)
  synth.blow(Breath { fitted: [:xe], airspeed: 920, side: -1.0 })
  ears = listen(edit synth, half_second)
  expect peak(ears.left) > 1.5 * peak(ears.right)
}

test "it's silent until it's blown, and dies away afterward" {
  var synth = Synth(rate)
  expect peak(listen(edit synth, half_second).left) == 0.0
  synth.blow(Breath { fitted: [:xe], airspeed: 920 })
  synth.pluck(:xe)
  expect 0.2 < peak(listen(edit synth, half_second).left) < 0.8
  synth.blow(none)
  for _ in 0..8 { _ = listen(edit synth, half_second) }
  expect peak(listen(edit synth, half_second).left) < 0.001 and synth.plucks.is_empty()
}

test "in either ear, the echo of a click falls to a thousandth in about two seconds" {
  synth = Synth(48_000.0)
  var echo = if each(true, false) { copy synth.left_echo } else { copy synth.right_echo }
  levels = List.filled_by(4 * 48_000, at => echo.answer(if at == 0 { 1.0 } else { 0.0 }).abs())
  loudest = peak(levels)
  last_heard = levels.find_last_where(level => level >= loudest / 1000.0) else panic("no echo")
  expect 1900 <= last_heard / 48 <= 2120
}

test "a pluck rings an octave above its flute" {
  var synth = Synth(rate)
  synth.pluck(:cong)
  expect strength(listen(edit synth, half_second).left, 880.0, rate) > 0.05
}

// Two synthesizers that are blown alike, except that one never carries this flute. They make the
// same noise, so their samples differ exactly when the flute sounds.
pub type Twins { flute: Flute, whole: Synth, lacking: Synth }

pub fn Twins.new(flute: Flute, samples_a_second: F64 = rate) -> Twins {
  Twins { flute, whole: echoless(samples_a_second), lacking: echoless(samples_a_second) }
}

// Its echo is so far away that nothing comes back during a test. It has pipes for just these
// flutes.
pub fn echoless(samples_a_second: F64, flutes: [Flute] = Flute.all) -> Synth {
  far_away = Echo(samples_a_second, 1000.0)
  pipes = flutes.map(flute => Pipe(flute))
  Synth { ..Synth(samples_a_second), pipes, left_echo: far_away, right_echo: far_away }
}

pub fn Twins.blow(edit self, breath: Breath?) {
  @whole.blow(breath)
  @lacking.blow(breath.map(it => Breath { ..it, fitted: it.fitted.filter(one => one != @flute) }))
}

// In how many of the next milliseconds the flute is heard.
pub fn Twins.ms_heard(edit self, ms: Int) -> Int {
  var whole = List.filled(2 * (@whole.rate / 1000.0).to_int_clamped(), F32(0.0))
  var lacking = copy whole
  var heard = 0
  for _ in 0..ms {
    @whole.fill(edit whole)
    @lacking.fill(edit lacking)
    if whole != lacking { heard += 1 }
  }

  heard
}

// Xê speaks from 815 to 1025. Each of these changes crosses an end of that range when it's 63%
// done, which a smoothing over 25 ms reaches after 25 ms.
test "a flute stops or starts 25 ms after the airspeed leaves or enters its range" {
  (from, to, expected_ms) = each((920, 1088, 25), (920, 752, 25), (1200, 922, 75), (640, 918, 75))
  var twins = Twins(:xe, samples_a_second: each(24_000.0, 48_000.0))
  twins.blow(Breath { fitted: [:xe], airspeed: Airspeed(from) })
  _ = twins.ms_heard(100)
  twins.blow(Breath { fitted: [:xe], airspeed: Airspeed(to) })
  expect expected_ms <= twins.ms_heard(100) <= expected_ms + 1
}

test "when the breath stops, a flute has faded within 75 ms" {
  var twins = Twins(:xe)
  twins.blow(Breath { fitted: [:xe], airspeed: 920 })
  expect twins.ms_heard(100) == 100
  twins.blow(none)
  expect 70 <= twins.ms_heard(75) and twins.ms_heard(100) == 0
}

test "a second flight sounds its own flutes, and not the first one's" {
  (flute, first_ms, second_ms) = each((Flute.ho, 100, 0), (Flute.xu, 0, 100))
  var twins = Twins(flute)
  twins.blow(Breath { fitted: [:ho], airspeed: 570 })
  expect twins.ms_heard(100) == first_ms
  twins.blow(none)
  silence_ms = each(0, 100)
  _ = twins.ms_heard(silence_ms)
  twins.blow(Breath { fitted: [:xu], airspeed: 570 })

  // With no time to fade, Hò is cut off, and its last wave has to come to rest.
  settling_ms = if flute == :ho and silence_ms == 0 { 2 } else { 0 }
  expect twins.ms_heard(100) == second_ms + settling_ms
}

test "after a silence, no flute between the old airspeed and the new one is heard" {
  var twins = Twins(:xe)
  twins.blow(Breath { fitted: [:xe], airspeed: 1300 })
  expect twins.ms_heard(100) == 0
  twins.blow(none)
  expect twins.ms_heard(each(0, 100)) == 0
  twins.blow(Breath { fitted: [:xe], airspeed: 400 })
  expect twins.ms_heard(100) == 0
}

test "a kite that slows through a flute's range sounds it, but a leap in time doesn't" {
  (clock_ms, is_heard) = each((0, false), (4999, false), (5000, true), (5100, true), (5101, false))
  var twins = Twins(:xe)
  twins.blow(Breath { fitted: [:xe], airspeed: 1300, clock_ms: 5000 })
  expect twins.ms_heard(100) == 0
  twins.blow(Breath { fitted: [:xe], airspeed: 400, clock_ms })
  expect (twins.ms_heard(100) > 0) == is_heard
}

test "a running synthesizer keeps to both ends of every flute's range" {
  for flute in rack {
    var twins = Twins(flute)
    heard = [flute.slowest - 1, flute.slowest, flute.fastest, flute.fastest + 1].map(speed => {
      twins.blow(Breath { fitted: [flute], airspeed: Airspeed(speed) })
      _ = twins.ms_heard(200)
      twins.ms_heard(10)
    })

    expect heard == [0, 10, 10, 0]
  }
}

type Puff { breath: (List<Flute>, Airspeed)?, ms: u8 }
type Puffs = List<Puff> where it.size <= 6

test "whatever came before, a quarter of a second later just the right flutes sound" (
  before: Puffs,
  flutes: List<Flute>,
  airspeed: Airspeed,
) {
  for flute in rack {
    var twins = Twins(flute)
    for puff in before {
      twins.blow(puff.breath.map(it => Breath { fitted: Kit(it.0).fitted, airspeed: it.1 }))
      _ = twins.ms_heard(Int(puff.ms) / 8)
    }

    fitted = Kit(flutes).fitted
    twins.blow(Breath { fitted, airspeed })
    _ = twins.ms_heard(250)
    is_due = fitted.has(flute) and flute.slowest <= airspeed <= flute.fastest
    expect twins.ms_heard(5) == if is_due { 5 } else { 0 }
  }
}

test "both drones are heard, each in its own range" {
  heard = [250, 630, 1290, 1710].map(speed => {
    sound = sound_of(Breath { fitted: [], airspeed: Airspeed(speed) })
    [Flute.mother, :father].filter(drone => strength(sound, drone.hertz, rate) > 0.02)
  })

  expect heard == [[], [:mother], [:father], []]
}

test "a pluck is heard over one that's still ringing" {
  var synth = Synth(rate)
  synth.pluck(:cong)
  _ = listen(edit synth, half_second)
  synth.pluck(:xe)
  sound = listen(edit synth, half_second).left
  expect strength(sound, 784.0, rate) > 0.05 and strength(sound, 880.0, rate) > 0.01
}

test "leaping from a note back to the launch doesn't click" {
  var synth = Synth(48_000.0)
  synth.blow(Breath { fitted: [:ho], airspeed: 500, clock_ms: 5000 })
  note = listen(edit synth, each(4830, 4880, 4930)).left
  synth.blow(Breath { fitted: [:ho], airspeed: 0 })
  expect steepest_step(note + listen(edit synth, 48).left) <= steepest_step(note)
}

type Move { to: (Airspeed, u8)?, is_other_note: Bool, samples: u16 }
type Moves = List<Move> where it.size <= 6

// The glide alone can add up to 0.02 to a step, when it's crossing the edge of a range at its
// fastest.
test "no start, stop, leap or join makes the sound jump" (flutes: List<Flute>, moves: Moves) {
  var synth = echoless(48_000.0), last = 0.0
  for move in moves {
    var undisturbed = copy synth
    own_step = (listen(edit undisturbed, 1).left[0] - last).abs()
    note = if move.is_other_note { 1 } else { 0 }
    synth.blow(move.to.map(it => Breath { fitted: flutes, airspeed: it.0, clock_ms: it.1, note }))
    sound = listen(edit synth, 1000 + Int(move.samples) % 3000).left
    expect (sound[0] - last).abs() < own_step + 0.02
    last = sound[sound.size - 1]
  }
}
