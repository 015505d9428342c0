import ../rules/evenings { Evening }
import ../rules/flutes { rack }
import ../rules/helpers as flights
import ../rules/pilot { fly_through }
import ../rules/tally { Credit }
import ./helpers { loudest_flute, strength }

const rate = 16_000.0

// The next half second, as the left ear and the right hear it.
fn listen(edit synth: Synth) -> (List<F64>, List<F64>) {
  var samples = List.filled(16_000, F32(0.0))
  synth.fill(edit samples)
  (samples.chunks(2).map(pair => F64(pair[0])), samples.chunks(2).map(pair => F64(pair[1])))
}

fn sound_of(breath: Breath) -> List<F64> {
  var synth = Synth(rate)
  synth.blow(breath)
  listen(edit synth).0
}

fn peak(samples: [F64]) -> F64 { samples.map(sample => sample.abs()).max() else 0.0 }

test "at its sweet spot, each flute is the loudest thing that's heard" {
  for flute in rack {
    expect loudest_flute(sound_of(Breath { fitted: [flute], airspeed: flute.sweet_spot() }), rate)
      == flute
  }
}

test "a flute isn't heard just outside its range, or when it isn't fitted" {
  hertz = Flute.xe.hertz
  expect strength(sound_of(Breath { fitted: [:xe], airspeed: 830 }), hertz, rate) > 0.03
  expect strength(sound_of(Breath { fitted: [:xe], airspeed: 814 }), hertz, rate) < 0.004
  expect strength(sound_of(Breath { fitted: [:xe], airspeed: 1026 }), hertz, rate) < 0.004
  expect strength(sound_of(Breath { fitted: [:ho], airspeed: 920 }), hertz, rate) < 0.004
}

test "where two ranges overlap, both flutes sound over the drone" {
  sound = sound_of(Breath { fitted: [:ho, :xu, :xe], airspeed: 570 })
  expect Flute.all.filter(flute => strength(sound, flute.hertz, rate) > 0.05) == [:ho, :xu, :mother]
}

test "the sound comes from the kite's side of the sky" {
  var synth = Synth(rate)
  synth.blow(Breath { fitted: [:xe], airspeed: 920, side: -1.0 })
  (left, right) = listen(edit synth)
  expect peak(left) > 1.5 * peak(right)
}

test "it's silent until it's blown, and dies away afterward" {
  var synth = Synth(rate)
  expect peak(listen(edit synth).0) == 0.0
  synth.blow(Breath { fitted: [:xe], airspeed: 920 })
  synth.pluck(:xe)
  expect 0.2 < peak(listen(edit synth).0) < 0.8
  synth.blow(none)
  for _ in 0..8 { _ = listen(edit synth) }
  expect peak(listen(edit synth).0) < 0.001 and synth.plucks.is_empty()
}

test "in either ear, the echo of a click falls to a thousandth in about two seconds" {
  synth = Synth(48_000.0)
  var echo = if each(true, false) { copy synth.left_echo } else { copy synth.right_echo }
  levels = List.filled_by(4 * 48_000, at => echo.answer(if at == 0 { 1.0 } else { 0.0 }).abs())
  loudest = peak(levels)
  last_heard = levels.find_last_where(level => level >= loudest / 1000.0) else panic("no echo")
  expect 1900 <= last_heard / 48 <= 2120
}

test "a pluck rings an octave above its flute" {
  var synth = Synth(rate)
  synth.pluck(:cong)
  expect strength(listen(edit synth).0, 880.0, rate) > 0.05
}

// Two synthesizers that are blown alike, except that one never carries this flute. They make the
// same noise, so their samples differ exactly when the flute sounds.
type Twins { flute: Flute, whole: Synth, lacking: Synth }

fn Twins.new(flute: Flute, samples_a_second: F64 = rate) -> Twins {
  Twins { flute, whole: echoless(samples_a_second), lacking: echoless(samples_a_second) }
}

// Its echo is so far away that nothing comes back during a test.
fn echoless(samples_a_second: F64) -> Synth {
  far_away = Echo(samples_a_second, 1000.0)
  Synth { ..Synth(samples_a_second), left_echo: far_away, right_echo: far_away }
}

fn Twins.blow(edit self, breath: Breath?) {
  @whole.blow(breath)
  @lacking.blow(breath.map(it => Breath { ..it, fitted: it.fitted.filter(one => one != @flute) }))
}

// In how many of the next milliseconds the flute is heard.
fn Twins.ms_heard(edit self, ms: Int) -> Int {
  var whole = List.filled(2 * (@whole.rate / 1000.0).to_int_clamped(), F32(0.0))
  var lacking = copy whole
  var heard = 0
  for _ in 0..ms {
    @whole.fill(edit whole)
    @lacking.fill(edit lacking)
    if whole != lacking { heard += 1 }
  }

  heard
}

// Xê speaks from 815 to 1025. Each of these changes crosses an end of that range when it's 63%
// done, which a smoothing over 25 ms reaches after 25 ms.
test "a flute stops or starts 25 ms after the airspeed leaves or enters its range" {
  (from, to, expected_ms) = each((920, 1088, 25), (920, 752, 25), (1200, 922, 75), (640, 918, 75))
  var twins = Twins(:xe, samples_a_second: each(24_000.0, 48_000.0))
  twins.blow(Breath { fitted: [:xe], airspeed: Airspeed(from) })
  _ = twins.ms_heard(100)
  twins.blow(Breath { fitted: [:xe], airspeed: Airspeed(to) })
  expect expected_ms <= twins.ms_heard(100) <= expected_ms + 1
}

test "when the breath stops, a flute has faded within 75 ms" {
  var twins = Twins(:xe)
  twins.blow(Breath { fitted: [:xe], airspeed: 920 })
  expect twins.ms_heard(100) == 100
  twins.blow(none)
  expect 70 <= twins.ms_heard(75) and twins.ms_heard(100) == 0
}

test "a second flight sounds its own flutes, and not the first one's" {
  (flute, first_ms, second_ms) = each((Flute.ho, 100, 0), (Flute.xu, 0, 100))
  var twins = Twins(flute)
  twins.blow(Breath { fitted: [:ho], airspeed: 570 })
  expect twins.ms_heard(100) == first_ms
  twins.blow(none)
  silence_ms = each(0, 100)
  _ = twins.ms_heard(silence_ms)
  twins.blow(Breath { fitted: [:xu], airspeed: 570 })

  // With no time to fade, Hò is cut off, and its last wave has to come to rest.
  settling_ms = if flute == :ho and silence_ms == 0 { 2 } else { 0 }
  expect twins.ms_heard(100) == second_ms + settling_ms
}

test "after a silence, no flute between the old airspeed and the new one is heard" {
  var twins = Twins(:xe)
  twins.blow(Breath { fitted: [:xe], airspeed: 1300 })
  expect twins.ms_heard(100) == 0
  twins.blow(none)
  expect twins.ms_heard(each(0, 100)) == 0
  twins.blow(Breath { fitted: [:xe], airspeed: 400 })
  expect twins.ms_heard(100) == 0
}

test "a kite that slows through a flute's range sounds it, but a leap in time doesn't" {
  (clock_ms, is_heard) = each((0, false), (4999, false), (5000, true), (5100, true), (5101, false))
  var twins = Twins(:xe)
  twins.blow(Breath { fitted: [:xe], airspeed: 1300, clock_ms: 5000 })
  expect twins.ms_heard(100) == 0
  twins.blow(Breath { fitted: [:xe], airspeed: 400, clock_ms })
  expect (twins.ms_heard(100) > 0) == is_heard
}

test "a running synthesizer keeps to both ends of every flute's range" {
  for flute in rack {
    var twins = Twins(flute)
    heard = [flute.slowest - 1, flute.slowest, flute.fastest, flute.fastest + 1].map(speed => {
      twins.blow(Breath { fitted: [flute], airspeed: Airspeed(speed) })
      _ = twins.ms_heard(200)
      twins.ms_heard(10)
    })

    expect heard == [0, 10, 10, 0]
  }
}

type Puff { breath: (List<Flute>, Airspeed)?, ms: u8 }
type Puffs = List<Puff> where it.size <= 6

test "whatever came before, a quarter of a second later just the right flutes sound" (
  before: Puffs,
  flutes: List<Flute>,
  airspeed: Airspeed,
) {
  for flute in rack {
    var twins = Twins(flute)
    for puff in before {
      twins.blow(puff.breath.map(it => Breath { fitted: Kit(it.0).fitted, airspeed: it.1 }))
      _ = twins.ms_heard(Int(puff.ms) / 8)
    }

    fitted = Kit(flutes).fitted
    twins.blow(Breath { fitted, airspeed })
    _ = twins.ms_heard(250)
    is_due = fitted.has(flute) and flute.slowest <= airspeed <= flute.fastest
    expect twins.ms_heard(5) == if is_due { 5 } else { 0 }
  }
}

test "both drones are heard, each in its own range" {
  heard = [250, 630, 1290, 1710].map(speed => {
    sound = sound_of(Breath { fitted: [], airspeed: Airspeed(speed) })
    [Flute.mother, :father].filter(drone => strength(sound, drone.hertz, rate) > 0.02)
  })

  expect heard == [[], [:mother], [:father], []]
}

test "a pluck is heard over one that's still ringing" {
  var synth = Synth(rate)
  synth.pluck(:cong)
  _ = listen(edit synth)
  synth.pluck(:xe)
  sound = listen(edit synth).0
  expect strength(sound, 784.0, rate) > 0.05 and strength(sound, 880.0, rate) > 0.01
}

// A click is a step from one sample to the next that's larger than the music's own.
fn steepest_step(samples: [F64]) -> F64 {
  peak(List.filled_by(samples.size - 1, index => samples[index + 1] - samples[index]))
}

fn left_ear(edit synth: Synth, count: Int) -> List<F64> {
  var samples = List.filled(2 * count, F32(0.0))
  synth.fill(edit samples)
  samples.chunks(2).map(pair => F64(pair[0]))
}

test "leaping from a note back to the launch doesn't click" {
  var synth = Synth(48_000.0)
  synth.blow(Breath { fitted: [:ho], airspeed: 500, clock_ms: 5000 })
  note = left_ear(edit synth, each(4830, 4880, 4930))
  synth.blow(Breath { fitted: [:ho], airspeed: 0 })
  expect steepest_step(note + left_ear(edit synth, 48)) <= steepest_step(note)
}

type Move { to: (Airspeed, u8)?, is_other_note: Bool, samples: u16 }
type Moves = List<Move> where it.size <= 6

// The glide alone can add up to 0.02 to a step, when it's crossing the edge of a range at its
// fastest.
test "no start, stop, leap or join makes the sound jump" (flutes: List<Flute>, moves: Moves) {
  var synth = echoless(48_000.0), last = 0.0
  for move in moves {
    var undisturbed = copy synth
    own_step = (left_ear(edit undisturbed, 1)[0] - last).abs()
    note = if move.is_other_note { 1 } else { 0 }
    synth.blow(move.to.map(it => Breath { fitted: flutes, airspeed: it.0, clock_ms: it.1, note }))
    sound = left_ear(edit synth, 1000 + Int(move.samples) % 3000)
    expect (sound[0] - last).abs() < own_step + 0.02
    last = sound[sound.size - 1]
  }
}

// Xê lies between Xự and Líu, and the kite would sound it if it went from one to the other.
test "at a join the old flute stops within 20 ms, the new one starts, and none between is heard" {
  (flute, expected_ms) = each((Flute.xu, 20), (Flute.xe, 0), (Flute.liu, 500))
  var twins = Twins(flute)
  twins.blow(Breath { fitted: [:xu, :xe, :liu], airspeed: 640, note: 0 })
  _ = twins.ms_heard(100)
  twins.blow(Breath { fitted: [:xu, :xe, :liu], airspeed: 1200, note: 1 })
  expect twins.ms_heard(500) == expected_ms
}

// The sound at one airspeed for 0.2 s, and then at another for 0.4 s.
fn joined(before: Breath, after: Breath, extra_samples: Int = 0) -> List<F64> {
  var synth = echoless(48_000.0)
  synth.blow(Breath { ..before, note: 0 })
  first = left_ear(edit synth, 9600 + extra_samples)
  synth.blow(Breath { ..after, note: 1 })
  first[extra_samples..] + left_ear(edit synth, 19_200)
}

// How strongly a flute sounds in each 40 ms, from 50 ms before the join on.
fn levels(sound: [F64], flute: Flute) -> List<F64> {
  List.filled_by(40, step => strength(sound[7200 + 480 * step..][..1920], flute.hertz, 48_000.0))
}

// Each pair of airspeeds is as far below the middle of the flute's range as above it.
test "a drone or a flute that's on both sides of a join keeps its level, wherever its wave is" {
  (flute, from, to) =
    each((Flute.mother, 500, 760), (Flute.father, 1500, 1080), (Flute.u, 1280, 1400))
  sound = joined(
    Breath { fitted: [:ho, :xang, :u], airspeed: Airspeed(from) },
    Breath { fitted: [:ho, :xang, :u], airspeed: Airspeed(to) },
    extra_samples: each(0, 30, 70, 140),
  )
  heard = levels(sound, flute)
  expect heard[0] > 0.05 and heard.all(level => level > 0.85 * heard[0])
}

// Xê is at its loudest at 920, and has a fifth of that at 826.
test "a flute that stays softer after a join comes down over 0.3 s, but only if it's in range" {
  loud = Breath { fitted: [:xe], airspeed: 920 }
  soft = Breath { ..loud, airspeed: 826, outlooks: [Outlook { flute: :xe, peak_gain: 0.2 }] }
  heard = levels(joined(loud, soft), :xe)
  unchanged = levels(joined(loud, loud), :xe)
  for (step, share) in [(3, 1.0), (18, 0.6), (36, 0.2)] {
    expect (heard[step] / unchanged[step]).is_near(share, 0.1)
  }

  expect levels(joined(loud, Breath { ..soft, airspeed: 814 }), :xe)[8] < 0.004
}

test "a join doesn't click" (flutes: List<Flute>, from: Airspeed, to: Airspeed, extra: u8) {
  fitted = Kit(flutes).fitted
  (before, after) = (Breath { fitted, airspeed: from / 2 }, Breath { fitted, airspeed: to / 2 })
  own_step = max(steepest_step(joined(before, before)), steepest_step(joined(after, after)))
  outlooks = Kit(fitted)
    .chord(after.airspeed)
    .map(flute => Outlook { flute, peak_gain: Kit(fitted).gain(flute, after.airspeed) })
  held = Breath { ..after, outlooks }
  expect steepest_step(joined(before, held, extra_samples: extra)) < 1.25 * own_step
}

test "a leap just after a join leaves nothing of the note before it" {
  var twins = Twins(:xu)
  twins.blow(Breath { fitted: [:xu], airspeed: 640, note: 0 })
  _ = twins.ms_heard(100)
  twins.blow(Breath { fitted: [:xu], airspeed: 1200, note: 1 })
  twins.blow(Breath { fitted: [:xu], airspeed: 1200, note: 4, clock_ms: 5000 })
  expect twins.ms_heard(100) <= 3
}

// One flute of a short piece, without the wind, the echo or the limiter. It's given a breath at
// each of a screen's frames.
fn solo(piece: Piece, flute: Flute, frame_ms: Int) -> List<F64> {
  sounds = [List.filled(1, Pipe(flute)), []].map(pipes => {
    var synth = Synth { ..echoless(4000.0), pipes }, sound = List<F64>()
    var samples = List.filled(8 * frame_ms, F32(0.0))
    for ms in 0..piece.length_ms + 100 by frame_ms {
      synth.blow(Breath { ..Breath.in_piece(piece, ms), side: 0.0 })
      synth.fill(edit samples)
      sound.extend(samples.chunks(2).map(ears => F64(ears[0] / (1.0 - ears[0] * ears[0]).sqrt())))
    }

    sound
  })

  List.filled_by(sounds[0].size, index => sounds[0][index] - sounds[1][index])
}

// A flute's loudness as flown, and as heard, just before a join and then every 20 ms until it
// stops.
fn loudness_from(join: Credit, piece: Piece, flute: Flute, sound: [F64]) -> List<(F64, F64)> {
  full = if flute.is_drone() { 0.085 } else { 0.2 }
  var pairs = List<(F64, F64)>()
  for ms in join.from_ms - 20..join.to_ms - 40 by 20 {
    flown = piece.flown.tally.melody.kit.loudness(flute, piece.frame_at(ms).airspeed)
    if flown == 0 { break }
    from_ms = if ms < join.from_ms { ms - 20 } else { ms }
    pairs.push(
      (F64(flown), 100.0 * strength(sound[4 * from_ms..][..160], flute.hertz, 4000.0) / full)
    )
  }

  pairs
}

// The most that's heard in the last millisecond before any silence, which is how much it clicks.
fn loudest_stop(sound: [F64]) -> F64 {
  peaks = sound.chunks(4).map(peak)
  peak(List.filled_by(peaks.size - 1, ms => if peaks[ms + 1] < 1e-6 { peaks[ms] } else { 0.0 }))
}

// 3 dB is 0.71, and the breath in a flute makes its level waver by less than that.
test "however a tune is flown, a flute sinks and swells after a join only as it was flown" (
  evening: Evening,
  seed: u16,
) {
  set_time_limit(4m)
  piece = Piece.just_the_tune(flights.fly_unsteadily(flights.launch(evening), seed, 5))
  for flute in piece.flown.tally.melody.kit.fitted + [Flute.mother, :father] {
    sound = solo(piece, flute, [10, 16, 40][seed % 3])
    expect loudest_stop(sound) < 0.02
    for credit in piece.credits.filter(it => it.note > 0) {
      pairs = loudness_from(credit, piece, flute, sound)
      (flown, heard) = (pairs.map(pair => pair.0), pairs.map(pair => pair.1))
      for step in 1..pairs.size {
        // What's heard is an average, which is too high if the last note ended in a fall.
        before = max(min(heard[0], flown[0]), peak(heard[1..step]))
        rim = min(before, peak(heard[step..]))
        lowest = flown[max(step - 2, 1)..step + 1].min() else panic("there's one at least")
        expect heard[step] + 1.0 > 0.71 * rim * lowest / peak(flown[1..step + 1])

        // It's never kept louder than it was before the join.
        expect heard[step] < 1.0 + max(heard[0], peak(flown[..min(step + 3, flown.size)])) / 0.71
      }
    }
  }
}

// In the page a playback begins wherever each wave has got to, and that decides how they add up.
test "Xang keeps its level between First Breeze's phrases, however its wave meets Mother's" {
  set_time_limit(2m)
  piece = Piece.just_the_tune(fly_through(flights.launch(:breeze)))
  var synth = Synth(rate), sound = List<F64>()
  synth.blow(Breath { fitted: [], airspeed: 630 })
  _ = left_ear(edit synth, 6 * each(0..8))
  for ms in 2000..5440 by 16 {
    synth.blow(Breath { ..Breath.in_piece(piece, ms), side: 0.0 })
    sound.extend(left_ear(edit synth, 256))
  }

  heard =
    List.filled_by(42, step => strength(sound[16 * (2540 + 20 * step)..][..960], 349.23, rate))
  expect heard.all(level => 0.8 < level / heard[0] < 1.25)
}
