// Joins as they're heard: first between made-up breaths, then in flights, and last in WAV files.
import ../rules/evenings { Evening, WrittenEvening, written_setting }
import ../rules/helpers as flights
import ../rules/melody { arrange }
import ../rules/piece { Piece }
import ../rules/pilot { fly_through }
import ../rules/rehearsal { rehearse }
import ../rules/tally { Credit }
import ./helpers { excerpt, listen, peak, steepest_step, strength }
import ./synth { Breath, Synth, Twins, echoless }
import ./wav { record }

// Xê lies between Xự and Líu, and the kite would sound it if it went from one to the other.
test "at a join the old flute stops within 20 ms, the new one starts, and none between is heard" {
  (flute, expected_ms) = each((Flute.xu, 20), (Flute.xe, 0), (Flute.liu, 500))
  var twins = Twins(flute)
  twins.blow(Breath { fitted: [:xu, :xe, :liu], airspeed: 640, note: 0 })
  _ = twins.ms_heard(100)
  twins.blow(Breath { fitted: [:xu, :xe, :liu], airspeed: 1200, note: 1 })
  expect twins.ms_heard(500) == expected_ms
}

// The sound at one airspeed for 0.2 s, and then at another for 0.4 s.
fn joined(before: Breath, after: Breath, extra_samples: Int = 0) -> List<F64> {
  var synth = echoless(48_000.0)
  synth.blow(Breath { ..before, note: 0 })
  first = listen(edit synth, 9600 + extra_samples).left
  synth.blow(Breath { ..after, note: 1 })
  first[extra_samples..] + listen(edit synth, 19_200).left
}

// How strongly a flute sounds in each 40 ms, from 50 ms before the join on.
fn levels(sound: [F64], flute: Flute) -> List<F64> {
  List.filled_by(40, step => strength(sound[7200 + 480 * step..][..1920], flute.hertz, 48_000.0))
}

// Each pair of airspeeds is as far below the middle of the flute's range as above it.
test "a drone or a flute that's on both sides of a join keeps its level, wherever its wave is" {
  (flute, from, to) =
    each((Flute.mother, 500, 760), (Flute.father, 1500, 1080), (Flute.u, 1280, 1400))
  sound = joined(
    Breath { fitted: [:ho, :xang, :u], airspeed: Airspeed(from) },
    Breath { fitted: [:ho, :xang, :u], airspeed: Airspeed(to) },
    extra_samples: each(0, 30, 70, 140),
  )
  heard = levels(sound, flute)
  expect heard[0] > 0.05 and heard.all(level => level > 0.85 * heard[0])
}

// Xê is at its loudest at 920, and has a fifth of that at 826.
test "a flute that stays softer after a join comes down over 0.3 s, but only if it's in range" {
  loud = Breath { fitted: [:xe], airspeed: 920 }
  soft = Breath { ..loud, airspeed: 826, outlooks: [Outlook { flute: :xe, peak_gain: 0.2 }] }
  heard = levels(joined(loud, soft), :xe)
  unchanged = levels(joined(loud, loud), :xe)
  for (step, share) in [(3, 1.0), (18, 0.6), (36, 0.2)] {
    expect (heard[step] / unchanged[step]).is_near(share, 0.1)
  }

  expect levels(joined(loud, Breath { ..soft, airspeed: 814 }), :xe)[8] < 0.004
}

test "a join doesn't click" (flutes: List<Flute>, from: Airspeed, to: Airspeed, extra: u8) {
  fitted = Kit(flutes).fitted
  (before, after) = (Breath { fitted, airspeed: from / 2 }, Breath { fitted, airspeed: to / 2 })
  own_step = max(steepest_step(joined(before, before)), steepest_step(joined(after, after)))
  outlooks = Kit(fitted)
    .chord(after.airspeed)
    .map(flute => Outlook { flute, peak_gain: Kit(fitted).gain(flute, after.airspeed) })
  held = Breath { ..after, outlooks }
  expect steepest_step(joined(before, held, extra_samples: extra)) < 1.25 * own_step
}

test "a leap just after a join leaves nothing of the note before it" {
  var twins = Twins(:xu)
  twins.blow(Breath { fitted: [:xu], airspeed: 640, note: 0 })
  _ = twins.ms_heard(100)
  twins.blow(Breath { fitted: [:xu], airspeed: 1200, note: 1 })
  twins.blow(Breath { fitted: [:xu], airspeed: 1200, note: 4, clock_ms: 5000 })
  expect twins.ms_heard(100) <= 3
}

// One flute of a short piece, without the wind, the echo or the limiter. It's given a breath at
// each of a screen's frames.
fn solo(piece: Piece, flute: Flute, frame_ms: Int) -> List<F64> {
  sounds = [List.filled(1, flute), []].map(flutes => {
    var synth = echoless(4000.0, flutes: flutes), sound = List<F64>()
    var samples = List.filled(8 * frame_ms, F32(0.0))
    for ms in 0..piece.length_ms + 100 by frame_ms {
      synth.blow(Breath { ..Breath.in_piece(piece, ms), side: 0.0 })
      synth.fill(edit samples)
      sound.extend(samples.chunks(2).map(ears => F64(ears[0] / (1.0 - ears[0] * ears[0]).sqrt())))
    }

    sound
  })

  List.filled_by(sounds[0].size, index => sounds[0][index] - sounds[1][index])
}

// A flute's loudness as flown, and as heard, just before a join and then every 20 ms until it
// stops.
fn loudness_from(join: Credit, piece: Piece, flute: Flute, sound: [F64]) -> List<(F64, F64)> {
  full = if flute.is_drone() { 0.085 } else { 0.2 }
  var pairs = List<(F64, F64)>()
  for ms in join.from_ms - 20..join.to_ms - 40 by 20 {
    flown = piece.flown.tally.melody.kit.loudness(flute, piece.frame_at(ms).airspeed)
    if flown == 0 { break }
    from_ms = if ms < join.from_ms { ms - 20 } else { ms }
    pairs.push(
      (F64(flown), 100.0 * strength(sound[4 * from_ms..][..160], flute.hertz, 4000.0) / full)
    )
  }

  pairs
}

// The most that's heard in the last millisecond before any silence, which is how much it clicks.
fn loudest_stop(sound: [F64]) -> F64 {
  peaks = sound.chunks(4).map(peak)
  peak(List.filled_by(peaks.size - 1, ms => if peaks[ms + 1] < 1e-6 { peaks[ms] } else { 0.0 }))
}

// 3 dB is 0.71, and the breath in a flute makes its level waver by less than that.
test "however a tune is flown, a flute sinks and swells after a join only as it was flown" (
  evening: Evening,
  seed: u16,
) {
  set_time_limit(4m)
  piece = Piece.just_the_tune(flights.fly_unsteadily(flights.launch(evening), seed, 5))
  for flute in piece.flown.tally.melody.kit.fitted + [Flute.mother, :father] {
    sound = solo(piece, flute, [10, 16, 40][seed % 3])
    expect loudest_stop(sound) < 0.02
    for credit in piece.credits.filter(it => it.note > 0) {
      pairs = loudness_from(credit, piece, flute, sound)
      (flown, heard) = (pairs.map(pair => pair.0), pairs.map(pair => pair.1))
      for step in 1..pairs.size {
        // What's heard is an average, which is too high if the last note ended in a fall.
        before = max(min(heard[0], flown[0]), peak(heard[1..step]))
        rim = min(before, peak(heard[step..]))
        lowest = flown[max(step - 2, 1)..step + 1].min() else panic("there's one at least")
        expect heard[step] + 1.0 > 0.71 * rim * lowest / peak(flown[1..step + 1])

        // It's never kept louder than it was before the join.
        expect heard[step] < 1.0 + max(heard[0], peak(flown[..min(step + 3, flown.size)])) / 0.71
      }
    }
  }
}

// In the page a playback begins wherever each wave has got to, and that decides how they add up.
test "Xang keeps its level between First Breeze's phrases, however its wave meets Mother's" {
  set_time_limit(2m)
  piece = Piece.just_the_tune(fly_through(flights.launch(:breeze)))
  var synth = Synth(16_000.0), sound = List<F64>()
  synth.blow(Breath { fitted: [], airspeed: 630 })
  _ = listen(edit synth, 6 * each(0..8))
  for ms in 2000..5440 by 16 {
    synth.blow(Breath { ..Breath.in_piece(piece, ms), side: 0.0 })
    sound.extend(listen(edit synth, 256).left)
  }

  heard =
    List.filled_by(42, step => strength(sound[16 * (2540 + 20 * step)..][..960], 349.23, 16_000.0))
  expect heard.all(level => 0.8 < level / heard[0] < 1.25)
}

// A flute's own pitch in both ears together, since the kite is somewhere else after a join. There's
// a level for each step between these times, which is measured over the window around it.
fn levels_in(
  file: [u8],
  flute: Flute,
  from_ms: Int,
  to_ms: Int,
  step_ms: Int = 20,
  window_ms: Int = 60,
) -> List<F64> {
  List.filled_by((to_ms - from_ms) / step_ms + 1, step => {
    start_ms = from_ms + step_ms * step - window_ms / 2
    ears = [0, 1].map(ear => excerpt(file, start_ms, length_ms: window_ms, ear: ear))
    ears.sum(ear => strength(ear, flute.hertz, 24_000.0).powi(2)).sqrt()
  })
}

// The least that a flute is heard in any 40 ms around a join, as a share of the softer side's.
fn least_share_at(file: [u8], flute: Flute, join_ms: Int) -> F64 {
  levels = levels_in(file, flute, join_ms - 200, join_ms + 450, step_ms: 10, window_ms: 40)
  softer_side = min(levels[..15].sum(), levels[51..].sum()) / 15.0
  expect softer_side > 0.05
  (levels[15..51].min() else panic("there are no levels")) / softer_side
}

// A flute's breath and its echo make it waver by a fifth, even while it's blown steadily.
test "in Steps, Mother sounds through all four joins" {
  steps = flights.tune_of("Steps", evening: :lotus, text: "Hò Xự Xang | Xự Hò")
  file = record(Piece.just_the_tune(fly_through(flights.launch_tune(steps))))
  for ms in [1000, 2000, 3600, 4600] { expect least_share_at(file, :mother, ms) > 0.8 }
}

// The most that a level sinks and then swells again, in decibels.
fn deepest_dip(levels: [F64]) -> F64 {
  var deepest = 0.0
  for step, level in levels {
    rim = min(levels[..step].max() else level, levels[step..].max() else level)
    deepest = max(deepest, 20.0 * (rim / level).log10())
  }

  deepest
}

// The pilot begins the second Xang at the very edge of its range, where it's barely heard.
test "in First Breeze, Xang carries on from one phrase into the next" {
  file = record(Piece.just_the_tune(fly_through(flights.launch(:breeze))))
  expect least_share_at(file, :xang, 4600) > 0.8
  levels = levels_in(file, :xang, 4560, 5400)
  expect levels.all(level => (20.0 * (level / levels[0]).log10()).abs() < 3.0)
}

test "no note that's repeated in a written evening dips after its join" {
  set_time_limit(2m)
  (evening, fitted): (WrittenEvening, List<Flute>?) = each(
    (:breeze, none),
    (:buffalo, none),
    (:lotus, none),
    (:rain, none),
    (:moon, none),
    (:moon, [:xu, :liu, :u]),
    (:moon, [:xang, :xe, :liu]),
  )
  setting = written_setting(evening)
  melody = arrange(setting.phrases, fitted.map(Kit.new) else setting.kit, setting.sky.wind)
    else panic("it has no melody")
  piece = Piece.just_the_tune(rehearse(melody, setting.sky)?.example else panic("it has no course"))
  file = record(piece)
  for credit in piece.credits[1..] {
    flute = melody.notes[credit.note].flute
    if flute != melody.notes[credit.note - 1].flute { continue }
    expect deepest_dip(levels_in(file, flute, credit.from_ms - 40, credit.to_ms - 40)) < 3.0
  }
}

// This hand begins the sixth note, Xự, where Xang barely sounds. It speeds up, and then slows out
// of Xang's range.
test "a flute that stops later in the next note doesn't dip before it does" {
  piece = Piece.just_the_tune(flights.fly_unsteadily(flights.launch(:breeze), 2307, 6))
  expect [5599, 5600, 6080, 6320].map(ms => piece.frame_at(ms).airspeed) == [752, 681, 724, 662]
  levels = levels_in(record(piece), :xang, 5560, 6200)
  expect levels[0] > 0.2 and deepest_dip(levels) < 3.0
}
