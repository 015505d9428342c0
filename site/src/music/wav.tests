import codec
import sha256
import ../rules/evenings { WrittenEvening, written_setting }
import ../rules/flight { Flight }
import ../rules/flutes { Flute, Kit, rack }
import ../rules/helpers as flights
import ../rules/kite { Controls }
import ../rules/melody { Melody, arrange }
import ../rules/sky { Sky }
import ../rules/wind { Line }
import ../rules/pilot { fly_through }
import ../rules/rehearsal { rehearse }
import ./helpers { loudest_flute, strength }

// A fifth of a second from this time on. Ear 0 is the left.
fn excerpt(file: [u8], from_ms: Int, ear: Int = 0) -> List<F64> {
  List.filled_by(4800, index => {
    word = file.le16(44 + 2 * ear + 4 * (from_ms * 24 + index)) else panic("the file is too short")
    F64(i16.wrap(word)) / 32_768.0
  })
}

test "the file has each note of the tune when it was held, and its pluck just after" {
  flown = fly_through(flights.launch(:breeze))
  file = record(Piece.whole(flown))
  expect file.starts_with("RIFF") and file.le32(4) == u32(file.size - 8)
  expect file.le16(22) == 2 and file.le32(24) == 24_000 and file.le32(40) == u32(file.size - 44)

  heard = flown.tally.credits.filter_map(
    credit => loudest_flute(excerpt(file, credit.to_ms - 250), 24_000.0)
  )
  expect heard == [:xu, :xang, :xe, :xang, :xang, :xu, :ho]

  first_ms = flown.tally.credits[0].to_ms
  expect strength(excerpt(file, first_ms + 200), 587.3, 24_000.0)
    > 2.0 * strength(excerpt(file, first_ms - 250), 587.3, 24_000.0)

  // One pluck has died down to about 0.1 by then, and two would be twice as loud.
  expect strength(excerpt(file, first_ms + 200), 587.3, 24_000.0) < 0.14
}

fn is_heard(file: [u8], flute: Flute, from_ms: Int) -> Bool {
  strength(excerpt(file, from_ms), flute.hertz, 24_000.0) > 0.08
}

test "the file has just the fitted flutes, though the kite passes through every range" {
  fitted = each([Flute.ho, :xe, :u], [Flute.xu, :cong, :liu])
  var flown = Flight(Melody.empty(Kit(fitted), 700), Sky { wind: 700 })
  for line in [20, 60, 120] {
    flown.advance(5000, Controls { steering: :rudder(0.4), line: Line(line) })
  }

  expect rack.all(
    flute => flown.frames.any(frame => (frame.airspeed - flute.sweet_spot()).abs() < 30)
  )
  file = record(Piece.whole(flown))
  times = List.filled_by(150, tenth => tenth * 100)
  expect rack.filter(flute => times.any(ms => is_heard(file, flute, ms))) == fitted
}

// In the climb from the launch, Hò begins after 0.38 s.
test "the file keeps time with the flight, and ends in silence" {
  var flown = flights.launch(:breeze)
  flown.advance(2000, Controls { line: 90 })
  file = record(Piece.whole(flown))
  expect [200, 450, 1800, 2200].map(ms => is_heard(file, :ho, ms)) == [false, true, true, false]
  expect excerpt(file, 4300).all(sample => sample.abs() < 0.005)
}

// This was recorded before there was a short piece. Only a change to the sound should change it.
test "a whole flight's file stays the same, byte for byte" {
  file = record(Piece.whole(fly_through(flights.launch(:breeze))))
  expect codec.hex(sha256.sha256(file)[..8]) == "20d73a48869b922e"
}

test "a short piece's file has each note in turn, then its pluck, and time for the echo" {
  piece = Piece.just_the_tune(fly_through(flights.launch(:breeze)))
  file = record(piece)
  expect file.size == 44 + 10_700 * 96
  ends = [1000, 2000, 3000, 4600, 5600, 6600, 8200]
  tune = [Flute.xu, :xang, :xe, :xang, :xang, :xu, :ho]
  for index, flute in tune {
    expect loudest_flute(excerpt(file, ends[index] - 250), 24_000.0) == flute
    pluck_at =
      [-200, 100].map(ms => strength(excerpt(file, ends[index] + ms), 2.0 * flute.hertz, 24_000.0))
    expect pluck_at[1] > 1.5 * pluck_at[0]
  }

  expect excerpt(file, 10_500).all(sample => sample.abs() < 0.01)
}

// The least that a flute is heard in any 40 ms around a join, as a share of the softer side's
// level. It takes both ears together, since the kite is somewhere else after a join.
fn least_share_at(file: [u8], flute: Flute, join_ms: Int) -> F64 {
  levels = List.filled_by(66, step => {
    ears =
      [0, 1].map(ear => excerpt(file, join_ms - 220 + 10 * step, ear: ear)[..960].map(it => it))
    ears.sum(ear => strength(ear, flute.hertz, 24_000.0).powi(2)).sqrt()
  })

  softer_side = min(levels[..15].sum(), levels[51..].sum()) / 15.0
  expect softer_side > 0.05
  (levels[15..51].min() else panic("there are no levels")) / softer_side
}

// A flute's breath and its echo make it waver by a fifth, even while it's blown steadily.
test "in Steps, Mother sounds through all four joins" {
  steps = flights.tune_of("Steps", evening: :lotus, text: "Hò Xự Xang | Xự Hò")
  file = record(Piece.just_the_tune(fly_through(flights.launch_tune(steps))))
  for ms in [1000, 2000, 3600, 4600] { expect least_share_at(file, :mother, ms) > 0.8 }
}

// A flute's own pitch in both ears together, over 60 ms, for every 20 ms between these times.
fn levels_in(file: [u8], flute: Flute, from_ms: Int, to_ms: Int) -> List<F64> {
  List.filled_by((to_ms - from_ms) / 20 + 1, step => {
    ears = [0, 1].map(ear => excerpt(file, from_ms + 20 * step - 30, ear: ear))
    ears.sum(ear => strength(ear[..1440], flute.hertz, 24_000.0).powi(2)).sqrt()
  })
}

// The most that a level sinks and then swells again, in decibels.
fn deepest_dip(levels: [F64]) -> F64 {
  var deepest = 0.0
  for step, level in levels {
    rim = min(levels[..step].max() else level, levels[step..].max() else level)
    deepest = max(deepest, 20.0 * (rim / level).log10())
  }

  deepest
}

// The pilot begins the second Xang at the very edge of its range, where it's barely heard.
test "in First Breeze, Xang carries on from one phrase into the next" {
  file = record(Piece.just_the_tune(fly_through(flights.launch(:breeze))))
  expect least_share_at(file, :xang, 4600) > 0.8
  levels = levels_in(file, :xang, 4560, 5400)
  expect levels.all(level => (20.0 * (level / levels[0]).log10()).abs() < 3.0)
}

test "no note that's repeated in a written evening dips after its join" {
  set_time_limit(2m)
  (evening, fitted): (WrittenEvening, List<Flute>?) = each(
    (:breeze, none),
    (:buffalo, none),
    (:lotus, none),
    (:rain, none),
    (:moon, none),
    (:moon, [:xu, :liu, :u]),
    (:moon, [:xang, :xe, :liu]),
  )
  setting = written_setting(evening)
  melody = arrange(setting.phrases, fitted.map(Kit.new) else setting.kit, setting.sky.wind)
    else panic("it has no melody")
  piece = Piece.just_the_tune(rehearse(melody, setting.sky)?.example else panic("it has no course"))
  file = record(piece)
  for credit in piece.credits[1..] {
    flute = melody.notes[credit.note].flute
    if flute != melody.notes[credit.note - 1].flute { continue }
    expect deepest_dip(levels_in(file, flute, credit.from_ms - 40, credit.to_ms - 40)) < 3.0
  }
}

// This hand begins the sixth note, Xự, where Xang barely sounds. It speeds up, and then slows out
// of Xang's range.
test "a flute that stops later in the next note doesn't dip before it does" {
  piece = Piece.just_the_tune(flights.fly_unsteadily(flights.launch(:breeze), 2307, 6))
  expect [5599, 5600, 6080, 6320].map(ms => piece.frame_at(ms).airspeed) == [752, 681, 724, 662]
  levels = levels_in(record(piece), :xang, 5560, 6200)
  expect levels[0] > 0.2 and deepest_dip(levels) < 3.0
}
