const low_kit = Kit([:ho, :xu, :xang])

test "a flute speaks at both ends of its range, and not beyond them" {
  expect [394, 395, 500, 605, 606].map(speed => low_kit.loudness(:ho, Airspeed(speed)))
    == [0, 1, 100, 1, 0]
}

test "the chord changes with the airspeed" {
  expect low_kit.chord(100).is_empty()
  expect low_kit.chord(500) == [:ho, :mother]
  expect low_kit.chord(560) == [:ho, :xu, :mother]
  expect low_kit.chord(882) == [:xang, :mother, :father]
  expect low_kit.chord(1200) == [:father]
}

test "the lead is the louder of two flutes, and never a drone" {
  expect low_kit.lead(560) == :ho and low_kit.lead(580) == :xu
  expect low_kit.lead(1200) is none
}

test "flutes are kept in order, and a sixth is refused" {
  full = low_kit.toggled(:u).toggled(:xe)
  expect full.fitted == [:ho, :xu, :xang, :xe, :u]
  expect full.toggled(:cong) == full
  expect full.toggled(:xu).fitted == [:ho, :xang, :xe, :u]
}

// A4 is 440 Hz, and twelve equal semitones make an octave.
test "each flute is tuned to the pitch that it's named for" {
  for flute in Flute.all {
    letter = "C D EF G A B".bytes.find(flute.pitch[0]) else panic("it isn't a note")
    semitones = letter - 9 + 12 * (Int(flute.pitch[1] - '0') - 4)
    expect flute.hertz.is_near(440.0 * F64(2).pow(F64(semitones) / 12.0), 0.01)
  }
}

test "the ranges climb the rack evenly, and each overlaps just its neighbors" {
  for place, flute in rack {
    expect flute.sweet_spot() == 500 + 140 * place and flute.fastest - flute.slowest == 210
  }
}
