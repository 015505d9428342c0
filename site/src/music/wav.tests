import codec
import sha256
import ../rules/flight { Flight }
import ../rules/flutes { Flute, Kit, rack }
import ../rules/helpers as flights
import ../rules/kite { Controls }
import ../rules/melody { Melody }
import ../rules/pilot { fly_through }
import ../rules/sky { Sky }
import ../rules/wind { Line }
import ./helpers { excerpt, loudest_flute, strength }

test "the file has each note of the tune when it was held, and its pluck just after" {
  flown = fly_through(flights.launch(:breeze))
  file = record(Piece.whole(flown))
  expect file.starts_with("RIFF") and file.le32(4) == u32(file.size - 8)
  expect file.le16(22) == 2 and file.le32(24) == 24_000 and file.le32(40) == u32(file.size - 44)

  heard = flown.tally.credits.filter_map(
    credit => loudest_flute(excerpt(file, credit.to_ms - 250), 24_000.0)
  )
  expect heard == [:xu, :xang, :xe, :xang, :xang, :xu, :ho]

  first_ms = flown.tally.credits[0].to_ms
  expect strength(excerpt(file, first_ms + 200), 587.3, 24_000.0)
    > 2.0 * strength(excerpt(file, first_ms - 250), 587.3, 24_000.0)

  // One pluck has died down to about 0.1 by then, and two would be twice as loud.
  expect strength(excerpt(file, first_ms + 200), 587.3, 24_000.0) < 0.14
}

fn is_heard(file: [u8], flute: Flute, from_ms: Int) -> Bool {
  strength(excerpt(file, from_ms), flute.hertz, 24_000.0) > 0.08
}

test "the file has just the fitted flutes, though the kite passes through every range" {
  fitted = each([Flute.ho, :xe, :u], [Flute.xu, :cong, :liu])
  var flown = Flight(Melody.empty(Kit(fitted), 700), Sky { wind: 700 })
  for line in [20, 60, 120] {
    flown.advance(5000, Controls { steering: :rudder(0.4), line: Line(line) })
  }

  expect rack.all(
    flute => flown.frames.any(frame => (frame.airspeed - flute.sweet_spot()).abs() < 30)
  )
  file = record(Piece.whole(flown))
  times = List.filled_by(150, tenth => tenth * 100)
  expect rack.filter(flute => times.any(ms => is_heard(file, flute, ms))) == fitted
}

// In the climb from the launch, Hò begins after 0.38 s.
test "the file keeps time with the flight, and ends in silence" {
  var flown = flights.launch(:breeze)
  flown.advance(2000, Controls { line: 90 })
  file = record(Piece.whole(flown))
  expect [200, 450, 1800, 2200].map(ms => is_heard(file, :ho, ms)) == [false, true, true, false]
  expect excerpt(file, 4300).all(sample => sample.abs() < 0.005)
}

// This was recorded before there was a short piece. Only a change to the sound should change it.
test "a whole flight's file stays the same, byte for byte" {
  file = record(Piece.whole(fly_through(flights.launch(:breeze))))
  expect codec.hex(sha256.sha256(file)[..8]) == "20d73a48869b922e"
}

test "a short piece's file has each note in turn, then its pluck, and time for the echo" {
  piece = Piece.just_the_tune(fly_through(flights.launch(:breeze)))
  file = record(piece)
  expect file.size == 44 + 10_700 * 96
  ends = [1000, 2000, 3000, 4600, 5600, 6600, 8200]
  tune = [Flute.xu, :xang, :xe, :xang, :xang, :xu, :ho]
  for index, flute in tune {
    expect loudest_flute(excerpt(file, ends[index] - 250), 24_000.0) == flute
    pluck_at =
      [-200, 100].map(ms => strength(excerpt(file, ends[index] + ms), 2.0 * flute.hertz, 24_000.0))
    expect pluck_at[1] > 1.5 * pluck_at[0]
  }

  expect excerpt(file, 10_500).all(sample => sample.abs() < 0.01)
}
