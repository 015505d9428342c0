import ./evenings { Evening }
import ./helpers { breeze_plucks, launch, launch_tune, tune_of }
import ./kite { Controls }
import ./pilot { Pilot, fly_through }

// Each pluck with its time, as in "Xự 1000".
fn plucks_in(piece: Piece) -> List<Text> {
  var plucks = List<Text>()
  for ms in 0..=piece.length_ms + 100 by 10 {
    for flute in piece.credited_between(ms - 10, ms) { plucks.push("{flute.label} {ms}") }
  }

  plucks
}

// The pilot flies until she has won this many notes, and has held half of the next.
fn fly_into_note(edit flown: Flight, won: Int) {
  var pilot = Pilot()
  while flown.tally.credits.size < won or flown.tally.held_share() < 0.5 {
    flown.advance(20, pilot.controls(flown))
  }
}

test "First Breeze's seven notes take 8.2 s" {
  piece = Piece.just_the_tune(fly_through(launch(:breeze)))
  expect piece.length_ms == 8200 and plucks_in(piece) == breeze_plucks
}

// The fifth note begins low in Xang's range, where Xự speaks too, and then rises out of Xự's.
test "a flute's outlook is its loudest before it stops, or before the note ends" {
  piece = Piece.just_the_tune(fly_through(launch(:breeze)))
  xang = Outlook { flute: :xang, peak_gain: 0.98 }
  expect piece.outlooks_at(4600) == [
    Outlook { flute: :xu, peak_gain: 0.84, stops_in_ms: 520 },
    xang,
    Outlook { ..xang, flute: :mother },
  ]
  expect piece.outlooks_at(5200).map(it => it.flute) == [:xang, :mother]
  expect piece.outlooks_at(5200)[0] == xang and piece.outlooks_at(5200)[1].peak_gain < 0.92
  expect piece.outlooks_at(2000).map(it => (it.flute, it.stops_in_ms))
    == [(:xe, none), (:mother, none), (:father, none)]
}

test "a player's tune has its long notes at the ends of its phrases" {
  flown = fly_through(launch_tune(tune_of("Steps", evening: :lotus, text: "Hò Xự Xang | Xự Hò")))
  piece = Piece.just_the_tune(flown)
  expect piece.length_ms == 6200
  expect plucks_in(piece) == ["Hò 1000", "Xự 2000", "Xang 3600", "Xự 4600", "Hò 6200"]
}

test "a try that broke is left out, and so is the circling after it" {
  var flown = launch(:breeze)
  fly_into_note(edit flown, 1)
  flown.advance(20_000, Controls { steering: :rudder(-1.0), line: 20 })
  (circled_ms, won) = (flown.tally.clock_ms, flown.tally.credits.size)
  piece = Piece.just_the_tune(fly_through(flown))
  expect won == 1 and piece.length_ms == 8200 and plucks_in(piece) == breeze_plucks
  expect piece.flight_ms(999) < piece.flown.tally.credits[0].to_ms
  expect piece.flight_ms(1000) > circled_ms
}

test "a note that was being held at the landing is left out" {
  var flown = launch(:breeze)
  won = each(0, 3)
  fly_into_note(edit flown, won)
  piece = Piece.just_the_tune(flown)
  expect piece.length_ms == won * 1000 and plucks_in(piece) == breeze_plucks[..won]
}

test "the whole piece is the flight itself" {
  flown = fly_through(launch(:breeze))
  piece = Piece.whole(flown)
  expect piece.length_ms == flown.tally.clock_ms and piece.frames() == flown.frames
  expect plucks_in(piece).map(pluck => pluck.cut(' ').1?.to_int())
    == flown.tally.credits.map(credit => some(credit.to_ms))
}

type FrameMs = Int where 7 <= it <= 40

// A screen's frames needn't divide a second, and then a note is held for longer than its length.
test "at any frame rate, each millisecond is from the last stretch before a credit" (
  evening: Evening,
  step_ms: FrameMs,
) {
  var flown = launch(evening), pilot = Pilot()
  while flown.tally.clock_ms < 15_000 { flown.advance(step_ms, pilot.controls(flown)) }
  wanted = flown.tally.credits.flat_map(credit => {
    length = if flown.tally.melody.notes[credit.note].length == :long { 1600 } else { 1000 }
    List.filled_by(length, ms => credit.to_ms - length + ms)
  })

  piece = Piece.just_the_tune(flown)
  is_same = List.filled_by(piece.length_ms, ms => piece.flight_ms(ms)) == wanted
  expect is_same and not wanted.is_empty()
  for credit in piece.credits {
    (note, ribbon) = (flown.tally.melody.notes[credit.note], flown.ribbons[credit.note])
    for ms in credit.from_ms..credit.to_ms {
      frame = piece.frame_at(ms)
      expect note.flute.speaks_at(frame.airspeed) and ribbon.touches(frame.position)
      expect frame.position.distance_to(flown.frame_at(wanted[ms]).position) < 10.0
    }
  }
}
