import ./evenings { Evening, WrittenEvening, written_setting }
import ./flutes { Kit }
import ./geometry { Circle, at }
import ./helpers { launch }
import ./pilot { fly_through }
import ./sky { Tree }

const hands_off = Controls { line: 60 }

fn free_flight(sky: Sky) -> Flight { Flight(Melody.empty(Kit([:ho]), sky.wind), sky) }

test "a flight is recorded 25 times a second, whatever the screen's rate" (steps: List<u8>) {
  var flown = free_flight(Sky { wind: 500 })
  for ms in steps { flown.advance(ms, hands_off) }
  expect flown.tally.clock_ms == min(steps.sum(ms => Int(ms)), nightfall_ms)
  expect flown.frames.size == 1 + flown.tally.clock_ms / 40
}

test "the recording gives back where the kite was, and how fast its air" {
  var flown = launch(:breeze)
  flown.advance(1010, hands_off)
  then = flown.now()
  flown.advance(3000, Controls { steering: :rudder(1.0), line: 120 })
  expect flown.frame_at(1010).position.distance_to(then.position) < 0.1
  expect (flown.frame_at(1010).airspeed - then.airspeed).abs() <= 1
  expect flown.frame_at(-5) == flown.frames[0] and flown.frame_at(99_000) == flown.frames.last()
}

test "each tree and calm pocket that's met is one mishap" {
  var flown = free_flight(Sky {
    wind: 500,
    trees: [Tree { species: :palm, crown: Circle { center: at(800.0, 560.0), radius: 40.0 } }],
    calms: [Circle { center: at(800.0, 380.0), radius: 40.0 }],
  })

  flown.advance(3500, hands_off)
  expect flown.mishaps == 1
  flown.advance(3500, hands_off)
  expect flown.mishaps == 2
}

test "a flight ends at nightfall, or just after its last note" {
  var flown = free_flight(Sky { wind: 500 })
  flown.advance(400_000, hands_off)
  expect flown.is_over() and flown.tally.clock_ms == 300_000 and flown.finished_ms() is none

  finished = fly_through(launch(:breeze))
  expect finished.finished_ms() == finished.tally.clock_ms - 2400
  expect finished.credited_by(finished.tally.credits[2].to_ms) == 3
  expect finished.credited_by(finished.tally.credits[2].to_ms - 1) == 2
  third_ms = finished.tally.credits[2].to_ms
  expect finished.credited_between(third_ms - 1, third_ms) == [:xe]
}

test "the recording has each credited note sounding on its ribbon for the whole hold" {
  flown = fly_through(launch(:moon))
  for credit in flown.tally.credits {
    for index in credit.from_ms / 40 + 1..=credit.to_ms / 40 {
      expect flown.tally.melody.notes[credit.note].flute.speaks_at(flown.frames[index].airspeed)
      expect flown.ribbons[credit.note].touches(flown.frames[index].position)
    }
  }
}

test "with its own flutes, no written evening loses a tree or a calm pocket" {
  for evening in Evening.all.filter(it => it != :tonight) {
    expect launch(evening).sky == written_setting(WrittenEvening(evening)).sky
  }
}

test "however time is cut up, each credited note is announced once" {
  (flown, step) = (fly_through(launch(:breeze)), each(1, 17, 100))
  var heard = List<Flute>()
  for ms in 0..flown.tally.clock_ms by step { heard.append(flown.credited_between(ms, ms + step)) }
  expect heard == [:xu, :xang, :xe, :xang, :xang, :xu, :ho]
}

test "a tree or a calm gives way only if the route comes within 18 of it" {
  (y, is_kept) = each((431.0, false), (429.0, true))
  circle = Circle { center: at(800.0, y), radius: 52.0 }
  sky = Sky { wind: 500, trees: [Tree { species: :palm, crown: circle }], calms: [circle] }
  expect sky.cleared_for([at(0.0, 0.0), at(800.0, 500.0)])
    == if is_kept { sky } else { Sky { wind: 500 } }
}
