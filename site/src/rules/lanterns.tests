import ./geometry { at }
import ./helpers { launch }
import ./kite { Controls }
import ./pilot { fly_through }

fn lit(flown: Flight, to_beat_ms: Int) -> List<Lantern> {
  Lantern.all.filter(it => it.is_lit_by(flown, to_beat_ms))
}

test "the pilot lights all three, but a time has to be beaten and not just matched" {
  flown = fly_through(launch(:breeze))
  expect lit(flown, time_to_beat_ms(flown)) == [:whole_tune, :clear_air, :good_time]
  expect lit(flown, flown.finished_ms() else 0) == [:whole_tune, :clear_air]
}

test "a tree costs a lantern" {
  var flown = launch(:breeze)
  while flown.mishaps == 0 {
    flown.advance(20, Controls { steering: :toward(at(150.0, 600.0)), line: 90 })
  }

  expect lit(flown, 300_000).is_empty()
  expect lit(fly_through(flown), 300_000) == [:whole_tune, :good_time]
}
