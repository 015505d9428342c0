import ./geometry { Circle }
import ./sky { Tree }

const open_sky = Sky { wind: 500 }

fn flown(sky: Sky, heading: F64, controls: Controls, ms: Int) -> Kite {
  var kite = Kite { position: middle, heading, line: 20.0, exact_airspeed: 550.0 }
  for _ in 0..ms / 10 { kite.fly(10, controls, sky, 0) }
  kite
}

test "a kite that keeps a pose settles at that pose's airspeed" {
  expect flown(open_sky, 0.0, Controls { line: 20 }, 2000).airspeed() == 550
  expect flown(open_sky, pi / 6.0, Controls { line: 20 }, 2000).airspeed() == 700
  expect flown(open_sky, -pi / 6.0, Controls { line: 20 }, 2000).airspeed() == 400
  expect flown(open_sky, 0.0, Controls { line: 60 }, 3000).airspeed() == 690
}

test "line takes time to pay out" {
  expect flown(open_sky, 0.0, Controls { line: 120 }, 1000).pose().line == 65
}

test "a tight turn is slower than a wide sweep" {
  kite = Kite { position: middle, heading: 0.0, line: 20.0 }
  expect Kite { ..kite, rudder: -1.0 }.airspeed_wanted(open_sky, 0) == 480.0
  expect kite.airspeed_wanted(open_sky, 0) == 550.0
}

test "a kite turns toward a point behind it" {
  target = middle + at(-500.0, -100.0)
  kite = flown(open_sky, 0.0, Controls { steering: :toward(target), line: 20 }, 2500)
  expect turn_between(kite.heading, (target - kite.position).heading()).abs() < 0.02
}

test "a calm pocket stills the air, and the kite drifts out of it" {
  sky = Sky { wind: 900, calms: [Circle { center: middle, radius: 150.0 }] }
  expect flown(sky, 0.0, Controls { line: 20 }, 1800).airspeed() == 150
  expect flown(sky, 0.0, Controls { line: 20 }, 4500).airspeed() == 990
}

test "a tree holds a kite, which then climbs out however it's steered" {
  crown = Circle { center: middle + at(150.0, 50.0), radius: 100.0 }
  sky = Sky { wind: 500, trees: [Tree { species: :banyan, crown }] }
  controls = Controls { steering: :toward(at(1400.0, 400.0)), line: 20 }
  (caught, later) = (flown(sky, 0.0, controls, 700), flown(sky, 0.0, controls, 1900))
  expect caught.footing is :snagged(_) and later.position == caught.position
  expect later.airspeed() < 10
  freed = flown(sky, 0.0, controls, 2200)
  expect freed.footing is not :snagged(_) and freed.position.y < caught.position.y
}

test "left alone, a kite comes back from every edge" (degrees: u16) {
  var kite = Kite { position: middle, heading: F64(degrees).to_radians(), line: 120.0 }
  var ms_outside = 0
  for _ in 0..1500 {
    kite.fly(20, Controls { line: 120 }, Sky { wind: 900 }, 0)
    ms_outside = if room_at(kite.position) < 0.0 { ms_outside + 20 } else { 0 }
    expect ms_outside < 3000
  }
}
