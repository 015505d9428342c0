import ./evenings { Evening }
import ./geometry { at }
import ./helpers { launch }
import ./kite { Controls }
import ./pilot { Pilot }

test "the line is mentioned only when it would spoil the note" {
  flown = launch(:breeze)
  expect advise(flown, 90) == :follow(:xu) and advise(flown, 80) == :follow(:xu)
  expect advise(flown, 60) == :let_out(90) and advise(flown, 120) == :take_in(90)
}

// What's said while the pilot steers the first ribbon, with the kite really on this line.
fn advice_on_line(line: Line) -> List<Advice> {
  var flown = launch(:lotus), pilot = Pilot(), heard = List<Advice>()
  while flown.tally.credits.is_empty() and flown.tally.clock_ms < 7000 {
    flown.advance(20, Controls { ..pilot.controls(flown), line })
    heard.push(advise(flown, 80))
  }

  heard
}

test "on a ribbon, the advice says which way the airspeed is out" {
  (short, right, long) = (advice_on_line(40), advice_on_line(80), advice_on_line(120))
  expect short.has(:too_slow(:cong)) and not short.has(:too_fast(:cong))
  expect long.has(:too_fast(:cong)) and not long.has(:too_slow(:cong))
  expect right.has(:hold(:cong))
}

test "a tree or a calm pocket comes before anything else" {
  (target, expected) =
    each((at(450.0, 400.0), Advice.becalmed), (at(1430.0, 590.0), Advice.snagged))
  var flown = launch(Evening.lotus)
  while flown.mishaps == 0 {
    flown.advance(20, Controls { steering: :toward(target), line: 20 })
  }

  expect advise(flown, 20) == expected
}
