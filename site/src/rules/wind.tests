import ./flutes { rack }

test "diving and a longer line add airspeed, and climbing sheds it" {
  expect steady_airspeed(500, Pose { line: 20, dive: 0 }) == 550
  expect steady_airspeed(500, Pose { line: 120, dive: 0 }) == 900
  expect steady_airspeed(500, Pose { line: 20, dive: 50 }) == 700
  expect steady_airspeed(500, Pose { line: 20, dive: -50 }, gust: -10) == 390
}

test "a light wind can't reach the high flutes, nor a strong one the low" {
  expect rack.filter(flute => reach(400, flute) == :needs_more_wind) == [:cong, :liu, :u]
  expect rack.filter(flute => reach(850, flute) == :needs_less_wind) == [:ho, :xu]
  expect rack.all(flute => reach(680, flute) == :within)
}

test "a flute is out of reach only if no pose at all holds it" (wind: Wind, flute: Flute) {
  var is_holdable = false
  for line in shortest_line..=longest_line {
    for dive in -100..=100 {
      if holds_note(wind, Pose { line, dive }, flute) { is_holdable = true }
    }
  }

  expect (reach(wind, flute) == :within) == is_holdable
}

test "a pose keeps the line that's out when it can" {
  expect pose_for(500, :xang, 60) == Pose { line: 60, dive: 30 }
  expect pose_for(500, :cong, 60) == Pose { line: 100, dive: 70 }
}
