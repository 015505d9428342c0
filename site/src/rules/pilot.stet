// A practiced flyer, who has only the player's controls. Her flight shows that a course can be
// flown, and the page uses it as an example and to set the time to beat.
import ./flight { Flight }
import ./geometry { Vector }
import ./kite { Controls }

// She steers for the first point of her route that's this far ahead.
const look_ahead = 64.0

pub type Pilot { note: Int = -1, route: List<Vector> = [] }

pub fn Pilot.new() -> Pilot { Pilot {} }

pub fn Pilot.controls(edit self, flown: Flight) -> Controls {
  due = flown.tally.credits.size
  if @note != due and flown.due_ribbon() is some(ribbon) {
    @note = due
    @route.append(ribbon.route())
  }

  while @route.first() is some(point) and point.distance_to(flown.kite.position) < look_ahead {
    _ = @route.remove(0)
  }

  Controls {
    steering: if @route.first() is some(point) { :toward(point) } else { :rudder(0.5) },
    line: flown.line_wanted() else flown.kite.pose().line,
  }
}

pub fn fly_through(take fresh: Flight) -> Flight {
  claim result.has_course_of(fresh) and result.is_over()

  var flown = fresh, pilot = Pilot()
  while not flown.is_over() { flown.advance(20, pilot.controls(flown)) }
  flown
}
