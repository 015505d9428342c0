// What's left of one note of a short piece as the next begins, at another airspeed. Gliding between
// the two would sound every flute on the way, so the one fades into the other.
import ../rules/flutes { Airspeed, Flute, Kit }
import ../rules/geometry { mix }
import ./voices { Pipe }

// This is within the 25 ms that a flute may take to stop.
const fade_seconds = 0.02

// This is about how long a flute takes to swell, from the edge of its range.
const carry_seconds = 0.3

// A flute that's carried over a join, and the airspeed that it glides from.
type Carried { flute: Flute, from: Int }

// It's as loud at either side of its range, and would swell if it had to cross the middle.
fn Carried.new(flute: Flute, from: Airspeed, to: Airspeed) -> Carried {
  is_across = (from < flute.sweet_spot()) != (to < flute.sweet_spot())
  Carried { flute, from: if is_across { flute.slowest + flute.fastest - from } else { from } }
}

pub type Join {
  // These are copies of the pipes that play on. They're in step with them, so a flute that's in
  // both notes doesn't dip as one fades into the other.
  pipes: List<Pipe>,
  kit: Kit,
  pub readonly airspeed: Airspeed,
  carried: List<Carried>,
  seconds: F64 = 0.0,
}

// A note often begins just as its flute starts to speak, which would be a dip if that flute was
// already sounding. So a steady flute that would be softer is carried over the join.
pub fn Join.new(
  take pipes: List<Pipe>,
  take kit: Kit,
  from: Airspeed,
  to: Airspeed,
  steady: [Flute],
) -> Join {
  softer = steady.filter(flute => kit.loudness(flute, to) < kit.loudness(flute, from))
  Join { pipes, kit, airspeed: from, carried: softer.map(flute => Carried(flute, from, to)) }
}

pub fn Join.is_over(self) -> Bool { @seconds >= carry_seconds }

// How much of the sound is the new note's, from 0 to 1.
pub fn Join.new_share(self) -> F64 { min(@seconds / fade_seconds, 1.0) }

// A flute that's carried over glides to the new airspeed, slowly at first. That keeps its pitch as
// well as its loudness, or it would fall out of step with its own echo.
pub fn Join.airspeed_for(self, flute: Flute, new: Airspeed) -> Airspeed {
  if not flute.speaks_at(new) { return new }
  carried = @carried.first_where(one => one.flute == flute) else return new
  share = min(@seconds / carry_seconds, 1.0).powi(2)
  mix(F64(carried.from), F64(new), share).round().to_int_clamped(0, 3000)
}

// The old note's next sample.
pub fn Join.fade(edit self, noise: F64, rate: F64) -> F64 {
  claim before Pipe.blow(_, kit, speed, _, _) {
    kit == old @kit and speed == old @airspeed and old @seconds < 0.025
  }

  var sound = 0.0
  if @seconds < fade_seconds {
    for edit pipe in @pipes { sound += pipe.blow(@kit, @airspeed, noise, rate) }
  }

  sound *= 1.0 - @new_share()
  @seconds += 1.0 / rate
  sound
}
