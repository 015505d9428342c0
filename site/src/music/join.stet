// All that happens at a join, where one note of a short piece runs into the next at another
// airspeed. Gliding between the two would sound every flute on the way, so instead:
//
// - The old note fades out while the new one fades in. That's a Fade.
// - A note often begins just as its flute starts to speak, which would be a dip if that flute was
//   already sounding. So each flute that's in both notes goes on as it was. That's a Carry.
import ../rules/flutes { Airspeed, Flute, Kit }
import ../rules/geometry { mix }
import ../rules/piece { Outlook }
import ./voices { Pipe }

// What the latest join has left. A new one has nothing, and lets the pipes sound as they're flown.
pub type Joiner { pub readonly fade: Fade? = none, carries: Carries }

pub fn Joiner.new() -> Joiner { Joiner { carries: no_carries() } }

pub spec fn Joiner.is_idle(self) -> Bool { @fade is none and @carries.all(carry => carry is none) }

// The pipes, the kit and the airspeed are the old note's, and the outlooks are the new one's.
pub fn Joiner.join(edit self, pipes: [Pipe], kit: Kit, airspeed: Airspeed, outlooks: [Outlook]) {
  carries = carried_over(@carries, kit, airspeed, outlooks)
  @fade = Fade { pipes, carries: replace(edit @carries, carries), kit, airspeed }
}

// Takes newer outlooks for the same note.
pub fn Joiner.look_ahead(edit self, outlooks: [Outlook]) {
  for flute in Flute.all {
    if edit @carries[Int(flute)] is some(carry) {
      carry.goal_gain = outlooks.first_where(outlook => outlook.flute == flute)?.peak_gain else 0.0
    }
  }
}

// The airspeed at which the wind's rush is heard, which moves from the old note's to this one.
pub fn Joiner.rush_speed(self, airspeed: F64) -> F64 {
  if @fade is some(fade) { mix(F64(fade.airspeed), airspeed, fade.new_share()) } else { airspeed }
}

// The new note's next sample, which is its pipes' added to the wind's rush.
pub fn Joiner.blow(
  edit self,
  edit pipes: [Pipe],
  kit: Kit,
  airspeed: Airspeed,
  noise: F64,
  rate: F64,
  rush: F64,
) -> F64 {
  share = @fade?.new_share() else 1.0
  blow_all(edit pipes, edit @carries, kit, airspeed, noise, rate, share: share, added_to: rush)
}

// The next sample of the old note. Call it once for each of the new note's, after `blow`.
pub fn Joiner.fade_out(edit self, noise: F64, rate: F64) -> F64 {
  claim before Pipe.blow(_, kit, speed, _, _, _, _) {
    old @fade is some(fade) and kit == fade.kit and speed == fade.airspeed and fade.seconds < 0.025
  }

  claim is_what_remains(@fade, old @fade)

  if edit @fade is some(fade) and fade.seconds < fade_seconds {
    return fade.next_sample(noise, rate)
  }

  @fade = none
  0.0
}

// This is within the 25 ms that a flute may take to stop.
const fade_seconds = 0.02

pub type Fade {
  // These are copies of the pipes that play on. They're in step with them, so a flute that's in
  // both notes doesn't dip as one fades into the other.
  pipes: List<Pipe>,
  carries: Carries,
  pub readonly kit: Kit,
  pub readonly airspeed: Airspeed,
  seconds: F64 = 0.0,
}

// A fade may end, but never takes on other flutes or another airspeed.
pub spec fn is_what_remains(later: Fade?, earlier: Fade?) -> Bool {
  if later is some(fade) {
    earlier?.kit == fade.kit and earlier?.airspeed == fade.airspeed
  }
}

// How much of the sound is the new note's, from 0 to 1.
fn Fade.new_share(self) -> F64 { min(@seconds / fade_seconds, 1.0) }

fn Fade.next_sample(edit self, noise: F64, rate: F64) -> F64 {
  var sound = blow_all(edit @pipes, edit @carries, @kit, @airspeed, noise, rate)
  sound *= 1.0 - @new_share()
  @seconds += 1.0 / rate
  sound
}

// A carry begins in `carried_over`, and lasts until its flute stops or the next join replaces it.
type Carry {
  // It keeps its pitch. The echo answers some pitches 4 dB more strongly than others in its range.
  pressure: F64,
  // It's no softer than this. This only falls, so a swell is always one that was flown.
  least_gain: F64,
  // It falls to the loudest that's still to come, and so is as flown by the end of the note.
  goal_gain: F64,
  seconds: F64 = 0.0,
  stops_at: F64?,
}

// A flute's is at `Int(flute)`.
type Carries = List<Carry?>

fn no_carries() -> Carries { List.filled(Flute.all.size, none) }

// Each flute that sounds on both sides of a join goes on from just as it was, carried or not.
fn carried_over(earlier: Carries, kit: Kit, airspeed: Airspeed, outlooks: [Outlook]) -> Carries {
  var carries = no_carries()
  for outlook in outlooks {
    (flute, flown_gain) = (outlook.flute, kit.gain(outlook.flute, airspeed))
    if flown_gain == 0.0 { continue }
    carries[Int(flute)] = Carry {
      pressure: earlier[Int(flute)]?.pressure else voices.pressure_at(flute, airspeed),
      least_gain: max(flown_gain, earlier[Int(flute)]?.least_gain else 0.0),
      goal_gain: outlook.peak_gain,
      stops_at: outlook.stops_in_ms.map(ms => F64(ms) / 1000.0),
    }
  }

  // Mother's overtone is Xang's own note, and would beat against it unless they were in tune.
  xang_pressure = carries[Int(Flute.xang)]?.pressure else return carries
  if edit carries[Int(Flute.mother)] is some(mother) { mother.pressure = xang_pressure }
  carries
}

// Makes one sample of each pipe, with its carry if it has one.
fn blow_all(
  edit pipes: [Pipe],
  edit carries: Carries,
  kit: Kit,
  airspeed: Airspeed,
  noise: F64,
  rate: F64,
  share: F64 = 1.0,
  added_to: F64 = 0.0,
) -> F64 {
  var sound = added_to
  for edit pipe in pipes {
    if not pipe.flute.speaks_at(airspeed) {
      carries[Int(pipe.flute)] = none
    } else if edit carries[Int(pipe.flute)] is some(carry) {
      carry.advance(rate)
      sound += share * pipe.blow(kit, airspeed, noise, rate, carry.least_gain, carry.pressure)
    } else {
      sound += share * pipe.blow(kit, airspeed, noise, rate)
    }
  }

  sound
}

// A flute that's to be softer for the rest of the note comes down over this long.
const descent_seconds = 0.3

// Any quicker change than this would click.
const quickest_seconds = 0.01

// Moves on by one sample. Nothing is left of it when the flute stops, or that would be a click.
fn Carry.advance(edit self, rate: F64) {
  @seconds += 1.0 / rate
  seconds_left = min(@stops_at else descent_seconds, descent_seconds) - @seconds
  @least_gain -= max(@least_gain - @goal_gain, 0.0) / (max(seconds_left, quickest_seconds) * rate)
  if @stops_at is some(stop) {
    @least_gain = min(@least_gain, max(stop - @seconds, 0.0) / quickest_seconds)
  }
}
