// What's left of one note of a short piece as the next begins, at another airspeed. Gliding between
// the two would sound every flute on the way, so the one fades into the other.
import ../rules/flutes { Airspeed, Kit }
import ./voices { Pipe }

// This is within the 25 ms that a flute may take to stop.
const fade_seconds = 0.02

pub type Join {
  // These are copies of the pipes that play on. They're in step with them, so a flute that's in
  // both notes doesn't dip as one fades into the other.
  pipes: List<Pipe>,
  pub readonly kit: Kit,
  pub readonly airspeed: Airspeed,
  seconds: F64 = 0.0,
}

pub fn Join.new(take pipes: List<Pipe>, take kit: Kit, airspeed: Airspeed) -> Join {
  Join { pipes, kit, airspeed }
}

pub fn Join.is_over(self) -> Bool { @seconds >= fade_seconds }

// How much of the sound is the new note's, from 0 to 1.
pub fn Join.new_share(self) -> F64 { min(@seconds / fade_seconds, 1.0) }

// The old note's next sample.
pub fn Join.fade(edit self, noise: F64, rate: F64) -> F64 {
  claim before Pipe.blow(_, kit, speed, _, _) {
    kit == old @kit and speed == old @airspeed and old @seconds < 0.025
  }

  claim @kit == old @kit and @airspeed == old @airspeed

  var sound = 0.0
  if @seconds < fade_seconds {
    for edit pipe in @pipes { sound += pipe.blow(@kit, @airspeed, noise, rate) }
  }

  sound *= 1.0 - @new_share()
  @seconds += 1.0 / rate
  sound
}
