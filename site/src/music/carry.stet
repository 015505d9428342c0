// A flute that's carried over a join of a short piece. A note often begins just as its flute starts
// to speak, which would be a dip if that flute was already sounding.
import ../rules/piece { Outlook }

// One that's to be softer for the rest of the note comes down over this long.
const descent_seconds = 0.3

// Any quicker change than this would click.
const quickest_seconds = 0.01

pub type Carry {
  // It keeps its pitch. The echo answers some pitches 4 dB more strongly than others in its range.
  pub readonly pressure: F64,
  // It's no softer than this, from 0 to 1. This only falls, so a swell is always one that was
  // flown.
  pub readonly least: F64,
  // It falls to the loudest that's still to come, and so is as flown by the end of the note.
  goal: F64,
  seconds: F64 = 0.0,
  stops_at: F64?,
}

pub fn Carry.new(pressure: F64, loudness: F64, outlook: Outlook) -> Carry {
  Carry {
    pressure,
    least: loudness,
    goal: F64(outlook.loudest) / 100.0,
    stops_at: outlook.stops_in_ms.map(ms => F64(ms) / 1000.0),
  }
}

pub fn Carry.look_ahead(edit self, outlook: Outlook?) {
  @goal = F64(outlook?.loudest else 0) / 100.0
}

// Moves on by one sample. Nothing is left of it when the flute stops, or that would be a click.
pub fn Carry.advance(edit self, rate: F64) {
  @seconds += 1.0 / rate
  seconds_left = min(@stops_at else descent_seconds, descent_seconds) - @seconds
  @least -= max(@least - @goal, 0.0) / (max(seconds_left, quickest_seconds) * rate)
  if @stops_at is some(stop) {
    @least = min(@least, max(stop - @seconds, 0.0) / quickest_seconds)
  }
}
