// The one thing that a player most needs to hear just now.
import ./flight { Flight }
import ./flutes { Flute }
import ./wind { Line, Pose, holds_note }

pub type Advice =
  | snagged
  | becalmed
  | improvise
  | finished
  | let_out(Line)
  | take_in(Line)
  | follow(Flute)
  | too_slow(Flute)
  | too_fast(Flute)
  | hold(Flute)

// The line is the length that the player has asked for, which the reel may not have reached yet.
pub fn advise(flown: Flight, line: Line) -> Advice {
  if flown.tally.is_complete() { return :finished }
  if flown.kite.footing != :flying { return :snagged }
  if flown.sky.is_calm_at(flown.kite.position) { return :becalmed }
  note = flown.tally.due() else return :improvise
  if flown.tally.held_ms() > 0 { return :hold(note.flute) }

  if not holds_note(flown.sky.wind, Pose { ..note.pose, line }, note.flute) {
    return if line < note.pose.line { :let_out(note.pose.line) } else { :take_in(note.pose.line) }
  }

  if flown.is_on_ribbon() and flown.kite.airspeed() < note.flute.slowest {
    return :too_slow(note.flute)
  }

  if flown.is_on_ribbon() and flown.kite.airspeed() > note.flute.fastest {
    return :too_fast(note.flute)
  }

  :follow(note.flute)
}

pub fn Advice.sentence(self) -> Text {
  match self {
    :snagged => "Caught in a tree! The kite will work itself free."
    :becalmed => "There’s no wind in here. Steer out of the calm."
    :improvise => "Dive, climb and work the line to make your own tune."
    :finished => "That’s the whole tune."
    :let_out(line) => "Let out line to {line} m."
    :take_in(line) => "Take in line to {line} m."
    :follow(flute) => "Follow the dots, and fly along {flute.label}."
    :too_slow(flute) => "Too slow for {flute.label}. Point the nose lower."
    :too_fast(flute) => "Too fast for {flute.label}. Point the nose higher."
    :hold(flute) => "Hold {flute.label}…"
  }
}

// A few words to show beside the kite, where the player is looking.
pub fn Advice.cue(self) -> Text {
  match self {
    :let_out(_) => "↑ let out line"
    :take_in(_) => "↓ take in line"
    :too_slow(_) => "too slow"
    :too_fast(_) => "too fast"
    else => ""
  }
}
