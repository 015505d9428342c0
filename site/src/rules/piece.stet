// A flight as a piece of music, which is either all of it or just its credited notes, back to back.
import ./flight { Flight, Frame, frame_ms }
import ./flutes { Flute }
import ./tally { Credit }

pub type Piece {
  pub readonly flown: Flight,
  pub readonly is_short: Bool,
  // These are the flight's credits, by the piece's own clock.
  pub readonly credits: List<Credit>,
  pub readonly length_ms: Int,
}

pub fn Piece.whole(take flown: Flight) -> Piece {
  Piece { is_short: false, credits: flown.tally.credits, length_ms: flown.tally.clock_ms, flown }
}

// A credit comes at the end of a step, so a note can be held for a little more than its length.
// It's the start that's left out.
pub fn Piece.just_the_tune(take flown: Flight) -> Piece {
  var credits = List<Credit>(), length_ms = 0
  for credit in flown.tally.credits {
    to_ms = length_ms + flown.tally.melody.notes[credit.note].length.hold_ms
    credits.push(Credit { note: credit.note, from_ms: length_ms, to_ms })
    length_ms = to_ms
  }

  Piece { flown, is_short: true, credits, length_ms }
}

// Which note a short piece is playing. A join belongs to the note after it.
pub fn Piece.note_at(self, ms: Int) -> Int? {
  if not @is_short or @credits.is_empty() { return none }
  @credits.find_where(credit => ms < credit.to_ms) else (@credits.size - 1)
}

// The time in the flight that's played at this time in the piece.
pub fn Piece.flight_ms(self, ms: Int) -> Int {
  note = @note_at(ms) else return ms
  ms + @flown.tally.credits[note].to_ms - @credits[note].to_ms
}

// The first and last of the flight's frames that were recorded during a note of a short piece.
fn Piece.frames_of(self, note: Int) -> (Int, Int) {
  to_ms = @flown.tally.credits[note].to_ms
  from_ms = to_ms - (@credits[note].to_ms - @credits[note].from_ms)
  (from_ms / frame_ms + 1, to_ms / frame_ms)
}

// The frames on either side of a note belong to the swoops, so they're never mixed into it.
pub fn Piece.frame_at(self, ms: Int) -> Frame {
  note = @note_at(ms) else return @flown.frame_at(ms)
  (first, last) = @frames_of(note)
  @flown.frame_at(@flight_ms(ms).clamp(first * frame_ms, last * frame_ms))
}

// The flutes and drones that sound all through a note of a short piece.
pub fn Piece.steady_in(self, note: Int) -> List<Flute> {
  (first, last) = @frames_of(note)
  Flute.all.filter(
    flute => @flown.frames[first..last + 1].all(
      frame => @flown.tally.melody.kit.loudness(flute, frame.airspeed) > 0
    )
  )
}

// There's one for each `frame_ms` of the piece, as there is in a flight.
pub fn Piece.frames(self) -> List<Frame> {
  List.filled_by(1 + @length_ms / frame_ms, index => @frame_at(index * frame_ms))
}

// The notes that end after the first of these times, up to and including the second.
pub fn Piece.credited_between(self, from_ms: Int, to_ms: Int) -> List<Flute> {
  @flown.credited_between(@flight_ms(from_ms), @flight_ms(to_ms))
}
