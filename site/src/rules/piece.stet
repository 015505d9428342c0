// A flight as a piece of music, which is either all of it or just its credited notes, back to back.
import ./flight { Flight, Frame, frame_ms }
import ./flutes { Flute }
import ./melody { Note }
import ./tally { Credit }

pub type Piece {
  pub readonly flown: Flight,
  pub readonly is_short: Bool,
  // These are the flight's credits, by the piece's own clock.
  pub readonly credits: List<Credit>,
  pub readonly length_ms: Int,
}
  // Every note that was credited is there, once and in order.
  claim @credits.size == @flown.tally.credits.size
  claim every index, credit in @credits { credit.note == index }
  claim if not @is_short {
    @credits == @flown.tally.credits and @length_ms == @flown.tally.clock_ms
  }
  // A short piece is its notes end to end, with nothing before, between or after them.
  claim if @is_short {
    are_end_to_end(@credits, @flown.tally.melody.notes, @length_ms)
  }

spec fn are_end_to_end(credits: [Credit], notes: [Note], length_ms: Int) -> Bool {
  length_ms == (credits.last()?.to_ms else 0) and every index, credit in credits {
    credit.from_ms == (if index == 0 { 0 } else { credits[index - 1].to_ms })
      and credit.to_ms - credit.from_ms == (if notes[index].length == :long { 1600 } else { 1000 })
  }
}

pub fn Piece.whole(take flown: Flight) -> Piece {
  claim identical(result.flown, flown) and not result.is_short

  Piece { is_short: false, credits: flown.tally.credits, length_ms: flown.tally.clock_ms, flown }
}

// A credit comes at the end of a step, so a note can be held for a little more than its length.
// It's the start that's left out.
pub fn Piece.just_the_tune(take flown: Flight) -> Piece {
  claim identical(result.flown, flown) and result.is_short

  var credits = List<Credit>(), length_ms = 0
  for credit in flown.tally.credits {
    to_ms = length_ms + flown.tally.melody.notes[credit.note].length.hold_ms
    credits.push(Credit { note: credit.note, from_ms: length_ms, to_ms })
    length_ms = to_ms
  }

  Piece { flown, is_short: true, credits, length_ms }
}

// Which note a short piece is playing. A join belongs to the note after it.
pub fn Piece.note_at(self, ms: Int) -> Int? {
  if not @is_short or @credits.is_empty() { return none }
  @credits.find_where(credit => ms < credit.to_ms) else (@credits.size - 1)
}

// The time in the flight that's played at this time in the piece.
pub fn Piece.flight_ms(self, ms: Int) -> Int {
  claim if not @is_short { result == ms }

  // Each note runs up to its credit, at the speed that it was flown.
  claim every index, credit in @credits {
    if credit.from_ms <= ms < credit.to_ms {
      @flown.tally.credits[index].to_ms - result == credit.to_ms - ms
    }
  }

  // No moment of a short piece is from a swoop, or from a try that broke.
  claim if @is_short and 0 <= ms < @length_ms {
    any credit in @flown.tally.credits { credit.from_ms <= result < credit.to_ms }
  }

  note = @note_at(ms) else return ms
  ms + @flown.tally.credits[note].to_ms - @credits[note].to_ms
}

// The first and last of the flight's frames that were recorded during a note of a short piece.
fn Piece.frames_of(self, note: Int) -> (Int, Int) {
  to_ms = @flown.tally.credits[note].to_ms
  from_ms = to_ms - (@credits[note].to_ms - @credits[note].from_ms)
  (from_ms / frame_ms + 1, to_ms / frame_ms)
}

// The time at which the flight's recording is read. The frames on either side of a note belong to
// the swoops, so they're never mixed into it.
fn Piece.recorded_ms(self, ms: Int) -> Int {
  claim if not @is_short { result == ms }
  claim if @is_short and 0 <= ms < @length_ms {
    (result - @flight_ms(ms)).abs() <= frame_ms and any credit in @flown.tally.credits {
      credit.from_ms < result / frame_ms * frame_ms
        and result.ceil_div(frame_ms) * frame_ms <= credit.to_ms
    }
  }

  note = @note_at(ms) else return ms
  (first, last) = @frames_of(note)
  @flight_ms(ms).clamp(first * frame_ms, last * frame_ms)
}

pub fn Piece.frame_at(self, ms: Int) -> Frame { @flown.frame_at(@recorded_ms(ms)) }

// What's to come for a flute that's sounding, until it stops or its note of a short piece ends.
pub data Outlook { flute: Flute, peak_gain: F64, stops_in_ms: Int? = none }

pub fn Piece.outlooks_at(self, ms: Int) -> List<Outlook> {
  note = @note_at(ms) else return []
  (now, kit) = (@recorded_ms(ms).ceil_div(frame_ms), @flown.tally.melody.kit)
  to_come = @flown.frames[now..@frames_of(note).1 + 1]
  kit.chord(to_come[0].airspeed).map(flute => {
    stop = to_come.find_where(frame => not flute.speaks_at(frame.airspeed))
    sounding = to_come[..stop else to_come.size]
    loudest =
      sounding.max_by(frame => kit.loudness(flute, frame.airspeed)) else panic("it's sounding now")
    Outlook {
      flute,
      peak_gain: kit.gain(flute, loudest.airspeed),
      // It may stop at any time after the last frame that it's heard in.
      stops_in_ms: stop.map(frames => (now + frames - 1) * frame_ms - @flight_ms(ms)),
    }
  })
}

// There's one for each `frame_ms` of the piece, as there is in a flight.
pub fn Piece.frames(self) -> List<Frame> {
  List.filled_by(1 + @length_ms / frame_ms, index => @frame_at(index * frame_ms))
}

// The notes that end after the first of these times, up to and including the second.
pub fn Piece.credited_between(self, from_ms: Int, to_ms: Int) -> List<Flute> {
  claim if not @is_short { result == @flown.credited_between(from_ms, to_ms) }

  credits = @credits.filter(credit => from_ms < credit.to_ms <= to_ms)
  credits.map(credit => @flown.tally.melody.notes[credit.note].flute)
}
