// The third rule: notes are credited in order, once each, after being held long enough.
import ./flutes { Airspeed }
import ./melody { Melody, Note }

// Time passes in steps that are short enough for a break in a note to be noticed.
pub const longest_step_ms = 20
pub type StepMs = Int where 1 <= it <= longest_step_ms

// A note of the melody, and the stretch of the flight for which it was held.
pub data Credit { note: Int, from_ms: Int, to_ms: Int }

pub type Tally {
  pub readonly melody: Melody,
  pub readonly credits: List<Credit> = [],
  pub readonly clock_ms: Int = 0,
  // The note that's due has been held without a break since this time.
  held_from_ms: Int = 0,
}
  claim @credits.size <= @melody.notes.size
  claim 0 <= @held_from_ms <= @clock_ms
  // The credits are for the first notes of the melody, in order and once each.
  claim every index, credit in @credits { credit.note == index }
  claim every index, credit in @credits {
    credit.to_ms - credit.from_ms >= @melody.notes[index].length.hold_ms
  }
  // No moment counts toward two notes, even when the melody repeats one.
  claim every index in 1..@credits.size { @credits[index - 1].to_ms <= @credits[index].from_ms }
  claim every credit in @credits { 0 <= credit.from_ms and credit.to_ms <= @held_from_ms }

pub fn Tally.new(take melody: Melody) -> Tally {
  claim result.melody == melody and result.credits.is_empty() and result.held_ms() == 0
  claim result.clock_ms == 0

  Tally { melody }
}

pub fn Tally.due(self) -> Note? { @melody.notes.get(@credits.size) }
pub fn Tally.held_ms(self) -> Int { @clock_ms - @held_from_ms }
pub fn Tally.is_complete(self) -> Bool { @due() is none and not @credits.is_empty() }

// How much of the note that's due has been held, from 0 to 1.
pub fn Tally.held_share(self) -> F64 {
  note = @due() else return 0.0
  F64(@held_ms()) / F64(note.length.hold_ms)
}

spec fn Tally.hears_due_note(self, airspeed: Airspeed) -> Bool {
  @due() is some(note) and @melody.kit.loudness(note.flute, airspeed) > 0
}

// Hears one step of a flight. A note is held while its flute sounds and the kite is on its ribbon.
pub fn Tally.listen(edit self, ms: StepMs, airspeed: Airspeed, is_on_ribbon: Bool) {
  spec is_held = is_on_ribbon and (old self).hears_due_note(airspeed)
  spec is_earned = is_held and old @held_ms() + ms >= (old @due()?.length.hold_ms else 0)
  claim @credits.size == old @credits.size + (if is_earned { 1 } else { 0 })
  claim @held_ms() == (if is_held and not is_earned { old @held_ms() + ms } else { 0 })
  claim @clock_ms == old @clock_ms + ms and @melody == old @melody
  claim if is_earned {
    @credits.last()
      == Credit { note: old @credits.size, from_ms: old @held_from_ms, to_ms: @clock_ms }
  }

  // A note that's been won is never taken away.
  claim every index, credit in old @credits { @credits[index] == credit }

  @clock_ms += ms
  if @due() is some(note) and is_on_ribbon and note.flute.speaks_at(airspeed) {
    if @clock_ms - @held_from_ms < note.length.hold_ms { return }
    @credits.push(Credit { note: @credits.size, from_ms: @held_from_ms, to_ms: @clock_ms })
  }

  @held_from_ms = @clock_ms
}
