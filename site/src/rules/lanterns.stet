// A flight can light three lanterns, and the best flight of each evening is remembered.
import json { Json }
import ./flight { Flight, nightfall_ms }

pub type Lantern = whole_tune | clear_air | good_time

// The time to beat is a quarter more than the pilot's, rounded up to a whole second.
pub fn time_to_beat_ms(example: Flight) -> Int {
  ((example.finished_ms() else nightfall_ms) * 5 / 4).ceil_div(1000) * 1000
}

pub fn Lantern.is_lit_by(self, flown: Flight, to_beat_ms: Int) -> Bool {
  // Landing early never wins anything, however quick or clean the flight was.
  claim if result {
    flown.tally.credits.size == flown.tally.melody.notes.size > 0
  }

  // Once every note is won, a lantern is withheld only for a mishap or for being late.
  claim if flown.tally.credits.size == flown.tally.melody.notes.size
      and flown.tally.credits.last() is some(credit) {
    result
      == (self == :whole_tune
        or (self == :clear_air and flown.mishaps == 0)
        or (self == :good_time and credit.to_ms < to_beat_ms))
  }

  finished_ms = flown.finished_ms() else return false
  match self {
    :whole_tune => true
    :clear_air => flown.mishaps == 0
    :good_time => finished_ms < to_beat_ms
  }
}

pub data Journal { best: Map<Text, Int> = Map() }
pub Journal is Json

pub fn Journal.lanterns(self, page: Str) -> Int { @best.get(page) else 0 }

pub fn Journal.note(edit self, page: Str, lanterns: Int) {
  claim @lanterns(page) == max(lanterns, old @lanterns(page))
  claim every other, count in old @best { @lanterns(other) >= count }

  // No other evening gets lanterns for this flight.
  claim every other, count in @best { other == page or (old @best).get(other) == count }

  if lanterns > @lanterns(page) { @best[page] = lanterns }
}
