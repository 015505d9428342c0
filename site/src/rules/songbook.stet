// The tunes that a player has kept. A tune is known by its title and its music, and has no id, so
// a change that's asked for in one tab can't land on a different tune that another tab has saved.
import json { Json, RawJson }
import ./tunes { Tune }

pub const most_tunes = 50

// The last that was added is first.
pub type Songbook { pub readonly tunes: List<Tune> = [] }
  claim @tunes.size <= most_tunes
  // allow(slow-guard): there are 50 at most.
  claim every later in 0..@tunes.size {
    every earlier in 0..later { @tunes[earlier] != @tunes[later] }
  }

pub Songbook is Json

pub fn Songbook.new() -> Songbook { Songbook {} }

// Puts a tune in the place of the one that it was edited from, or else at the top. Returns false
// if there's no room.
pub fn Songbook.save(edit self, tune: Tune, edited: Tune? = none) -> Bool {
  spec was_there = edited is some(earlier) and old @tunes.has(earlier)
  claim result == (old @tunes.size < 50 or old @tunes.has(tune) or was_there)
  claim if result { @tunes.has(tune) } else { identical(self, old self) }
  claim if not (old @tunes.has(tune) or was_there) and result { @tunes == [tune] + old @tunes }
  claim if edited is some(earlier) and earlier != tune { not @tunes.has(earlier) }

  // No other tune is lost, changed or added.
  claim every other: Tune {
    if other != tune and other != edited { @tunes.has(other) == old @tunes.has(other) }
  }

  place = @tunes.find_where(other => other == edited)
  if @tunes.has(tune) {
    if edited is some(earlier) and earlier != tune { @delete(earlier) }
  } else if place is some(at) {
    @tunes[at] = tune
  } else {
    if @tunes.size == most_tunes { return false }
    @tunes.insert(0, tune)
  }

  true
}

pub fn Songbook.delete(edit self, tune: Tune) {
  claim every other: Tune {
    @tunes.has(other) == (old @tunes.has(other) and other != tune)
  }

  @tunes.retain(other => other != tune)
}

data Pages is Json { tunes: List<RawJson> }

// Reads what was stored a tune at a time, so that a damaged one doesn't take the others with it.
pub fn Songbook.read(text: Str) -> Songbook? {
  var book = Songbook()
  for page in reverse (try json.try_decode<Pages>(text)).tunes {
    tune = json.try_decode<Tune>(page.text()) else continue
    if not book.save(tune) { return none }
  }

  book
}
