import random
import ./evenings { Evening, Setting, WrittenEvening }
import ./flight { Flight }
import ./flutes { Kit, most_fitted, rack }
import ./geometry { at }
import ./melody { arrange }
import ./pilot { Pilot }
import ./tunes { Music, Notes, Title, Tune, WrittenNote }

// A flight that's about to be launched, with the evening's own flutes.
pub fn launch(evening: Evening, day: Int = 0) -> Flight { launch_in(evening.setting(day)) }

// The same for a player's tune, with its own flutes.
pub fn launch_tune(tune: Tune) -> Flight { launch_in(tune.music.setting()) }

fn launch_in(setting: Setting) -> Flight {
  Flight(
    arrange(setting.phrases, setting.kit, setting.sky.wind) else panic("it has no melody"),
    setting.sky,
  )
}

// The pilot flies until she has won this many notes, but her aim slips anew every 0.4 s.
pub fn fly_unsteadily(take fresh: Flight, seed: Int, notes: Int) -> Flight {
  var flown = fresh, pilot = Pilot(), rng = random.new(u64(seed)), slip = at(0.0, 0.0)
  while flown.tally.credits.size < notes and not flown.is_over() {
    if flown.tally.clock_ms % 400 == 0 { slip = at(rng.float() - 0.5, rng.float() - 0.5) * 80.0 }
    var controls = pilot.controls(flown)
    if controls.steering is :toward(point) { controls.steering = :toward(point + slip) }
    flown.advance(20, controls)
  }

  flown
}

// Every choice of flutes that a player can fit.
pub fn every_kit() -> List<Kit> {
  choices = List.filled_by(128, bits => rack.filter(flute => (bits >> Int(flute)) & 1 == 1))
  choices.filter(flutes => flutes.size <= most_fitted).map(flutes => Kit(flutes))
}

// Reads notes such as "Hò Xự | Xang", where a bar follows the end of a phrase.
pub fn notes_in(text: Str) -> List<WrittenNote> {
  var notes = List<WrittenNote>()
  for word in text.words() {
    if word == "|" {
      notes[notes.size - 1].ends_phrase = true
    } else {
      flute = rack.first_where(it => it.label == word) else panic("there's no such flute")
      notes.push(WrittenNote { flute })
    }
  }

  notes
}

pub fn music_of(evening: WrittenEvening, text: Str) -> Music {
  Music { evening, notes: Notes.of(notes_in("{text} |")) else panic("it's outside the limits") }
}

pub fn tune_of(title: Str, evening: WrittenEvening = :breeze, text: Str = "Hò Xự Xang") -> Tune {
  Tune { title: Title.of(title) else panic("it isn't a title"), music: music_of(evening, text) }
}

// Makes music of any generated values, by filling in the rest of a tune with Xự, Xê and Líu.
pub fn music_from(evening: WrittenEvening, drawn: [WrittenNote]) -> Music {
  var notes = drawn[..min(drawn.size, 32)].map(note => note)
  if tunes.count_different(notes) < 3 {
    notes = notes[..min(notes.size, 29)] + notes_in("Xự Xê Líu")
  }

  notes[notes.size - 1].ends_phrase = true
  Music { evening, notes: Notes.of(notes) else panic("it's outside the limits") }
}

// Each pluck of First Breeze's short piece, with its time.
pub const breeze_plucks: List<Text> = [
  "Xự 1000", "Xang 2000", "Xê 3000", "Xang 4600", "Xang 5600", "Xự 6600", "Hò 8200",
]
