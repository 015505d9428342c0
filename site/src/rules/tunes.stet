// A tune that a player wrote. Its limits are in its types, so they hold wherever it came from.
import json { Json }
import unicode
import ./evenings { Evening, Setting }
import ./flutes { Flute, Kit, most_fitted, rack }
import ./melody { Phrase, fewest_flutes }
import ./wind { Wind, reach }

pub const longest_title = 40
pub const most_notes = 32

// A title is counted as a reader would count it, so a letter with its accents is one character.
pub type Title = Text
  where it == unicode.trim(it) and 1 <= unicode.grapheme_count(it) <= longest_title

// Tonight has another sky tomorrow, so a tune can't be written under it.
pub type WrittenEvening = Evening where it != :tonight

pub data WrittenNote { flute: Flute, ends_phrase: Bool = false } where not flute.is_drone()

pub type Notes = List<WrittenNote>
  where it.size <= most_notes
    and count_different(it) >= fewest_flutes
    and it[it.size - 1].ends_phrase

// This is all of a tune that's flown.
pub data Music { sky: WrittenEvening, notes: Notes }
pub data Tune { title: Title, music: Music }

pub WrittenNote is Json
pub Music is Json
pub Tune is Json

pub fn count_different(notes: [WrittenNote]) -> Int {
  rack.count(flute => notes.any(note => note.flute == flute))
}

pub fn Music.setting(self) -> Setting { setting_for(@sky, @notes) }

// The notes needn't make a tune yet, so that the editor can ask what will become of them.
pub fn setting_for(evening: WrittenEvening, notes: [WrittenNote]) -> Setting {
  sky = evening.setting(0).sky
  Setting { tune: phrases_of(notes), kit: own_flutes(notes, sky.wind), sky }
}

fn phrases_of(notes: [WrittenNote]) -> List<Phrase> {
  var phrases = List<Phrase>(), phrase = Phrase()
  for index, note in notes {
    phrase.push(note.flute)
    if note.ends_phrase or index == notes.size - 1 { phrases.push(replace(edit phrase, [])) }
  }

  phrases
}

fn own_flutes(notes: [WrittenNote], wind: Wind) -> Kit {
  in_reach = rack.filter(flute => reach(wind, flute) == :within)

  // The sort is stable, so the lower flute wins a tie.
  var ranking = in_reach.sorted_by(flute => -notes.count(note => note.flute == flute))
  used = in_reach.count(flute => notes.any(note => note.flute == flute))
  ranking.truncate(used.clamp(fewest_flutes, most_fitted))
  Kit(ranking)
}
