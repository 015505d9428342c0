// A tune that a player wrote. Its limits are in its types, so they hold wherever it came from.
import json { Json }
import unicode
import ./evenings { Setting, WrittenEvening, written_setting }
import ./flutes { Flute, Kit, most_fitted, rack }
import ./melody { Phrase, fewest_flutes, has_three_different }
import ./wind { Wind, can_hold, three_flutes_are_in_reach, reach }

pub const longest_title = 40
pub const most_notes = 32

// A title is counted as a reader would count it, so a letter with its accents is one character.
pub type Title = Text
  where it == unicode.trim(it) and 1 <= unicode.grapheme_count(it) <= longest_title

pub data WrittenNote { flute: Flute, ends_phrase: Bool = false } where not flute.is_drone()

pub type Notes = List<WrittenNote>
  where it.size <= most_notes
    and count_different(it) >= fewest_flutes
    and it[it.size - 1].ends_phrase

// This is all of a tune that's flown. It borrows the evening's sky, and none of its notes.
pub data Music { evening: WrittenEvening, notes: Notes }
pub data Tune { title: Title, music: Music }

pub WrittenNote is Json
pub Tune is Json

// The songbooks that are already in browsers call it that.
pub Music is Json { evening as "sky" }

pub fn count_different(notes: [WrittenNote]) -> Int {
  claim (result >= 3) == has_three_different(notes.map(note => note.flute))

  flutes = notes.map(note => note.flute)
  Flute.all.count(flute => flutes.has(flute))
}

pub fn Music.setting(self) -> Setting {
  // It's flown as it's written, and has the three different notes that keep it on three flutes.
  claim result.phrases.flat_map(phrase => phrase) == @notes.map(note => note.flute)
  claim has_three_different(result.phrases.flat_map(phrase => phrase))

  // Its own flutes are all in reach, and are enough for it to be arranged.
  claim result.kit.fitted.size >= 3
  claim every flute in result.kit.fitted { can_hold(result.sky.wind, flute) }

  setting_for(@evening, @notes)
}

// The notes needn't make a tune yet, so that the editor can ask what will become of them.
pub fn setting_for(evening: WrittenEvening, notes: [WrittenNote]) -> Setting {
  claim result.phrases.flat_map(phrase => phrase) == notes.map(note => note.flute)
  claim result.kit.fitted.size >= 3
  claim every flute in result.kit.fitted { can_hold(result.sky.wind, flute) }

  sky = written_setting(evening).sky
  proof three_flutes_are_in_reach(sky.wind)
  Setting { phrases: phrases_of(notes), kit: own_flutes(notes, sky.wind), sky }
}

fn phrases_of(notes: [WrittenNote]) -> List<Phrase> {
  claim result.flat_map(phrase => phrase) == notes.map(note => note.flute)

  var phrases = List<Phrase>(), phrase = Phrase()
  for index, note in notes {
    invariant phrases.flat_map(done => done) + phrase == notes[..index].map(done => done.flute)

    phrase.push(note.flute)
    if note.ends_phrase or index == notes.size - 1 { phrases.push(replace(edit phrase, [])) }
  }

  phrases
}

fn own_flutes(notes: [WrittenNote], wind: Wind) -> Kit {
  proved require can_hold(wind, :xang) and can_hold(wind, :xe)
  proved require can_hold(wind, :xu) or can_hold(wind, :cong)
  claim result.fitted.size >= 3
  claim every flute in result.fitted { can_hold(wind, flute) }

  in_reach = rack.filter(flute => reach(wind, flute) == :within)
  prove in_reach.has(:xang) and in_reach.has(:xe) and (in_reach.has(:xu) or in_reach.has(:cong))
  prove in_reach.size >= 3

  // The sort is stable, so the lower flute wins a tie.
  ranking = in_reach.sorted_by(flute => -notes.count(note => note.flute == flute))
  used = in_reach.count(flute => notes.any(note => note.flute == flute))
  prove every flute: Flute { in_reach.count_of(flute) <= 1 }
  prove every flute: Flute { ranking.count_of(flute) <= 1 }
  prove ranking[0] != ranking[1] and ranking[0] != ranking[2] and ranking[1] != ranking[2]
  kit = Kit(ranking[..used.clamp(fewest_flutes, most_fitted)])
  prove kit.fitted.has(ranking[0]) and kit.fitted.has(ranking[1]) and kit.fitted.has(ranking[2])
  kit
}
