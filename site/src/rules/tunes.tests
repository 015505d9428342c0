import random
import ./evenings { Evening }
import ./helpers { every_kit, music_from, music_of, notes_in }
import ./lanterns { time_to_beat_ms }
import ./melody { Melody, arrange }
import ./rehearsal { Rehearsal, rehearse }

fn own_melody(music: Music) -> Melody {
  setting = music.setting()
  arrange(setting.phrases, setting.kit, setting.sky.wind) else panic("it has no melody")
}

fn own_course(music: Music) -> Rehearsal {
  rehearse(own_melody(music), music.setting().sky) else panic("it has no course")
}

fn flown_as(music: Music) -> Text {
  names = own_melody(music).notes.map(note => {
    if note.length == :long { "{note.flute.label} |" } else { note.flute.label }
  })

  names.join(" ")
}

test "a title has 1 to 40 characters, as a reader counts them, and no spaces at its ends" {
  for character in ["a", "ố", "o\u{302}\u{301}", "🪁", "🇻🇳"] {
    expect Title.of(character) is not none and Title.of(character.repeat(40)) is not none
    expect Title.of(character.repeat(41)) is none
  }

  expect ["", " ", " a", "a\u{a0}"].all(text => Title.of(text) is none)
}

test "a tune has up to 32 notes, three of them different, and its last ends a phrase" {
  expect Notes.of(notes_in("Hò Xự Xang |")) is not none
  expect Notes.of(notes_in("Hò Xự Xang Xê | ".repeat(8))) is not none
  for text in ["", "Hò Xự Hò Xự |", "Hò Xự | Xang", "Hò Xự Xang | ".repeat(11)] {
    expect Notes.of(notes_in(text)) is none
  }
}

test "First Breeze's notes under its sky have its flutes and its time to beat" {
  music = music_of(:breeze, "Xự Xang Xê Xang | Xang Xự Hò")
  expect music.setting() == written_setting(:breeze)
  expect time_to_beat_ms(own_course(music).example) == 35_000
}

test "a tune's own flutes are the five that it uses most, the lower first on a tie" {
  music = music_of(:lotus, "Hò Xang Cống Xang Cống Xê Xang Xự Hò | Hò Xang Cống Xang Cống Xê Líu")
  expect music.setting().kit.fitted == [:ho, :xu, :xang, :xe, :cong]
  expect flown_as(music)
    == "Hò Xang Cống Xang Cống Xê Xang Xự Hò | Hò Xang Cống Xang Cống Xê Cống |"
}

test "a tune that uses too few flutes in reach is given the lowest of the others" {
  stormy = music_of(:rain, "Hò Xự Xang | Xự Hò")
  expect stormy.setting().kit.fitted == [:xang, :xe, :cong]
  expect flown_as(stormy) == "Xang Xê Cống | Xê Xang |"
  expect flown_as(Music { ..stormy, evening: :lotus }) == "Hò Xự Xang | Xự Hò |"
  expect music_of(:rain, "Hò Xự Ú").setting().kit.fitted == [:xang, :xe, :u]
}

test "a tune of 32 notes is flown like any other" {
  example = own_course(music_of(:moon, "Hò Xang Cống Ú | ".repeat(8))).example
  expect example.tally.credits.size == 32 and time_to_beat_ms(example) == 233_000
}

// Its pilot takes four and a half minutes, which is the longest that a search of 12,900 found.
test "the slowest tune that's known has a course, though night falls before its time to beat" {
  music = music_of(:lotus, "Xê | Ú | Xang | ".repeat(10) + "Xê | Ú")
  expect time_to_beat_ms(own_course(music).example) == 332_000
}

test "long random tunes have a course on their own flutes, and on others" {
  set_time_limit(2m)
  evening = WrittenEvening(Evening.all[each(0..5)])
  var rng = random.new(Int(evening) * 10 + each(0..4))
  music = music_from(evening, List.filled_by(32, _ => WrittenNote {
    flute: rack[rng.below(7)],
    ends_phrase: rng.chance(0.3),
  }))

  expect own_course(music).example.tally.credits.size == 32

  setting = music.setting()
  melodies = every_kit().filter_map(kit => arrange(setting.phrases, kit, setting.sky.wind))
  expect rehearse(melodies[rng.below(melodies.size)], setting.sky) is not none
}

// Takes the best flute that's left, one at a time, as the rule says to.
fn own_flutes_by_hand(music: Music) -> List<Flute> {
  var left = rack.filter(flute => reach(music.setting().sky.wind, flute) == :within)
  var taken = List<Flute>()
  while taken.size < 5 and not left.is_empty() {
    uses = left.map(flute => music.notes.count(note => note.flute == flute))
    var best = 0
    for place in 1..left.size {
      if uses[place] > uses[best] { best = place }
    }

    if uses[best] == 0 and taken.size >= 3 { break }
    taken.push(left.remove(best))
  }

  taken.sorted_by(flute => flute.hertz)
}

test "any tune has the flutes that the rule gives, and keeps its phrases" (
  evening: WrittenEvening,
  drawn: List<WrittenNote>,
) {
  music = music_from(evening, drawn)
  expect music.setting().kit.fitted == own_flutes_by_hand(music)
  expect own_melody(music).notes.map(note => note.length == :long)
    == music.notes.map(note => note.ends_phrase)
}
