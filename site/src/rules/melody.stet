// The second rule: a melody uses only notes that the fitted flutes can reach in the evening's wind.
import ./flutes { Flute, Kit, is_rising }
import ./wind {
  Gust, Line, Pose, Wind, can_hold, holds_note, line_for, pose_for, reach, steady_airspeed,
  steepest_held,
}

// With fewer flutes than this there would be no tune to speak of.
pub const fewest_flutes = 3

pub table Length | hold_ms: Int {
  short          | 1000
  long           | 1600
}

// A tune is written in phrases, with no thought for the kite or the wind. Each ends on a long note.
pub type Phrase = List<Flute>

// A note carries the pose that sounds it, which is the evidence that it can be reached.
pub data Note { flute: Flute, length: Length, pose: Pose }

pub type Melody { pub readonly kit: Kit, pub readonly wind: Wind, pub readonly notes: List<Note> }
  claim every note in @notes {
    @kit.fitted.has(note.flute) and holds_note(@wind, note.pose, note.flute)
  }

// Nobody is asked for a note that they can't play: flown as its ribbon shows, it's heard in any
// gust.
pub proof fn every_note_can_be_heard(melody: Melody, index: Int, gust: Gust) {
  require 0 <= index < melody.notes.size

  spec note = melody.notes[index]
  claim note.pose.dive.abs() <= steepest_held
  claim melody.kit.loudness(note.flute, steady_airspeed(melody.wind, note.pose, gust: gust)) > 0
}

pub fn playable(kit: Kit, wind: Wind) -> List<Flute> {
  kit.fitted.filter(flute => reach(wind, flute) == :within)
}

// A free flight has no notes to follow.
pub fn Melody.empty(kit: Kit, wind: Wind) -> Melody { Melody { kit, wind, notes: [] } }

pub spec fn has_three_different(flutes: [Flute]) -> Bool {
  Flute.all.count(flute => flutes.has(flute)) >= 3
}

proof fn keeps_three(fewer: [Flute], more: [Flute]) {
  require every flute in fewer { more.has(flute) }
  claim if has_three_different(fewer) { has_three_different(more) }
}

// Sets a tune for this kite and this wind, by moving each note to a flute that can be played.
pub fn arrange(phrases: [Phrase], kit: Kit, wind: Wind) -> Melody? {
  claim if result is some(melody) { melody.kit == kit and melody.wind == wind }

  // A tune is refused only for want of flutes, and never loses a note.
  claim (result is none) == (kit.fitted.count(flute => can_hold(wind, flute)) < 3)
  claim if result is some(melody) { melody.notes.size == phrases.sum(phrase => phrase.size) }

  // A tune stays a tune: if it was written with three different notes, it's played on three flutes.
  spec written_notes = phrases.flat_map(phrase => phrase)
  claim if result is some(melody) and has_three_different(written_notes) {
    has_three_different(melody.notes.map(note => note.flute))
  }

  // It's never turned upside down. A written note always gets the same flute, and a higher note
  // never gets a lower one.
  claim if result is some(melody) {
    every i, one in written_notes {
      every j, other in written_notes {
        if Int(one) <= Int(other) { Int(melody.notes[i].flute) <= Int(melody.notes[j].flute) }
      }
    }
  }

  choices = playable(kit, wind)
  if choices.size < fewest_flutes { return none }

  scale = different(phrases.flat_map(phrase => phrase))
  flutes = flutes_for(scale, choices)
  var notes = List<Note>()
  for done, written in phrases {
    invariant notes.map(note => note.flute)
      == phrases[..done].flat_map(phrase => phrase).map(note => flutes[place_in(scale, note)])

    phrase = written.map(note => flutes[place_in(scale, note)])

    // On this line, the phrase's climbs make up for its dives.
    var line: Line =
      line_for(wind, phrase.sum(flute => Int(flute.sweet_spot())) / max(phrase.size, 1))
    spec before = notes.map(note => note.flute)
    for index, flute in phrase {
      invariant notes.map(note => note.flute) == before + phrase[..index]

      pose = try pose_for(wind, flute, line)
      notes.push(Note {
        flute,
        length: if index == phrase.size - 1 { :long } else { :short },
        pose,
      })

      line = pose.line
    }
  }

  // Each note of the scale is somewhere in the tune, so each of its flutes is played.
  prove every place, note in scale { place_in(scale, note) == place and written_notes.has(note) }
  prove every flute in flutes { notes.map(note => note.flute).has(flute) }
  proof keeps_three(flutes, notes.map(note => note.flute))
  Melody { kit, wind, notes }
}

// Each of these notes once, lowest first.
fn different(notes: [Flute]) -> List<Flute> {
  claim is_rising(result)
  claim every flute: Flute { result.has(flute) == notes.has(flute) }
  claim (result.size >= 3) == has_three_different(notes)

  Flute.all.filter(flute => notes.has(flute))
}

fn place_in(scale: [Flute], note: Flute) -> Int {
  scale.partition_point(other => Int(other) < Int(note))
}

// The flute for each of a tune's different notes. That's its nearest, unless those would leave no
// tune to speak of, and then the notes are spread evenly over the flutes.
fn flutes_for(scale: [Flute], choices: [Flute]) -> List<Flute> {
  proved require is_rising(scale)
    and is_rising(choices)
    and 3 <= choices.size <= 5
    and scale.size <= 9
  claim result.size == scale.size
  claim every flute in result { choices.has(flute) }
  claim if scale.size >= 3 { has_three_different(result) }
  claim every later in 0..result.size {
    every earlier in 0..later { Int(result[earlier]) <= Int(result[later]) }
  }

  nearest_ones = scale.map(note => nearest(note, choices))
  if different(nearest_ones).size >= fewest_flutes or scale.size < fewest_flutes {
    return nearest_ones
  }

  spread = List.filled_by(scale.size, place => choices[place * choices.size / scale.size])

  // The lowest note, the middle one and the highest get three different flutes.
  spec middle = scale.size / 2
  prove Int(spread[0]) < Int(spread[middle]) < Int(spread[scale.size - 1])
  prove spread.has(spread[0]) and spread.has(spread[middle]) and spread.has(spread[scale.size - 1])
  spread
}

fn nearest(wanted: Flute, choices: [Flute]) -> Flute {
  choices.min_by(flute => (Int(flute) - Int(wanted)).abs()) else panic("there are no flutes")
}
