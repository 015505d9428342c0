const phrases: List<Phrase> = [[:ho, :xang, :xe], [:u, :xu]]

fn flutes_of(melody: Melody?) -> List<Flute> { (melody?.notes else []).map(note => note.flute) }

test "a tune that can be played is left as it's written" {
  melody = arrange(phrases, Kit([:ho, :xu, :xang, :xe, :u]), 680) else panic("it's playable")
  expect flutes_of(melody) == [:ho, :xang, :xe, :u, :xu]
  expect melody.notes.map(note => note.length) == [:short, :short, :long, :short, :long]
}

test "a note moves to the nearest flute that's fitted" {
  expect flutes_of(arrange(phrases, Kit([:xu, :xe, :liu]), 680)) == [:xu, :xu, :xe, :liu, :xu]
}

test "a fitted flute isn't used if the wind can't reach it" {
  kit = Kit([:ho, :xu, :xang, :xe, :u])
  expect flutes_of(arrange(phrases, kit, 400)) == [:ho, :xang, :xe, :xe, :xu]
  expect flutes_of(arrange(phrases, kit, 850)) == [:xang, :xang, :xe, :u, :xang]
}

// Three notes on five flutes go to flutes 0, 5 ÷ 3 and 10 ÷ 3.
test "a tune that's spread keeps its order and the lengths of its notes" {
  melody = arrange([[:xang, :ho, :xu], [], [:ho, :xang]], Kit([:xang, :xe, :cong, :liu, :u]), 680)
    else panic("it's playable")
  expect flutes_of(melody) == [:liu, :xang, :xe, :xang, :liu]
  expect melody.notes.map(note => note.length) == [:short, :short, :long, :short, :long]
}

test "a tune that's written on two notes isn't spread" {
  expect flutes_of(arrange([[:ho, :xu, :ho]], Kit([:cong, :liu, :u]), 680)) == [:cong, :cong, :cong]
}

test "there's no melody for two flutes" {
  expect arrange(phrases, Kit([:ho, :xu, :liu, :u]), 400) is none
}

test "with three flutes in reach, no note is dropped" (
  written: List<Phrase>,
  flutes: List<Flute>,
  wind: Wind,
) {
  kit = Kit(flutes)
  match arrange(written, kit, wind) {
    some(melody) => expect melody.notes.size == written.sum(phrase => phrase.size)
    none => expect playable(kit, wind).size < 3
  }
}
