import ./helpers { music_from, notes_in, tune_of }

fn written(text: Str, evening: WrittenEvening = :breeze) -> Draft {
  var draft = Draft(evening)
  for note in notes_in(text) {
    expect draft.pick(note.flute)
    if note.ends_phrase { draft.toggle_end() }
  }

  draft
}

test "notes are added one after another, and only the last ends a phrase unasked" {
  expect written("Hò Xự | Xang Xê").notes() == notes_in("Hò Xự | Xang Xê |")
  var draft = Draft.of(tune_of("A", text: "Hò Xự | Xang"))
  expect draft.pick(:u) and draft.notes() == notes_in("Hò Xự | Xang Ú |")
}

test "a note is inserted, changed, marked or removed anywhere" {
  var draft = written("Hò Xự | Xang")
  draft.go_to(0)
  draft.open_gap()
  draft.remove()
  draft.toggle_end()
  expect draft.pick(:u) and draft.pick(:liu) and draft.notes() == notes_in("Ú Líu Hò Xự | Xang |")
  draft.go_right()
  draft.toggle_end()
  draft.go_right()
  expect draft.pick(:xe) and draft.notes() == notes_in("Ú Líu Hò | Xê | Xang |")
  draft.remove()
  expect draft.notes() == notes_in("Ú Líu Hò | Xang |")
  draft.go_left()
  draft.toggle_end()
  draft.go_to(3)
  draft.remove()
  expect draft.notes() == notes_in("Ú Líu Hò |") and not draft.is_end_marked()
}

test "there's no 33rd note, though the 32 can still be changed" {
  var draft = written("Hò Xang Cống Ú | ".repeat(8))
  expect not draft.pick(:xe) and draft.notes().size == 32
  draft.go_to(0)
  expect draft.pick(:xe) and draft.notes()[0].flute == :xe
}

test "the notes that the tune's own flutes will move are marked" {
  expect written("").moves().is_empty()
  expect written("Xự Xang Xê Xang | Xang Xự Hò").moves().all(flute => flute is none)
  long =
    written("Hò Xang Cống Xang Cống Xê Xang Xự Hò | Hò Xang Cống Xang Cống Xê Líu", evening: :lotus)
  expect long.moves()[..15].all(flute => flute is none) and long.moves()[15] == :cong
  expect written("Hò Xự Xang | Xự Hò", evening: :rain).moves().filter_map(flute => flute)
    == [:xang, :xe, :cong, :xe, :xang]
  expect written("Hò Xự Xang | Xự Hò", evening: :lotus).moves().all(flute => flute is none)
}

test "a title loses the spaces at its ends, and a draft says what keeps it from being a tune" {
  var draft = written("Hò Xự Hò Xự")
  draft.title = "   "
  expect draft.problems() == ["A tune needs a title.", "A tune needs at least 3 different notes."]
  draft.title = "a".repeat(41)
  expect draft.pick(:xang) and draft.tune() is none
  expect draft.problems() == ["A title has 40 characters at most, and this one has 41."]
  draft.title = " a{" ".repeat(38)}b\u{a0}"
  expect draft.tune() == tune_of("a{" ".repeat(38)}b", text: "Hò Xự Hò Xự Xang")
}

test "a tune that's opened and not changed is the same tune" (
  evening: WrittenEvening,
  drawn: List<WrittenNote>,
) {
  tune = Tune { title: "A", music: music_from(evening, drawn) }
  expect Draft.of(tune).tune() == tune
}

type Step = pick(WrittenNote) | go_to(u8) | left | right | open_gap | remove | toggle_end

test "after any steps, a draft is either a tune or has a problem to tell of" (
  title: Text,
  evening: WrittenEvening,
  steps: List<Step>,
) {
  var draft = Draft(evening)
  draft.title = title
  for step in steps {
    match step {
      :pick(note) => _ = draft.pick(note.flute)
      :go_to(place) => draft.go_to(place % 8)
      :left => draft.go_left()
      :right => draft.go_right()
      :open_gap => draft.open_gap()
      :remove => draft.remove()
      :toggle_end => draft.toggle_end()
    }

    expect (draft.tune() is not none) == draft.problems().is_empty()
    expect draft.moves().size == draft.notes().size
  }
}
