import ./evenings { WrittenEvening }
import ./helpers { music_from, tune_of }
import ./tunes { Title, WrittenNote }

fn book_of(titles: [Text]) -> Songbook {
  var book = Songbook()
  for title in titles { expect book.save(tune_of(title)) }
  book
}

fn titles_in(book: Songbook) -> List<Text> { book.tunes.map(tune => tune.title) }

// Browsers have songbooks in this form, whatever the fields are called in the code.
test "a songbook is stored and read in the form that it always has been" {
  notes = `[{"flute":"ho","ends_phrase":false},{"flute":"xu","ends_phrase":false},`
    + `{"flute":"xang","ends_phrase":true}]`
  stored = `{"tunes":[{"title":"A","music":{"sky":"lotus","notes":` + notes + "}}]}"
  book = Songbook.read(stored) else panic("it can't be read")
  expect book.tunes == [tune_of("A", evening: :lotus)] and json.encode(book) == stored
}

test "the last tune that was added is first, and an edited one keeps its place" {
  var book = book_of(["A", "B", "C"])
  expect book.save(tune_of("D"), edited: tune_of("B")) and titles_in(book) == ["C", "D", "A"]
  expect book.save(tune_of("D"), edited: tune_of("D")) and titles_in(book) == ["C", "D", "A"]
  book.delete(tune_of("C"))
  expect titles_in(book) == ["D", "A"]
}

test "a title and music that are already there leave one, but tunes may share either" {
  var book = book_of(["A", "B", "C", "A"])
  expect titles_in(book) == ["C", "B", "A"]
  expect book.save(tune_of("A"), edited: tune_of("C")) and titles_in(book) == ["B", "A"]
  expect book.save(tune_of("A", evening: :moon)) and titles_in(book) == ["A", "B", "A"]
  book.delete(tune_of("A"))
  expect book.tunes == [tune_of("A", evening: :moon), tune_of("B")]
}

test "an edit of a tune that has since gone is saved as a new one" {
  var book = book_of(["A"])
  expect book.save(tune_of("C"), edited: tune_of("B")) and titles_in(book) == ["C", "A"]
}

test "a full songbook refuses another tune, but takes an edit, or one that it has" {
  full = book_of(List.filled_by(50, number => "{number}"))
  var book = copy full
  expect not book.save(tune_of("New")) and not book.save(tune_of("New"), edited: tune_of("Gone"))
  expect book.save(tune_of("7")) and book == full
  expect book.save(tune_of("New"), edited: tune_of("7"))
  expect titles_in(book)
    == titles_in(full).map(title => if title == "7" { Text("New") } else { title })
}

test "a songbook is read back as it was stored" (
  drawn: List<(Text, WrittenEvening, List<WrittenNote>)>,
) {
  var book = Songbook()
  for (typed, evening, notes) in drawn {
    title = Title.of("<{typed}>") else continue
    _ = book.save(Tune { title, music: music_from(evening, notes) })
  }

  expect Songbook.read(json.encode(book)) == book
}

test "a stored tune that's damaged, or breaks a limit, is left out, and the others are kept" {
  var book = book_of(["A"])
  expect book.save(tune_of("B", evening: :moon, text: "Hò Xự Ú")) and book.save(tune_of("C"))
  (sound, damaged) =
    each((`"B"`, `""`), (`"B"`, `7`), (`"moon"`, `"tonight"`), (`"u"`, `"xu"`), (`"u"`, `"mother"`))
  expect Songbook.read(json.encode(book).replace(sound, damaged)) == book_of(["A", "C"])
  expect Songbook.read(`{"tunes":7}`) is none
}
