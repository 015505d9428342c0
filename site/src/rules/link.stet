// A tune as it's carried by a link: its title, its notes and its evening, as in
// "Q29weQ.bcdCcbA.breeze". The evening is last, and no evening's name begins another's, so a code
// that's cut short can't be read.
import codec { base64_url_safe }
import ./evenings { Evening, WrittenEvening }
import ./flutes { rack }
import ./tunes { Music, Notes, Title, Tune, WrittenNote }

// A tune comes back exactly as it was written.
pub proof fn reads_back(tune: Tune) { claim tune_in(code_of(tune)) == tune }

// A code that's cut short opens no tune at all.
pub proof fn is_never_read_in_part(tune: Tune, part: Str) {
  require code_of(tune).starts_with(part) and part != code_of(tune)
  claim tune_in(part) is none
}

pub fn code_of(tune: Tune) -> Text { "{codec.base64_url(tune.title)}.{music_code(tune.music)}" }

pub fn music_code(music: Music) -> Text {
  claim result.bytes.cut('.').0 == music.notes.map(letter_of)
  claim result.bytes.cut('.').1 == some(music.evening.name.bytes)

  var code = ""
  for note in music.notes { code.push(letter_of(note)) }
  "{code}.{music.evening.name}"
}

pub fn tune_in(code: Str) -> Tune? {
  (title, some(music)) = code.cut('.') else return none
  bytes = try codec.from_base64_exact(title, base64_url_safe)
  Tune { title: try Title.of(try bytes.utf8()), music: try music_in(music) }
}

fn music_in(code: Str) -> Music? {
  claim if result is some(music) { code.bytes.cut('.').1 == some(music.evening.name.bytes) }
  claim every music: Music {
    if code.bytes.cut('.').0 == music.notes.map(letter_of)
        and code.bytes.cut('.').1 == some(music.evening.name.bytes) {
      result == music
    }
  }

  (letters, some(name)) = code.cut('.') else return none
  var notes = List<WrittenNote>()
  for letter in letters.bytes { notes.push(try note_of(letter)) }
  Music { evening: try WrittenEvening.of(try Evening.from_name(name)), notes: try Notes.of(notes) }
}

// The flutes are a to g, lowest first, and a capital ends a phrase.
fn letter_of(note: WrittenNote) -> Ascii {
  Ascii(Int(note.flute) + (if note.ends_phrase { 'A' } else { 'a' }))
}

fn note_of(letter: u8) -> WrittenNote? {
  match letter {
    'a'..='g' => WrittenNote { flute: rack[letter - 'a'] }
    'A'..='G' => WrittenNote { flute: rack[letter - 'A'], ends_phrase: true }
    else => none
  }
}
