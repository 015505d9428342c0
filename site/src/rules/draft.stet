// A tune while it's being written, which may not be within the limits yet.
import unicode
import ./evenings { WrittenEvening }
import ./flutes { Flute }
import ./melody { arrange, fewest_flutes }
import ./tunes {
  Music, Notes, Title, Tune, WrittenNote, count_different, longest_title, most_notes, setting_for,
}

pub type Draft {
  pub title: Text = "",
  pub evening: WrittenEvening,
  // The last note ends a phrase whether it's marked or not, so writing on doesn't leave ends
  // behind.
  entered: List<WrittenNote> = [],
  // The cursor is on the note at this place, or else in the gap before it.
  pub readonly place: Int = 0,
  pub readonly is_on_note: Bool = false,
}
  claim @entered.size <= most_notes
  claim 0 <= @place <= @entered.size - (if @is_on_note { 1 } else { 0 })

pub fn Draft.new(evening: WrittenEvening) -> Draft { Draft { evening } }

pub fn Draft.of(tune: Tune) -> Draft {
  notes = ending_with(tune.music.notes, false)
  Draft { title: tune.title, evening: tune.music.evening, place: notes.size, entered: notes }
}

fn ending_with(take notes: List<WrittenNote>, ends_phrase: Bool) -> List<WrittenNote> {
  if not notes.is_empty() { notes[notes.size - 1].ends_phrase = ends_phrase }
  notes
}

pub fn Draft.notes(self) -> List<WrittenNote> { ending_with(@entered, true) }

pub fn Draft.tune(self) -> Tune? {
  Tune {
    title: try Title.of(unicode.trim(@title)),
    music: Music { evening: @evening, notes: try Notes.of(@notes()) },
  }
}

// Why it isn't a tune yet.
pub fn Draft.problems(self) -> List<Text> {
  var problems = List<Text>()
  length = unicode.grapheme_count(unicode.trim(@title))
  if length == 0 { problems.push("A tune needs a title.") }
  if length > longest_title {
    problems.push("A title has {longest_title} characters at most, and this one has {length}.")
  }

  if count_different(@notes()) < fewest_flutes {
    problems.push("A tune needs at least {fewest_flutes} different notes.")
  }

  problems
}

// All that saving would keep.
pub fn Draft.writing(self) -> (Text, WrittenEvening, List<WrittenNote>) {
  (unicode.trim(@title), @evening, @notes())
}

// For each note, the flute that the tune's own flutes will move it to, if they move it.
pub fn Draft.moves(self) -> List<Flute?> {
  setting = setting_for(@evening, @entered)
  melody = arrange(setting.phrases, setting.kit, setting.sky.wind)
    else panic("every sky has three flutes in reach")
  List.filled_by(@entered.size, place => {
    flown = melody.notes[place].flute
    if flown == @entered[place].flute { none } else { some(flown) }
  })
}

// The note that would be removed or marked: the one that the cursor is on, or just after.
pub fn Draft.current(self) -> Int? {
  if @is_on_note { @place } else if @place > 0 { @place - 1 } else { none }
}

pub fn Draft.is_end_marked(self) -> Bool { @current() is some(at) and @entered[at].ends_phrase }

// Past the last note is the gap at the end.
pub fn Draft.go_to(edit self, place: Int) {
  @place = place.clamp(0, @entered.size)
  @is_on_note = @place < @entered.size
}

pub fn Draft.go_left(edit self) { @go_to(@place - 1) }

pub fn Draft.go_right(edit self) {
  @go_to(if @is_on_note { @place + 1 } else { @place })
}

pub fn Draft.open_gap(edit self) { @is_on_note = false }

// Changes the note that the cursor is on, or adds one in its gap. Returns false if there's no room.
pub fn Draft.pick(edit self, flute: Flute) -> Bool {
  require not flute.is_drone()

  if @is_on_note {
    @entered[@place].flute = flute
  } else {
    if @entered.size == most_notes { return false }
    @entered.insert(@place, WrittenNote { flute })
    @place += 1
  }

  true
}

pub fn Draft.remove(edit self) {
  @place = @current() else return
  @is_on_note = false
  _ = @entered.remove(@place)
}

pub fn Draft.toggle_end(edit self) {
  at = @current() else return
  @entered[at].ends_phrase = not @entered[at].ends_phrase
}
