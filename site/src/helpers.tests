import json
import test_tabs { BrowserTab, css, open_tab, role, wait }
import ./music/synth { Breath }
import ./rules/flutes { Flute, Kit, rack }
import ./rules/geometry { Vector, at, turn_between }
import ./rules/tunes { Tune }
import ./speaker { Loudspeaker }

pub data Silent {}

pub Silent is Loudspeaker {
  fn wake(self) {}
  fn warm_up(self) -> Loudspeaker.warm_up { :ok }
  fn blow(self, _breath: Breath?) {}
  fn pluck(self, _flute: Flute) {}
}

// The flutes that the loudspeaker was last told to sound.
pub fn chord_heard() -> List<Flute> {
  breath = Loudspeaker.blow.calls.last()?.args.breath else return []
  Kit(breath.fitted).chord(breath.airspeed)
}

pub fn plucks_heard() -> List<Flute> { Loudspeaker.pluck.calls.map(call => call.args.flute) }

// Ten frames a second are quick to test, and are the fewest at which the game keeps time.
pub fn open_game() -> BrowserTab {
  tab = open_tab("/")
  tab.set_frame_rate(10)
  tab
}

pub fn open_with(tunes: [Tune]) -> BrowserTab {
  tab = open_game()
  tab.store(:local, "songbook", "\{\"tunes\":{json.encode(tunes)}}")
  tab
}

// Each tune in the songbook with its lanterns, as in "Copy 3".
pub fn songs_listed(tab: BrowserTab) -> List<Text> {
  titles = tab.texts(css(".songs .title"))
  List.filled_by(titles.size, place => "{titles[place]} {tab.count(css("#won-song-{place} .lit"))}")
}

pub fn chosen(tab: BrowserTab) -> List<Text> { tab.texts(css("[aria-pressed=true] .title")) }
pub fn fitted(tab: BrowserTab) -> List<Text> { tab.texts(css(".flute[aria-pressed=true] b")) }
pub fn status(tab: BrowserTab) -> List<Text> { tab.texts(role(:status)) }

// Picks notes such as "Hò Xự | Xang" in the editor, where a bar follows the end of a phrase.
pub fn pick_notes(tab: BrowserTab, notes: Str) {
  for word in notes.words() {
    tab.click(if word == "|" { "End of phrase" } else { word })
  }
}

pub fn write(tab: BrowserTab, title: Str, evening: Str, notes: Str) {
  tab.click("Write a tune")
  tab.type("Title", title)
  tab.click(evening)
  pick_notes(tab, notes)
}

// The editor's notes, written in the same way.
pub fn notes_shown(tab: BrowserTab) -> Text {
  names = tab.texts(css(".notes b"))
  shown = List.filled_by(names.size, place => {
    is_end = tab.count(css(".ends:nth-child({place + 1})")) == 1
    "{names[place]}{if is_end { " |" } else { "" }}"
  })

  shown.join(" ")
}

pub fn take_off() -> BrowserTab {
  tab = open_game()
  tab.click("Fly the tune")
  tab
}

pub fn land(tab: BrowserTab) {
  tab.click("Pause")
  tab.click("Land and listen")
}

// What to type into the playback's slider to go to its end.
pub fn slider_end(tab: BrowserTab) -> Text {
  tab.attribute("Position", "max") else panic("the slider has no end")
}

// The screen's text has each button as "[Name]", "[Name: its text, on]" or "[Name, disabled]".
pub fn button_names(tab: BrowserTab) -> List<Text> {
  buttons = tab.screen().split('[').list()[1..].map(part => Text(part.cut(']').0))
  buttons.filter(button => not button.ends_with("disabled")).map(button => Text(button.cut(':').0))
}

// Leaves just these flutes on the kite.
pub fn fit(tab: BrowserTab, flutes: [Flute]) {
  before = fitted(tab)
  for flute in rack {
    if before.has(flute.label) and not flutes.has(flute) { tab.click(flute.label) }
  }

  for flute in flutes {
    if not before.has(flute.label) { tab.click(flute.label) }
  }
}

// Reads the kite's place from its transform, which is "translate(X Y)".
pub fn kite_at(tab: BrowserTab) -> Vector {
  transform = tab.attribute(css(".kite"), "transform") else panic("the kite has no transform")
  point_in(transform.replace("translate(", "").replace(")", ""))
}

pub fn point_in(pair: Str) -> Vector {
  (x, some(y)) = pair.cut(' ') else panic("a point has two numbers")
  at(x.to_float() else panic("x isn't a number"), y.to_float() else panic("y isn't a number"))
}

pub fn aim(tab: BrowserTab, point: Vector) { tab.point_at(css(".sky"), point.x, point.y) }

// The points of a path such as "M1 2L3 4".
pub fn points_of(tab: BrowserTab, selector: Str) -> List<Vector> {
  path = tab.attribute(css(selector), "d") else panic("it isn't a path")
  path.replace("M", "").split('L').list().map(point_in)
}

// The dots that lead to the ribbon that's due, and then the ribbon, as they're drawn.
fn route_shown(tab: BrowserTab) -> List<Vector> {
  ends = points_of(tab, ".due .lane")
  points_of(tab, ".due .approach")
    + List.filled_by(16, step => ends[0] + (ends[1] - ends[0]) * (F64(step) / 15.0))
}

// Plays as a person would: by the arrow keys and the slider, going only by what's on the screen.
// She goes on until this many notes are won, and then holds this percentage of the next.
pub fn play_notes(tab: BrowserTab, count: Int, then_hold: Int = 0) {
  var route = List<Vector>(), before = kite_at(tab) + at(0.0, 1.0)
  for note in tab.count(css(".bead.won"))..count + (if then_hold > 0 { 1 } else { 0 }) {
    route.append(route_shown(tab))
    tab.type("Line", tab.texts(css(".mark"))[0].replace(" m", ""))
    while tab.count(css(".bead.won")) == note {
      if note == count and percent_held(tab) >= then_hold { return }
      now = kite_at(tab)
      while route[0].distance_to(now) < 70.0 { _ = route.remove(0) }
      turn = turn_between((now - before).heading(), (route[0] - now).heading())
      before = now
      steer(tab, turn)
    }
  }
}

// How far the ring around the kite has closed.
pub fn percent_held(tab: BrowserTab) -> Int {
  if tab.count(css(".hold")) == 0 { return 0 }
  tab.attribute(css(".hold"), "stroke-dasharray")?.cut(' ').0.to_int() else panic("it has no ring")
}

fn steer(tab: BrowserTab, turn: F64) {
  if turn.abs() < 0.25 { return wait(100ms) }
  key = if turn < 0.0 { "left" } else { "right" }
  tab.key_down(key)
  wait(100ms)
  tab.key_up(key)
}

// Presses "Hear the tune", and gives each pluck with its time, as in "Xự 0". Each has to be the
// note that's shown as sounding, and no flute may sound.
pub fn hear_the_tune(tab: BrowserTab) -> List<Text> {
  var heard = List<Text>(), ms = 0
  before = plucks_heard().size
  tab.click("Hear the tune")
  while tab.count(css(".note.sounding")) > 0 {
    for flute in plucks_heard()[before + heard.size..] { heard.push("{flute.label} {ms}") }
    expect tab.count(css(".note.sounding")) == 1 and chord_heard().is_empty()
    expect tab.count(css(".note.sounding:nth-child({heard.size})")) == 1
    wait(50ms)
    ms += 50
  }

  heard
}

pub fn number_in(tab: BrowserTab, selector: Str, name: Str) -> Int {
  tab.attribute(css(selector), name)?.to_int() else panic("it has no such number")
}
