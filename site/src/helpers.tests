import test_tabs { BrowserTab, css, open_tab }
import ./music/synth { Breath }
import ./rules/flutes { Flute, Kit }
import ./rules/geometry { Vector, at }
import ./speaker { Loudspeaker }

pub data Silent {}

pub Silent is Loudspeaker {
  fn wake(self) {}
  fn blow(self, _breath: Breath?) {}
  fn pluck(self, _flute: Flute) {}
}

// The flutes that the loudspeaker was last told to sound.
pub fn chord_heard() -> List<Flute> {
  breath = Loudspeaker.blow.calls.last()?.args.breath else return []
  Kit(breath.fitted).chord(breath.airspeed)
}

pub fn plucks_heard() -> List<Flute> { Loudspeaker.pluck.calls.map(call => call.args.flute) }

// Ten frames a second are quick to test, and are the fewest at which the game keeps time.
pub fn open_game() -> BrowserTab {
  tab = open_tab("/")
  tab.set_frame_rate(10)
  tab
}

pub fn take_off() -> BrowserTab {
  tab = open_game()
  tab.click("Fly the tune")
  tab
}

// Reads the kite's place from its transform, which is "translate(X Y)".
pub fn kite_at(tab: BrowserTab) -> Vector {
  transform = tab.attribute(css(".kite"), "transform") else panic("the kite has no transform")
  point_in(transform.replace("translate(", "").replace(")", ""))
}

pub fn point_in(pair: Str) -> Vector {
  (x, some(y)) = pair.cut(' ') else panic("a point has two numbers")
  at(x.to_float() else panic("x isn't a number"), y.to_float() else panic("y isn't a number"))
}

pub fn aim(tab: BrowserTab, point: Vector) { tab.point_at(css(".sky"), point.x, point.y) }
