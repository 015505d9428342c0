// The flutes, and the first rule: a flute sounds only when the air across it is within its range.
import json { Json }

// Airspeeds are whole centimeters a second, so that the rules about them are exact.
pub type Airspeed = Int where 0 <= it <= 3000

// The seven small flutes are named for the notes of the Vietnamese scale. The two large ones hum
// beneath them, and turn a note into a chord.
pub table Flute | label: Str | pitch: Str | hertz: F64 | slowest: Airspeed | fastest: Airspeed {
  ho            | "Hò"       | "C4"       | 261.63     | 395               | 605
  xu            | "Xự"       | "D4"       | 293.66     | 535               | 745
  xang          | "Xang"     | "F4"       | 349.23     | 675               | 885
  xe            | "Xê"       | "G4"       | 392.0      | 815               | 1025
  cong          | "Cống"     | "A4"       | 440.0      | 955               | 1165
  liu           | "Líu"      | "C5"       | 523.25     | 1095              | 1305
  u             | "Ú"        | "D5"       | 587.33     | 1235              | 1445
  mother        | "Mother"   | "F3"       | 174.61     | 260               | 1000
  father        | "Father"   | "D3"       | 146.83     | 880               | 1700
}

pub Flute is Json

// These are the flutes that a player chooses from, lowest first.
pub const rack: List<Flute> = [:ho, :xu, :xang, :xe, :cong, :liu, :u]
pub const most_fitted = 5

// Their places in the table are in order of pitch, so the rules compare those.
claim every one in rack {
  every other in rack { (Int(one) < Int(other)) == (one.hertz < other.hertz) }
}

pub fn Flute.is_drone(self) -> Bool { self is :mother | :father }
pub fn Flute.sweet_spot(self) -> Airspeed { (@slowest + @fastest) / 2 }
pub fn Flute.speaks_at(self, airspeed: Airspeed) -> Bool { @slowest <= airspeed <= @fastest }

// The flutes on a kite. The two drones are built in, and the player fits the others.
pub type Kit { pub readonly fitted: List<Flute> }
  claim @fitted.size <= most_fitted
  claim every flute in @fitted { not flute.is_drone() }
  claim is_rising(@fitted)

// Whether these are listed once each, lowest first.
pub spec fn is_rising(flutes: [Flute]) -> Bool {
  every later in 0..flutes.size {
    every earlier in 0..later { Int(flutes[earlier]) < Int(flutes[later]) }
  }
}

pub fn Kit.new(flutes: [Flute]) -> Kit {
  claim every flute in result.fitted { flutes.has(flute) }
  claim if flutes.size <= most_fitted {
    every flute in flutes { result.carries(flute) }
  }

  var fitted = rack.filter(flute => flutes.has(flute))
  fitted.truncate(most_fitted)
  Kit { fitted }
}

pub fn Kit.carries(self, flute: Flute) -> Bool {
  claim result == (flute == :mother or flute == :father or @fitted.has(flute))

  flute.is_drone() or @fitted.has(flute)
}

pub fn Kit.is_full(self) -> Bool { @fitted.size == most_fitted }

// Takes a flute off, or fits it if there's room.
pub fn Kit.toggled(self, flute: Flute) -> Kit {
  if @fitted.has(flute) { return Kit(@fitted.filter(other => other != flute)) }
  if @is_full() { self } else { Kit(@fitted + [flute]) }
}

// How loudly a flute sounds, from 0 to 100. It swells toward the middle of its range.
pub fn Kit.loudness(self, flute: Flute, airspeed: Airspeed) -> Int {
  claim (result > 0) == (@carries(flute) and flute.slowest <= airspeed <= flute.fastest)
  claim 0 <= result <= 100

  if not flute.speaks_at(airspeed) or not @carries(flute) { return 0 }
  width = flute.fastest - flute.slowest
  1 + 396 * (airspeed - flute.slowest) * (flute.fastest - airspeed) / (width * width)
}

// The loudness as a share of the fullest, from 0 to 1. The synthesizer deals only in gains.
pub fn Kit.gain(self, flute: Flute, airspeed: Airspeed) -> F64 {
  F64(@loudness(flute, airspeed)) / 100.0
}

pub fn Kit.chord(self, airspeed: Airspeed) -> List<Flute> {
  claim every flute: Flute { result.has(flute) == (@loudness(flute, airspeed) > 0) }

  Flute.all.filter(flute => @loudness(flute, airspeed) > 0)
}

// The loudest of the fitted flutes, if any of them is sounding.
pub fn Kit.lead(self, airspeed: Airspeed) -> Flute? {
  @fitted.filter(flute => flute.speaks_at(airspeed)).max_by(flute => @loudness(flute, airspeed))
}

pub fn in_meters_a_second(speed: Int) -> Text { (F64(speed) / 100.0).to_fixed(1) }
