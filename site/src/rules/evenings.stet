// The evenings that can be flown: five that are written by hand, and one that changes every day.
import json { Json }
import random { Rng }
import ./flutes { Flute, Kit, is_rising, rack }
import ./geometry { Circle, at }
import ./melody { Phrase, has_three_different }
import ./sky { Sky, Species, Tree }
import ./wind { Wind, four_flutes_are_in_reach, reach }

pub table Evening | title: Str         | story: Str {
  breeze          | "First Breeze"     | "An open sky and a short tune. Learn what a dive and a climb sound like."
  buffalo         | "The Buffalo Path" | "The air is barely moving, and old trees line the way home."
  lotus           | "Lotus Pond"       | "Still air pools above the water. Stray into it and the flutes fall silent."
  rain            | "Before the Rain"  | "A hard, gusting wind that only the small, high flutes can stand."
  moon            | "Harvest Moon"     | "A full moon, a crowded sky, and a tune that leaps from low to high."
  tonight         | "Tonight"          | "A new wind and a new tune every day, the same for everyone."
}

pub Evening is Json

// Tonight has another sky tomorrow, so a tune can't be written under it.
pub type WrittenEvening = Evening where it != :tonight

// The kit is the one that the tune was written for.
pub data Setting { sky: Sky, phrases: List<Phrase>, kit: Kit }

// The day is any number that changes daily, and matters only to :tonight.
pub fn Evening.setting(self, day: Int) -> Setting {
  // Every tune is written with three different notes or more, and so is played on three flutes.
  claim has_three_different(result.phrases.flat_map(phrase => phrase))

  if WrittenEvening.of(self) is some(evening) {
    written_setting(evening)
  } else {
    invent_setting(day)
  }
}

// A written evening is the same on every day.
pub fn written_setting(evening: WrittenEvening) -> Setting {
  claim has_three_different(result.phrases.flat_map(phrase => phrase))

  match evening {
    :breeze => Setting {
      sky: Sky { wind: 500, gustiness: 0.2, trees: [tree(:banyan, 150.0, 650.0, 95.0)] },
      phrases: [[:xu, :xang, :xe, :xang], [:xang, :xu, :ho]],
      kit: Kit([:ho, :xu, :xang, :xe]),
    }
    :buffalo => Setting {
      sky: Sky {
        wind: 430,
        gustiness: 0.4,
        trees: [
          tree(:banyan, 400.0, 620.0, 120.0), tree(:palm, 1130.0, 520.0, 62.0),
          tree(:palm, 1240.0, 585.0, 54.0),
        ],
      },
      phrases: [[:ho, :xu, :xang, :xang], [:xe, :xang, :xu], [:xang, :xu, :ho]],
      kit: Kit([:ho, :xu, :xang, :xe]),
    }
    :lotus => Setting {
      sky: Sky {
        wind: 600,
        gustiness: 0.5,
        trees: [tree(:kapok, 1430.0, 590.0, 100.0)],
        calms: [calm(450.0, 400.0, 80.0), calm(1090.0, 300.0, 70.0)],
      },
      phrases: [[:cong, :xe, :xang, :xe], [:cong, :liu, :cong, :xe], [:xang, :xe, :xang, :xu]],
      kit: Kit([:xu, :xang, :xe, :cong, :liu]),
    }
    :rain => Setting {
      sky: Sky {
        wind: 850,
        gustiness: 1.0,
        trees: [tree(:palm, 200.0, 520.0, 64.0), tree(:banyan, 1180.0, 635.0, 110.0)],
        calms: [calm(640.0, 200.0, 65.0)],
      },
      phrases: [
        [:cong, :liu, :u, :u],
        [:liu, :cong, :xe, :cong],
        [:u, :liu, :cong],
        [:xe, :cong, :xang],
      ],
      kit: Kit([:xang, :xe, :cong, :liu, :u]),
    }
    :moon => Setting {
      sky: Sky {
        wind: 680,
        gustiness: 0.8,
        trees: [
          tree(:kapok, 300.0, 585.0, 105.0), tree(:palm, 1080.0, 560.0, 58.0),
          tree(:banyan, 1450.0, 640.0, 100.0),
        ],
        calms: [calm(560.0, 290.0, 65.0), calm(1330.0, 210.0, 70.0)],
      },
      phrases: [
        [:xu, :cong, :xe, :cong],
        [:u, :cong, :xe, :xang],
        [:xe, :cong, :xang, :xu],
        [:xang, :xe, :xang, :xu],
      ],
      kit: Kit([:xu, :xang, :xe, :cong, :u]),
    }
    :tonight => panic("the parameter's type rules it out")
  }
}

fn tree(species: Species, x: F64, y: F64, radius: F64) -> Tree {
  Tree { species, crown: Circle { center: at(x, y), radius } }
}

fn calm(x: F64, y: F64, radius: F64) -> Circle { Circle { center: at(x, y), radius } }

fn invent_setting(day: Int) -> Setting {
  claim has_three_different(result.phrases.flat_map(phrase => phrase))

  var rng = random.new(day)
  wind = Wind(rng.between(45, 85) * 10)
  in_reach = rack.filter(flute => reach(wind, flute) == :within)
  proof four_flutes_are_in_reach(wind)
  prove in_reach.has(:xang) and in_reach.has(:xe) and in_reach.has(:cong)
  prove in_reach.has(:xu) or in_reach.has(:u)
  prove in_reach.size >= 4
  drawn = rng.sample(in_reach, 5)
  kit = Kit(drawn)
  prove drawn[0] != drawn[1]
    and drawn[0] != drawn[2]
    and drawn[0] != drawn[3]
    and drawn[1] != drawn[2]
    and drawn[1] != drawn[3]
    and drawn[2] != drawn[3]
  prove kit.fitted.has(drawn[0])
    and kit.fitted.has(drawn[1])
    and kit.fitted.has(drawn[2])
    and kit.fitted.has(drawn[3])
  Setting { sky: invent_sky(edit rng, wind), phrases: compose(edit rng, kit.fitted), kit }
}

// The trees keep to the two sides, which leaves the launch clear.
fn invent_sky(edit rng: Rng, wind: Wind) -> Sky {
  broad = if rng.chance(0.5) { Species.banyan } else { Species.kapok }
  side = if rng.chance(0.5) { 1.0 } else { -1.0 }
  Sky {
    wind,
    gustiness: 0.3 + 0.6 * rng.float(),
    trees: [
      tree(broad, 800.0 + side * (330.0 + 320.0 * rng.float()), 620.0, 105.0),
      tree(:palm, 800.0 - side * (330.0 + 320.0 * rng.float()), 550.0, 60.0),
    ],
    calms: [calm(800.0 + side * (250.0 + 300.0 * rng.float()), 180.0 + 100.0 * rng.float(), 70.0)],
  }
}

// A call, an answer, and the call again, which this time comes home to the lowest flute.
fn compose(edit rng: Rng, flutes: [Flute]) -> List<Phrase> {
  proved require is_rising(flutes) and flutes.size >= 4
  claim has_three_different(result.flat_map(phrase => phrase))

  call = wander(edit rng, flutes, 1)
  answer = wander(edit rng, flutes, flutes.size - 2)
  phrases: List<Phrase> = [call, answer, call[..2] + [flutes[1], flutes[0]]]
  spec notes = phrases.flat_map(phrase => phrase)
  prove notes.has(flutes[0]) and notes.has(flutes[1]) and notes.has(flutes[flutes.size - 2])
  phrases
}

// Four notes that move by a step or two, and never stay where they are.
fn wander(edit rng: Rng, flutes: [Flute], first: Int) -> Phrase {
  claim result.size == 4 and result[0] == flutes[first]

  var phrase: Phrase = [flutes[first]], place = first
  while phrase.size < 4 {
    next = place + [-2, -1, -1, 1, 1, 2][rng.below(6)]
    phrase.push(flutes.get(next) else continue)
    place = next
  }

  phrase
}
