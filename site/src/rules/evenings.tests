import ./helpers { every_kit }
import ./melody { arrange }

test "with its own kit, an evening's tune is played as it's written" (evening: Evening, day: u16) {
  setting = evening.setting(day)
  melody = arrange(setting.phrases, setting.kit, setting.sky.wind) else panic("it has no melody")
  expect melody.notes.map(note => note.flute) == setting.phrases.flat_map(phrase => phrase)
}

test "on any flutes that it's offered for, an evening's tune uses at least three" (day: u16) {
  for evening in Evening.all {
    setting = evening.setting(day)
    for kit in every_kit() {
      melody = arrange(setting.phrases, kit, setting.sky.wind) else continue
      expect Set.of(melody.notes.map(note => note.flute)).size >= 3
    }
  }
}

test "only tonight changes with the day" {
  expect Evening.all.filter(evening => evening.setting(1) != evening.setting(2)) == [:tonight]
  expect Evening.tonight.setting(7) == Evening.tonight.setting(7)
}

// Day 20,840 is 2027-01-22.
fn tune_on(evening: Evening, flutes: List<Flute>) -> Text {
  setting = evening.setting(20_840)
  melody = arrange(setting.phrases, Kit(flutes), setting.sky.wind) else panic("it has no melody")
  melody.notes.map(note => note.flute.label).join(" ")
}

test "a tune is spread over the flutes if the nearest ones would be fewer than three" {
  expect tune_on(:tonight, [:xang, :cong, :liu])
    == "Xang Cống Xang Xang Líu Cống Xang Líu Xang Cống Xang Xang"
  expect tune_on(:tonight, [:xang, :xe, :cong, :liu])
    == "Xê Cống Xê Xang Líu Cống Xê Líu Xê Cống Xê Xang"
}

test "a tune is spread over just the flutes that are in reach" {
  expect tune_on(:breeze, [:xang, :xe, :cong, :liu, :u]) == "Xang Xê Cống Xê Xê Xang Xang"
}

test "a tune isn't spread if the nearest flutes are three" {
  expect tune_on(:moon, [:xang, :xe, :cong])
    == "Xang Cống Xê Cống Cống Cống Xê Xang Xê Cống Xang Xang Xang Xê Xang Xang"
}
