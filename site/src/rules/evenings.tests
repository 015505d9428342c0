import ./melody { arrange }

test "with its own kit, an evening's tune is played as it's written" (evening: Evening, day: u16) {
  setting = evening.setting(day)
  melody = arrange(setting.tune, setting.kit, setting.sky.wind) else panic("it has no melody")
  expect melody.notes.map(note => note.flute) == setting.tune.flat_map(phrase => phrase)
}

test "only tonight changes with the day" {
  expect Evening.all.filter(evening => evening.setting(1) != evening.setting(2)) == [:tonight]
  expect Evening.tonight.setting(7) == Evening.tonight.setting(7)
}
