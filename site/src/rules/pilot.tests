import ./evenings { Evening, WrittenEvening, written_setting }
import ./helpers { every_kit, launch }
import ./melody { arrange }

// The pilot never goes back for a note, so she finishes only if each ribbon works the first time.
fn is_flown_cleanly(take fresh: Flight) -> Bool {
  flown = fly_through(fresh)
  flown.tally.is_complete() and flown.mishaps == 0
}

test "every written evening can be flown with every kit that gives a melody" {
  set_time_limit(5m)
  var failures = List<Text>()
  for evening in Evening.all.filter(it => it != :tonight) {
    setting = written_setting(WrittenEvening(evening))
    for kit in every_kit() {
      melody = arrange(setting.phrases, kit, setting.sky.wind) else continue
      if not is_flown_cleanly(Flight(melody, setting.sky)) {
        failures.push("{evening.name} {kit.fitted.map(flute => flute.name).join(" ")}")
      }
    }
  }

  expect failures == []
}

test "a year of tonights can be flown" {
  set_time_limit(5m)
  var failures = List<Int>()
  for day in 20_820..21_186 {
    if not is_flown_cleanly(launch(:tonight, day: day)) { failures.push(day) }
  }

  expect failures == []
}
