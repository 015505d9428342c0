import ./evenings { Evening, written_setting }
import ./flutes { Flute, Kit }
import ./helpers { every_kit, launch }
import ./lanterns { time_to_beat_ms }
import ./melody { arrange }

// The pilot flies it again here, so that nothing rests on what the rehearsal says of itself.
fn can_be_won(melody: Melody, sky: Sky) -> Bool {
  flown = fly_through(rehearse(melody, sky)?.fresh else return false)
  flown.tally.is_complete() and flown.mishaps == 0 and time_to_beat_ms(flown) < 120_000
}

// Day 20,866 is 2027-02-17, and day 20,891 is 2027-03-14, when she never finished.
const spoiled_nights: List<(Int, List<Flute>)> = [
  (20_866, [:xu, :xang, :cong]), (20_868, [:xu, :xe, :liu]), (20_891, [:ho, :xang, :u]),
  (20_901, [:xu, :xang, :cong]), (20_901, [:ho, :xe, :liu]), (21_159, [:xu, :xe, :u]),
]

test "a course that the pilot can't fly cleanly is laid out again" {
  for (day, flutes) in spoiled_nights {
    setting = Evening.tonight.setting(day)
    melody = arrange(setting.phrases, Kit(flutes), setting.sky.wind) else panic("it has no melody")
    first_try = fly_through(Flight(melody, setting.sky))
    expect first_try.mishaps > 0 or not first_try.tally.is_complete()
    expect can_be_won(melody, setting.sky)
  }
}

// Of a century's tunes that are spread, none needs more than the three layouts that these do.
test "the tunes that are hardest to lay out once they're spread still have a course" {
  nights: List<(Int, List<Flute>)> = [
    (22_164, [:xu, :xe, :liu, :u]),
    (23_511, [:xu, :cong, :liu, :u]),
    (27_372, [:xang, :cong, :u]),
  ]
  for (day, flutes) in nights {
    setting = Evening.tonight.setting(day)
    melody = arrange(setting.phrases, Kit(flutes), setting.sky.wind) else panic("it has no melody")
    expect try_layout(melody, setting.sky, usual_margin) is none
    expect can_be_won(melody, setting.sky)
  }
}

test "a course that she can fly is left as it is" {
  for evening in Evening.all {
    fresh = launch(evening)
    expect rehearse(fresh.tally.melody, evening.setting(0).sky)?.fresh == fresh
  }
}

test "a tune that can't be finished by nightfall isn't offered" {
  phrase: List<Flute> = [:ho, :xu, :xang]
  melody =
    arrange(List.filled(40, phrase), Kit([:ho, :xu, :xang]), 500) else panic("it has no melody")
  expect rehearse(melody, Sky { wind: 500 }) is none
}

test "tonight can be won on any day, with any flutes that give a tune" (day: u16, choice: u8) {
  set_time_limit(2m)
  setting = Evening.tonight.setting(20_000 + Int(day))
  melodies = every_kit().filter_map(kit => arrange(setting.phrases, kit, setting.sky.wind))
  expect can_be_won(melodies[Int(choice) % melodies.size], setting.sky)
}

test "Harvest Moon keeps all its trees and calms for Xự, Xang and Cống" {
  setting = written_setting(:moon)
  melody = arrange(setting.phrases, Kit([:xu, :xang, :cong]), setting.sky.wind)
    else panic("it has no melody")
  expect Flight(melody, setting.sky).sky != setting.sky
  expect rehearse(melody, setting.sky)?.fresh.sky == setting.sky
}

test "a course is still offered when every layout has to leave something out" {
  setting = written_setting(:lotus)
  melody = arrange(setting.phrases, Kit([:xang, :cong, :u]), setting.sky.wind)
    else panic("it has no melody")
  expect setting.sky.obstacle_count() == 3 and rehearse(melody, setting.sky)?.obstacle_count() == 2
}

test "such a course leaves out as few as it must" {
  setting = written_setting(:moon)
  melody = arrange(setting.phrases, Kit([:ho, :xu, :xang]), setting.sky.wind)
    else panic("it has no melody")
  expect setting.sky.obstacle_count() == 5 and Flight(melody, setting.sky).sky.obstacle_count() == 3
  expect rehearse(melody, setting.sky)?.obstacle_count() == 4
}
