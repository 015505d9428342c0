import ./evenings { Evening }
import ./flutes { rack }
import ./helpers { every_kit }
import ./kite { Controls, Kite }
import ./melody { arrange }
import ./wind { Gust }

test "each ribbon slopes as its note needs, in clear air" {
  for evening in Evening.all {
    setting = evening.setting(0)
    melody = arrange(setting.phrases, setting.kit, setting.sky.wind) else panic("it has no melody")
    for index, ribbon in lay_out(melody, setting.sky) {
      expect (100.0 * ribbon.heading().sin()).is_near(F64(melody.notes[index].pose.dive), 0.01)
      for tenth in 0..=10 {
        point = ribbon.point_at(F64(tenth) / 10.0)
        expect setting.sky.clearance_at(point) > 30.0 and room_at(point) > 0.0
      }
    }
  }
}

test "a ribbon is touched from beside it, and a little way past its end" {
  ribbon = Ribbon { from: at(100.0, 100.0), to: at(300.0, 100.0), approach: [] }
  expect ribbon.touches(at(200.0, 150.0)) and not ribbon.touches(at(200.0, 151.0))
  expect ribbon.touches(at(350.0, 100.0)) and not ribbon.touches(at(351.0, 100.0))
}

// The proofs stop at the steady airspeed of a note's pose. This flies a real kite on each ribbon's
// heading, through the hardest gust and the deepest lull.
test "in any wind, a kite that keeps a ribbon's heading sounds its note" (wind: Wind, choice: u8) {
  set_time_limit(2m)
  melodies = every_kit().filter_map(kit => arrange([rack], kit, wind))
  melody = melodies[Int(choice) % melodies.size]
  for index, ribbon in lay_out(melody, Sky { wind }) {
    note = melody.notes[index]
    for gust in [-45, 45] {
      var kite = Kite { position: sky.middle, heading: ribbon.heading(), line: F64(note.pose.line) }
      for _ in 0..150 {
        kite.fly(20, Controls { line: note.pose.line }, Sky { wind }, Gust(gust))
        kite.position = sky.middle  // The sky is too small for three seconds of a dive.
      }

      expect note.flute.slowest <= kite.airspeed() <= note.flute.fastest
    }
  }
}
