import ./evenings { Evening }
import ./melody { arrange }

test "each ribbon slopes as its note needs, in clear air" {
  for evening in Evening.all {
    setting = evening.setting(0)
    melody = arrange(setting.tune, setting.kit, setting.sky.wind) else panic("it has no melody")
    for index, ribbon in lay_out(melody, setting.sky) {
      expect (100.0 * ribbon.heading().sin()).is_near(F64(melody.notes[index].pose.dive), 0.01)
      for tenth in 0..=10 {
        point = ribbon.point_at(F64(tenth) / 10.0)
        expect setting.sky.clearance_at(point) > 30.0 and sky.room_at(point) > 0.0
      }
    }
  }
}

test "a ribbon is touched from beside it, and a little way past its end" {
  ribbon = Ribbon { from: at(100.0, 100.0), to: at(300.0, 100.0), approach: [] }
  expect ribbon.touches(at(200.0, 150.0)) and not ribbon.touches(at(200.0, 151.0))
  expect ribbon.touches(at(350.0, 100.0)) and not ribbon.touches(at(351.0, 100.0))
}
