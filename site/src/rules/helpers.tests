import ./evenings { Evening }
import ./flight { Flight }
import ./melody { arrange }

// A flight that's about to be launched, with the evening's own flutes.
pub fn launch(evening: Evening, day: Int = 0) -> Flight {
  setting = evening.setting(day)
  Flight(
    arrange(setting.tune, setting.kit, setting.sky.wind) else panic("it has no melody"),
    setting.sky,
  )
}
