import ./evenings { Evening }
import ./flight { Flight }
import ./flutes { Kit, most_fitted, rack }
import ./melody { arrange }

// A flight that's about to be launched, with the evening's own flutes.
pub fn launch(evening: Evening, day: Int = 0) -> Flight {
  setting = evening.setting(day)
  Flight(
    arrange(setting.tune, setting.kit, setting.sky.wind) else panic("it has no melody"),
    setting.sky,
  )
}

// Every choice of flutes that a player can fit.
pub fn every_kit() -> List<Kit> {
  choices = List.filled_by(128, bits => rack.filter(flute => (bits >> Int(flute)) & 1 == 1))
  choices.filter(flutes => flutes.size <= most_fitted).map(flutes => Kit(flutes))
}
