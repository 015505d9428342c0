// The flight that's in the air, and which screen is showing.
import ./frames { FrameClock }
import ./hands
import ./rules/evenings { Evening }
import ./rules/flight { Flight }
import ./rules/melody { arrange }

pub type Screen = home | flying

pub var screen = Screen.home
pub var flown = first_flight()

fn first_flight() -> Flight {
  setting = Evening.breeze.setting(0)
  Flight(
    arrange(setting.tune, setting.kit, setting.sky.wind) else panic("it has no melody"),
    setting.sky,
  )
}

pub fn launch() {
  @flown = first_flight()
  hands.let_go()
  hands.set_line(@flown.kite.line)
  @screen = :flying
}

task fly {
  run while @screen == :flying

  var clock = FrameClock()
  while not @flown.is_over() {
    ms = clock.tick(await Window.next_frame())
    controls = hands.controls_for(ms)
    @flown.advance(ms, controls)
  }

  @screen = :home
}
