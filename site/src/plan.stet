// What's chosen before a flight: the evening and the flutes.
import time
import ./rules/evenings { Evening }
import ./rules/flight { Flight }
import ./rules/flutes { Flute }
import ./rules/lanterns { time_to_beat_ms }
import ./rules/melody { Melody, arrange }
import ./rules/pilot { fly_through }

pub var evening = Evening.breeze
pub var day = today()
pub var kit = Evening.breeze.setting(0).kit

pub live setting = @evening.setting(@day)
pub live melody = arrange(@setting.tune, @kit, @setting.sky.wind)

// This waits to be launched. If the flutes can't make a melody, it has no ribbons.
pub live course = if @melody is some(tune) { Flight(tune, @setting.sky) } else { open_sky() }
pub live example = fly_through(@course)
pub live to_beat_ms = time_to_beat_ms(@example)

pub fn open_sky() -> Flight { Flight(Melody.empty(@kit, @setting.sky.wind), @setting.sky) }

fn today() -> Int {
  time.date(Clock.now() + 1m * Window.utc_offset_minutes()).day_number()
}

// Each evening begins with the flutes that its tune was written for.
pub fn choose(chosen: Evening) {
  @evening = chosen
  @day = today()
  @kit = @setting.kit
}

pub fn toggle(flute: Flute) { @kit = @kit.toggled(flute) }
