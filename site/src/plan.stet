// What's chosen before a flight: the evening or the tune, and the flutes.
import time
import ./rules/choice { Choice }
import ./rules/evenings { written_setting }
import ./rules/flight { Flight }
import ./rules/flutes { Flute }
import ./rules/lanterns { time_to_beat_ms }
import ./rules/melody { Melody, arrange }
import ./rules/pilot { fly_through }
import ./rules/rehearsal { rehearse }

pub var choice = Choice.evening(:breeze)
pub var day = today()
pub var kit = written_setting(:breeze).kit

pub live setting = @choice.setting(@day)
pub live melody = arrange(@setting.phrases, @kit, @setting.sky.wind)
live rehearsal = if @melody is some(melody) { rehearse(melody, @setting.sky) } else { none }
pub live has_course = @rehearsal is not none

// This waits to be launched. If there's no course for the flutes, it has no ribbons.
pub live course = @rehearsal?.fresh else open_sky()
pub live example = @rehearsal?.example else fly_through(@course)
pub live to_beat_ms = time_to_beat_ms(@example)

pub fn open_sky() -> Flight { Flight(Melody.empty(@kit, @setting.sky.wind), @setting.sky) }

fn today() -> Int {
  time.date(Clock.now() + 1m * Window.utc_offset_minutes()).day_number()
}

// Each evening or tune begins with its own flutes.
pub fn choose(chosen: Choice) {
  @choice = chosen
  @day = today()
  @kit = @setting.kit
}

// A new night brings its own flutes, since the last one's may be out of reach.
pub fn catch_up() {
  if @day == today() { return }
  if @choice == :evening(:tonight) { choose(@choice) } else { @day = today() }
}

pub fn toggle(flute: Flute) { @kit = @kit.toggled(flute) }
