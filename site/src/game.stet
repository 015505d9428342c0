// The flight that's in the air, and which screen is showing.
import ./frames { FrameClock }
import ./hands
import ./journal
import ./music/synth { Breath }
import ./plan
import ./playback
import ./rules/advice { advise }
import ./rules/evenings { Evening }
import ./rules/flutes { Flute }
import ./speaker { Loudspeaker }

pub type Screen = home | editor | flying | encore | example
pub type Mode = tune | free

pub var screen = Screen.home
pub var mode = Mode.tune
pub var flown = plan.open_sky()
pub var is_paused = false

pub live is_flying = @screen == :flying and not @is_paused
pub live advice = advise(@flown, hands.line)

pub fn launch(chosen: Mode) {
  playback.stop()
  @mode = chosen
  @flown = if chosen == :free { plan.open_sky() } else { plan.course }
  hands.let_go()
  hands.set_line(@flown.kite.line)
  resume()
  @screen = :flying
}

// A key that's let go during a pause may never be reported, so they're all let go now.
pub fn pause() {
  @is_paused = true
  hands.let_go()
}

pub fn resume() {
  Loudspeaker.wake()
  @is_paused = false
}

pub fn land() {
  playback.load(@flown)
  @screen = :encore
}

pub fn show_example() {
  @mode = :tune
  playback.load(plan.example)
  playback.play()
  @screen = :example
}

pub fn show_editor() { @screen = :editor }

pub fn go_on_to(evening: Evening) {
  go_home()
  plan.choose(:evening(evening))
}

pub fn go_home() {
  playback.stop()
  @screen = :home
}

task pause_when_away {
  run while @is_flying

  await Window.wait_for(["blur", "visibilitychange"])
  pause()
}

live breath: Breath? = if @is_flying {
  Breath.of(@flown.tally.melody.kit, @flown.now(), @flown.tally.clock_ms)
} else if playback.is_playing {
  Breath.in_piece(playback.piece, playback.position_ms)
} else {
  none
}

task sound_flutes {
  restart on @breath, speaker.is_muted

  Loudspeaker.blow(if speaker.is_muted { none } else { @breath })
}

task fly {
  run while @is_flying

  var clock = FrameClock()
  while not @flown.is_over() {
    ms = clock.tick(await Window.next_frame())
    controls = hands.controls_for(ms)
    before_ms = @flown.tally.clock_ms
    @flown.advance(ms, controls)
    for flute in @flown.credited_between(before_ms, before_ms + ms) { celebrate(flute) }
  }

  land()
}

// Lanterns are saved with the last note, so that they aren't lost by leaving while it rings.
fn celebrate(flute: Flute) {
  speaker.pluck(flute)
  if @flown.tally.is_complete() { journal.note(@flown) }
}
