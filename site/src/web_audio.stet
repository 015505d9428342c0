// The real loudspeaker, which runs the synthesizer on the browser's audio thread.
import browser
import sound
import ./music/synth { Breath, Synth }
import ./rules/flutes { Flute }
import ./speaker { Loudspeaker }

var context: AudioContext? = none

// The synthesizer is loaded for each context, and only then can anything be heard.
var is_loaded = false
var wakes = 0

// A browser that can't run the synthesizer never will. But a device that's busy may be free later,
// and a connection may come back.
var is_unsupported = false
var is_refused = false
pub var failed_to_load = false
pub live cannot_play = @is_unsupported or @is_refused

// The latest wake has brought the sound, or has failed to.
live is_settled = (@is_loaded or @context is none) and not start.running

// These wait here until the audio thread has taken the last ones.
var breath: Breath? = none
var plucks = List<Flute>()
var has_news = false

pub data WebAudio {}

pub WebAudio is Loudspeaker {
  fn wake(self) { start() }
  fn blow(self, next: Breath?) { send_breath(next) }
  fn pluck(self, flute: Flute) { send_pluck(flute) }

  fn warm_up(self) -> Loudspeaker.warm_up {
    await until web_audio.is_settled
    :ok
  }
}

fn send_breath(next: Breath?) {
  @breath = next
  @has_news = true
}

fn send_pluck(flute: Flute) {
  if not @is_loaded or @is_refused { return }
  @plucks.push(flute)
  @has_news = true
}

// A phone suspends the sound for a call, so each wake resumes it.
action start() {
  overlap if running

  if @context is none and window.supports("AudioContext") { @context = AudioContext() }
  audio = @context else {
    @is_unsupported = true
    return
  }

  @wakes += 1
  await audio.resume() catch _ {
    // One that has been given up refuses too, which isn't the browser's fault.
    if @context == audio { @is_refused = true }
    return
  }

  @is_refused = false
}

task feed_synth {
  restart on @context

  audio = @context else return
  (rate, wakes_before) = (audio.sample_rate, @wakes)
  var (node, synth) = await sound.keep(audio, () => Synth(rate), Synth.fill, channels: 2) else {
    give_up(audio)

    // The connection may have been back for a press that came while this was failing.
    if @wakes > wakes_before { start() }
    return
  }

  node.connect(audio.destination)
  @is_loaded = true
  @failed_to_load = false
  loop {
    await until @has_news
    (next, struck) = (@breath, @plucks)
    @plucks = []
    @has_news = false
    await synth.run((edit it) => {
      it.blow(next)
      for flute in struck { it.pluck(flute) }
    })
  }
}

// A context remembers a script that it couldn't load, so the next wake begins with a new one.
action give_up(audio: AudioContext) {
  overlap if running

  @context = none
  @is_unsupported = not (audio.supports("audioWorklet") and window.supports("AudioWorkletNode"))
  @failed_to_load = not @is_unsupported
  await audio.close() catch _ {}
}
