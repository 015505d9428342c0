// The real loudspeaker, which runs the synthesizer on the browser's audio thread.
import browser
import sound
import ./music/synth { Breath, Synth }
import ./rules/flutes { Flute }
import ./speaker { Loudspeaker }

var context: AudioContext? = none
var is_started = false

// A browser that can't run the synthesizer never will, but a device that's busy may be free later.
var is_unsupported = false
var is_refused = false
pub live has_failed = @is_unsupported or @is_refused

// These wait here until the audio thread has taken the last ones.
var breath: Breath? = none
var plucks = List<Flute>()
var has_news = false

pub data WebAudio {}

pub WebAudio is Loudspeaker {
  fn wake(self) { start() }
  fn blow(self, next: Breath?) { send_breath(next) }
  fn pluck(self, flute: Flute) { send_pluck(flute) }
}

fn send_breath(next: Breath?) {
  @breath = next
  @has_news = true
}

fn send_pluck(flute: Flute) {
  if @has_failed { return }
  @plucks.push(flute)
  @has_news = true
}

// A phone suspends the sound for a call, so each wake resumes it.
action start() {
  overlap if running

  if @context is none and window.supports("AudioContext") { @context = AudioContext() }
  audio = @context else {
    @is_unsupported = true
    return
  }

  @is_started = true
  await audio.resume() catch _ {
    @is_refused = true
    return
  }

  @is_refused = false
}

task feed_synth {
  run while @is_started

  audio = @context else return
  rate = audio.sample_rate
  var (node, synth) = await sound.keep(audio, () => Synth(rate), Synth.fill, channels: 2) else {
    @is_unsupported = true
    return
  }

  node.connect(audio.destination)
  loop {
    await until @has_news
    (next, struck) = (@breath, @plucks)
    @plucks = []
    @has_news = false
    await synth.run((edit it) => {
      it.blow(next)
      for flute in struck { it.pluck(flute) }
    })
  }
}
