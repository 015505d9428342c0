// The real loudspeaker, which runs the synthesizer on the browser's audio thread.
import browser
import sound
import ./music/synth { Breath, Synth }
import ./rules/flutes { Flute }
import ./speaker { Loudspeaker }

// Why there's no sound: either the browser won't play it, or the synthesizer's script didn't come.
pub type Trouble = cannot_play | not_loaded

// How far the synthesizer has got. Only `start` and `feed_synth` move it on.
type Stage =
  // A wake leads from here to :loading, or to :failed if the browser has no sound at all.
  | unasked
  // This ends in :loaded or :failed.
  | loading(Attempt)
  // This lasts for the rest of the visit.
  | loaded(AudioContext)
  // A connection may come back, so a wake leads on from here as it does from :unasked.
  | failed(Trouble)

data Attempt {
  // A context remembers a script that it couldn't load, so each attempt has a new one.
  context: AudioContext,
  // The last attempt's trouble is still told of until this one is over.
  earlier_trouble: Trouble?,
  // The connection may have been back for a wake that came while this attempt was failing.
  was_woken_again: Bool = false,
}

var stage = Stage.unasked

// At any stage the device may refuse a wake, as a phone does in a call. That stands until it
// accepts one.
var is_refused = false

live context: AudioContext? = match @stage {
  :loading(attempt) => attempt.context
  :loaded(audio) => audio
  :unasked | :failed(_) => none
}

pub live trouble: Trouble? = match @stage {
  _ if @is_refused => :cannot_play
  :failed(reason) => reason
  :loading(attempt) => attempt.earlier_trouble
  :unasked | :loaded(_) => none
}

// These wait here until the audio thread has taken the last ones.
var breath: Breath? = none
var plucks = List<Flute>()
var has_news = false

pub data WebAudio {}

pub WebAudio is Loudspeaker {
  fn wake(self) { start() }
  fn blow(self, next: Breath?) { send_breath(next) }
  fn pluck(self, flute: Flute) { send_pluck(flute) }

  fn warm_up(self) -> Loudspeaker.warm_up {
    await until web_audio.stage is not :loading(_) and not start.running
    :ok
  }
}

fn send_breath(next: Breath?) {
  @breath = next
  @has_news = true
}

fn send_pluck(flute: Flute) {
  if @stage is not :loaded(_) or @is_refused { return }
  @plucks.push(flute)
  @has_news = true
}

// Each wake runs this.
action start() {
  overlap if running

  match @stage {
    :unasked => @stage = begin_loading(none)
    :failed(reason) => @stage = begin_loading(reason)
    :loading(attempt) => @stage = :loading(Attempt { ..attempt, was_woken_again: true })
    :loaded(_) => {}
  }

  // A phone suspends the sound for a call, so each wake resumes it.
  audio = @context else return
  await audio.resume() catch _ {
    // One that has been closed refuses too, which isn't the device's fault.
    if @context == audio { @is_refused = true }
    return
  }

  @is_refused = false
}

fn begin_loading(earlier_trouble: Trouble?) -> Stage {
  if not window.supports("AudioContext") { return :failed(:cannot_play) }
  :loading(Attempt { context: AudioContext(), earlier_trouble })
}

task feed_synth {
  restart on @context

  audio = @context else return
  rate = audio.sample_rate
  var (node, synth) = await sound.keep(audio, () => Synth(rate), Synth.fill, channels: 2) else {
    is_retry_due = @stage is :loading(attempt) and attempt.was_woken_again
    can_run_it = audio.supports("audioWorklet") and window.supports("AudioWorkletNode")
    @stage = :failed(if can_run_it { :not_loaded } else { :cannot_play })
    close(audio)
    if is_retry_due { start() }
    return
  }

  node.connect(audio.destination)
  @stage = :loaded(audio)
  loop {
    await until @has_news
    (next, struck) = (@breath, @plucks)
    @plucks = []
    @has_news = false
    await synth.run((edit it) => {
      it.blow(next)
      for flute in struck { it.pluck(flute) }
    })
  }
}

// This is an action so that it outlasts the task, which starts over when the context goes.
action close(audio: AudioContext) {
  overlap if running

  await audio.close() catch _ {}
}
