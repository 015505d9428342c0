// Plays a recorded flight back, or just its tune.
import unicode
import worker
import widgets/toasts
import ./frames { FrameClock }
import ./music/wav
import ./plan
import ./rules/choice { Choice }
import ./rules/flight { Flight }
import ./rules/piece { Piece }
import ./speaker { Loudspeaker }

pub var flown = plan.open_sky()
pub var is_just_the_tune = false
pub var position_ms = 0
pub var is_playing = false

pub live piece = if @is_just_the_tune { Piece.just_the_tune(@flown) } else { Piece.whole(@flown) }
pub live length_ms = @piece.length_ms
pub live frame = @piece.frame_at(@position_ms)
pub live is_at_end = @position_ms >= @length_ms

pub fn load(take landed: Flight) {
  @flown = landed
  set_just_the_tune(false)
}

// A piece is loaded at its end, where the whole flight can be seen.
pub fn set_just_the_tune(is_on: Bool) {
  @is_just_the_tune = is_on
  @position_ms = @length_ms
  @is_playing = false
}

pub fn play() {
  if @is_at_end { @position_ms = 0 }
  Loudspeaker.wake()
  @is_playing = true
}

pub fn stop() { @is_playing = false }
pub fn seek(ms: Int) { @position_ms = ms.clamp(0, @length_ms) }

pub action save() {
  skip if running

  saved = @piece
  name =
    "flute-kite-{file_name(plan.choice)}{if saved.is_short { "-just-the-tune" } else { "" }}.wav"
  match await worker.run(() => wav.record(saved)) {
    some(bytes) => Files.download(Files.from_bytes(name, "audio/wav", bytes))
    none => toasts.show("The music couldn’t be saved. Try again.", kind: :error)
  }
}

// A title may have anything in it, so a file is named for just its words.
fn file_name(choice: Choice) -> Text {
  match choice {
    :evening(evening) => evening.name
    :tune(tune) => {
      parts = unicode.split_where(tune.title, c => not unicode.is_word_char(c))
      words = parts.filter(part => not part.is_empty())
      if words.is_empty() { "tune" } else { unicode.lower(words.join("-")) }
    }
  }
}

task advance {
  run while @is_playing

  var clock = FrameClock()
  while not @is_at_end {
    ms = clock.tick(await Window.next_frame())
    for flute in @piece.credited_between(@position_ms, @position_ms + ms) { speaker.pluck(flute) }
    seek(@position_ms + ms)
  }

  stop()
}

// A hidden tab gets no frames, and would drone on with one chord.
task stop_when_hidden {
  run while @is_playing

  await Window.wait_for(["visibilitychange"])
  stop()
}
