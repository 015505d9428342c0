// Plucks a tune on the string, in time, for as long as the screen that asked for it is showing.
import icons { Icon }
import ../rules/tunes { WrittenNote }
import ../speaker { Loudspeaker }

const after_note = 500ms
const after_phrase = 800ms

pub helper player(notes: List<WrittenNote>) {
  var is_playing = false
  var place = 0

  pub live has_notes = not notes.is_empty()
  pub live sounding: Int? = if @is_playing { @place } else { none }

  pub fn stop() { @is_playing = false }

  pub fn toggle() {
    @place = 0
    @is_playing = not @is_playing
    if @is_playing { Loudspeaker.wake() }
  }

  // Each note is timed from the start, so that a late timer doesn't slow the rest.
  task play {
    run while @is_playing

    _ = await Loudspeaker.warm_up()
    var due = Clock.monotonic()
    for index, note in copy notes {
      @place = index
      speaker.pluck(note.flute)
      due += if note.ends_phrase { after_phrase } else { after_note }
      await sleep(due - Clock.monotonic())
    }

    stop()
  }

  // A hidden tab's timers can't keep time.
  task stop_when_hidden {
    run while @is_playing

    await Window.wait_for(["visibilitychange"])
    stop()
  }
}

pub view HearButton(hearing: player) {
  live is_playing = hearing.sounding is not none

  <button
    type="button"
    class="small"
    aria-pressed={@is_playing}
    disabled={not hearing.has_notes}
    on.click={hearing.toggle()}
  >
    <Icon name={if @is_playing { icons.circle_stop } else { icons.music }}/>
    "Hear the tune"
  </button>
}
