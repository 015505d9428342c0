// The screen of a flight: the sky, and the instruments over it.
import icons { Icon }
import page
import widgets/dialog
import ../game
import ../hands
import ../picture/scene { Scene }
import ../rules/melody { Note }
import ../rules/wind { longest_line, shortest_line }
import ../words { minutes_and_seconds }
import ./gauge { Gauge }
import ./mute { MuteButton }
import ./to_beat { TimeToBeat }

pub view Cockpit() {
  // A browser sends nothing when the picture pans under a pointer that's still.
  task follow_pointer {
    run while hands.is_pointing
    restart on game.flown.now()

    await next_draw()
    hands.follow_pointer(page.rect(".sky") else return)
  }

  <div class="stage">
    <Scene
      flown={game.flown}
      clock_ms={game.flown.tally.clock_ms}
      frame={game.flown.now()}
      held_share={game.flown.tally.held_share()}
      cue={game.advice.cue()}
      aim={hands.aim}
      on.pointerdown={hands.point(event)}
      on.pointermove={hands.point(event)}
      on.pointerleave={hands.withdraw(event)}
    />
  </div>
  <header class="top-bar">
    <Beads notes={game.flown.tally.melody.notes} credited={game.flown.tally.credits.size}/>
    <div class="row">
      <div class="clock">
        <span role="timer">
          {minutes_and_seconds(game.flown.finished_ms() else game.flown.tally.clock_ms)}
        </span>
        if not game.flown.is_free() { <TimeToBeat/> }
      </div>
      <MuteButton/>
      <button class="icon" aria-label="Pause" on.click={game.pause()}>
        <Icon name={icons.pause}/>
      </button>
    </div>
  </header>
  <footer class="instruments">
    <p class="advice" role="status">{game.advice.sentence()}</p>
    <Gauge
      kit={game.flown.tally.melody.kit}
      airspeed={game.flown.kite.airspeed()}
      due={game.flown.tally.due()?.flute}
    />
    <Reel/>
  </footer>
  if game.is_paused { <PauseMenu/> }
}

// On a phone, any more than this would be squeezed too thin to see, so they wrap.
const beads_in_a_row = 16

// The melody, with each note at the height of its pitch.
view Beads(notes: [Note], credited: Int) {
  <div class="melody">
    <span class="tally">
      if notes.is_empty() { "Free flight" } else { "{credited} of {notes.size} notes" }
    </span>
    <div class="beads" class.many={notes.size > beads_in_a_row} aria-hidden="true">
      for index, note in notes key index {
        <i
          class="bead flute-{note.flute.name}"
          class.long={note.length == :long}
          class.won={index < credited}
          class.due={index == credited}
          style.--pitch={Int(note.flute)}
        ></i>
      }
    </div>
  </div>
}

view Reel() {
  <div class="reel">
    <div class="reading">
      "Line " <b class="length">"{hands.line} m"</b>
      <span class="how">"scroll, or ↑ ↓"</span>
    </div>
    <div class="track">
      <input
        type="range"
        aria-label="Line"
        min={shortest_line}
        max={longest_line}
        value={Int(hands.line)}
        on.input={hands.set_line(F64(value))}
      />
      if game.flown.line_wanted() is some(wanted) {
        <span
          class="mark"
          style.--share={F64(wanted - shortest_line) / F64(longest_line - shortest_line)}
        >
          "{wanted} m"
        </span>
      }
    </div>
  </div>
}

// The press that opened the menu repeats if it's held, and would close it again.
fn ignore_held_escape(event: KeyEvent) {
  if event.key == "Escape" and event.repeat { event.prevent_default() }
}

view PauseMenu() {
  <dialog.Dialog
    aria-label="Paused"
    on.close={game.resume()}
    on.keydown={ignore_held_escape(event)}
  >
    <div class="menu">
      <h2>"Paused"</h2>
      <button class="primary" autofocus on.click={game.resume()}>"Keep flying"</button>
      <button on.click={game.launch(game.mode)}>"Start over"</button>
      <button on.click={game.land()}>"Land and listen"</button>
      <button on.click={game.go_home()}>"Choose an evening"</button>
    </div>
  </dialog.Dialog>
}
