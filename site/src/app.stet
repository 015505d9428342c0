// The Flute Kite's Tune. The rules are in rules/, and the drawings in picture/.
import ./game
import ./hands
import ./picture/scene { Scene }
import ./screens/cockpit { Cockpit }
import ./speaker { Loudspeaker }
import ./web_audio { WebAudio }

with Loudspeaker = WebAudio {}

fn hear_key(event: KeyEvent) {
  if not game.is_flying or event.ctrl or event.meta or event.alt { return }
  if event.key == "Escape" and not event.repeat {
    game.pause()
  } else if not hands.press(event.code) {
    return
  }

  event.prevent_default()
}

view Page() {
  <main
    class="game dark evening-breeze screen-{game.screen.name}"
    on.keydown={hear_key(event)}
    on.keyup={hands.release(event.code)}
    on.wheel={if game.is_flying { hands.turn_wheel(event.dy) }}
  >
    <div class="stage">
      <Scene
        flown={game.flown}
        clock_ms={game.flown.tally.clock_ms}
        frame={game.flown.now()}
        held_share={game.flown.tally.held_share()}
        cue={game.advice.cue()}
        aim={hands.aim}
        on.aim={hands.aim_at(value)}
      />
      if game.screen == :home {
        <button style.position="relative" on.click={game.launch()}>"Fly the tune"</button>
      }
    </div>
    if game.screen == :flying { <Cockpit/> }
  </main>
}
