// The Flute Kite's Tune. The rules are in rules/, and the drawings in picture/.
import ./game
import ./hands
import ./picture/scene { Scene }

fn hear_key(event: KeyEvent) {
  if event.ctrl or event.meta or event.alt { return }
  if game.screen == :flying and hands.press(event.code) { event.prevent_default() }
}

view Page() {
  <main
    class="game dark evening-breeze screen-{game.screen.name}"
    on.keydown={hear_key(event)}
    on.keyup={hands.release(event.code)}
    on.wheel={if game.screen == :flying { hands.turn_wheel(event.dy) }}
  >
    <div class="stage">
      <Scene
        flown={game.flown}
        clock_ms={game.flown.tally.clock_ms}
        frame={game.flown.now()}
        held_share={game.flown.tally.held_share()}
        aim={hands.aim}
        on.aim={hands.aim_at(value)}
      />
      if game.screen == :home {
        <button style.position="relative" on.click={game.launch()}>"Fly the tune"</button>
      }
    </div>
  </main>
}
