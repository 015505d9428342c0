// The Flute Kite's Tune. The rules are in rules/, and the drawings in picture/.
import widgets/dialog
import widgets/toasts
import ./desk
import ./game
import ./hands
import ./plan
import ./rules/evenings { Evening }
import ./screens/cockpit { Cockpit }
import ./screens/editor { Editor }
import ./screens/encore { Encore }
import ./screens/home { Home }
import ./speaker { Loudspeaker }
import ./web_audio { WebAudio }

with Loudspeaker = WebAudio {}

fn hear_key(event: KeyEvent) {
  if not game.is_flying or event.ctrl or event.meta or event.alt { return }
  if event.key == "Escape" and not event.repeat {
    game.pause()
  } else if not hands.press(event.code) {
    return
  }

  event.prevent_default()
}

// Ctrl or Meta with the wheel zooms the page, and a pinch on a trackpad arrives that way too.
fn hear_wheel(event: PointerEvent) {
  if game.is_flying and not event.ctrl and not event.meta { hands.turn_wheel(event.dy) }
}

view Page() {
  live evening: Evening = if game.screen == :editor {
    desk.draft.evening
  } else {
    plan.choice.flown_under()
  }

  <main
    class="game dark evening-{@evening.name}"
    on.keydown={hear_key(event)}
    on.keyup={hands.release(event.code)}
    on.wheel={hear_wheel(event)}
  >
    match game.screen {
      :home => <Home/>
      :editor => <Editor/>
      :flying => <Cockpit/>
      :encore | :example => <Encore/>
    }
    <dialog.ConfirmDialog/>
    <toasts.ToastList/>
  </main>
}
