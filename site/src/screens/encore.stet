// After a flight: how it went, and the flight itself as a piece of music.
import icons { Icon }
import ../game
import ../picture/scene { Scene }
import ../plan
import ../playback
import ../rules/evenings { Evening }
import ../rules/lanterns { Lantern }
import ../words { minutes_and_seconds }
import ./lantern { LanternIcon }
import ./mute { MuteButton }
import ./roll { Roll }
import ./tune_title { TuneTitle }

pub view Encore() {
  <div class="encore">
    <div class="stage" class.between={playback.is_at_end}>
      <Scene
        flown={playback.flown}
        clock_ms={playback.piece.flight_ms(playback.position_ms)}
        frame={playback.frame}
        shows_path={playback.is_at_end}
      />
    </div>
    <header class="verdict">
      match plan.choice {
        :evening(evening) => <p class="evening-title"><bdi>{evening.title}</bdi></p>
        :tune(tune) => <p><TuneTitle tune={tune}/></p>
      }
      <h1>{heading()}</h1>
      if game.screen == :encore and not playback.flown.is_free() { <Lanterns/> }
    </header>
    <div class="corner"><MuteButton/></div>
    <footer class="deck">
      <Roll piece={playback.piece}><Playhead/></Roll>
      if not playback.flown.tally.credits.is_empty() { <TuneSwitch/> }
      <div class="buttons">
        <PlayButton/>
        <span role="timer">
          "{minutes_and_seconds(playback.position_ms)} / {minutes_and_seconds(playback.length_ms)}"
        </span>
        // A disabled button would lose the focus. The save itself ignores a second press.
        <button aria-disabled={playback.save.running} on.click={playback.save()}>
          <Icon name={icons.download}/>
          if playback.save.running { "Saving…" } else { "Save as WAV" }
        </button>
        <button on.click={game.launch(game.mode)}>
          if game.screen == :example { "Fly it yourself" } else { "Fly again" }
        </button>
        <button on.click={game.go_home()}>"Choose an evening"</button>
        if next_evening() is some(next) {
          <button on.click={game.go_on_to(next)}>
            "Next evening" <Icon name={icons.arrow_right}/>
          </button>
        }
      </div>
    </footer>
  </div>
}

fn heading() -> Text {
  (credited, wanted) = (playback.flown.tally.credits.size, playback.flown.ribbons.size)
  if game.screen == :example { return "As an old hand flies it" }
  if playback.flown.is_free() { return "A tune of your own" }
  if credited == wanted { return "You played the whole tune" }
  "{if playback.flown.is_over() { "Night fell" } else { "You landed" }} after {credited} of {wanted} notes"
}

fn next_evening() -> Evening? {
  if game.screen == :example or not playback.flown.tally.is_complete() { return none }
  :evening(evening) = plan.choice else return none
  Evening.all.get(Int(evening) + 1)
}

view Lanterns() {
  <ul class="lanterns">
    for lantern in Lantern.all key lantern.name {
      is_lit = lantern.is_lit_by(playback.flown, plan.to_beat_ms)
      <li class.earned={is_lit}>
        <LanternIcon is_lit={is_lit}/>
        <span class="sr-only">
          if is_lit { "Lit: " } else { "Not lit: " }
        </span>
        {asked_by(lantern)}
      </li>
    }
  </ul>
}

fn asked_by(lantern: Lantern) -> Text {
  match lantern {
    :whole_tune => playback.flown.finished_ms()
        .map(ms => "Every note, in {minutes_and_seconds(ms)}")
      else "Every note"
    :clear_air => "Clear of trees and calms"
    :good_time => "Under {minutes_and_seconds(plan.to_beat_ms)}"
  }
}

// The slider is stretched over the roll, so that pressing any note goes to it.
view Playhead() {
  <div
    class="playhead"
    style.left="{100.0 * F64(playback.position_ms) / F64(max(playback.length_ms, 1))}%"
  ></div>
  <input
    type="range"
    class="seek"
    aria-label="Position"
    aria-valuetext={minutes_and_seconds(playback.position_ms)}
    min="0"
    max={playback.length_ms.ceil_div(200) * 200}
    step="200"
    value={playback.position_ms}
    on.input={playback.seek(value)}
  />
}

view PlayButton() {
  <button
    class="primary play"
    autofocus
    on.click={if playback.is_playing { playback.stop() } else { playback.play() }}
  >
    if playback.is_playing {
      <Icon name={icons.pause}/> "Pause"
    } else {
      <Icon name={icons.play}/> "Play it back"
    }
  </button>
}

view TuneSwitch() {
  <label class="just-the-tune">
    <input
      type="checkbox"
      role="switch"
      checked={playback.is_just_the_tune}
      on.change={playback.set_just_the_tune(checked)}
    />
    "Just the tune"
  </label>
}
