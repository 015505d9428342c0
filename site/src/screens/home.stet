// The first screen, where a flight is planned while the pilot shows its course.
import icons { Icon }
import widgets/floating { Placement }
import widgets/tooltips
import ../frames { FrameClock }
import ../game
import ../picture/scene { Scene }
import ../plan
import ../post
import ../rules/evenings { Evening }
import ../rules/flutes { in_meters_a_second }
import ./lantern { Won }
import ./mute { MuteButton }
import ./rack { Rack }
import ./songs { Songs }
import ./to_beat { TimeToBeat }
import ./tune_title { TuneTitle }

pub view Home() {
  // The day moves on only here, so that a flight and its lanterns belong to the night it began on.
  // One long timer wouldn't do, since it stops while the device sleeps.
  task follow_calendar {
    loop {
      plan.catch_up()
      await sleep(1s)
      _ = await Window.next_frame()  // A hidden tab rests here until it's shown.
    }
  }

  <div class="stage"><Preview/></div>
  <div class="panel planner">
    <header>
      <h1>"The Flute Kite’s Tune"</h1>
      <p>
        "Above the rice fields of Vietnam, kites carry bamboo flutes. Each of yours sings at its own airspeed, so the way that you fly is the tune."
      </p>
    </header>
    if post.is_link_unreadable {
      <p class="problem" role="alert">
        "This link can’t be read. It may have been cut short, so ask for it again."
      </p>
    }
    <Evenings/>
    <Songs/>
    <Rack key={plan.choice}/>
    <footer>
      <button
        id="fly"
        class="primary"
        autofocus
        disabled={not plan.has_course}
        on.click={game.launch(:tune)}
      >
        "Fly the tune"
      </button>
      <button disabled={not plan.has_course} on.click={game.show_example()}>"Listen first"</button>
      <button on.click={game.launch(:free)}>"Fly freely"</button>
    </footer>
    <HowToFly/>
  </div>
  <div class="corner"><MuteButton/></div>

  // Below a flute, its tip would hide the tune.
  <tooltips.Tooltips placement={Placement { side: :top, align: :center }}/>
}

// By this time the kite is near its first ribbon.
const preview_from_ms = 2500

view Preview() {
  var clock_ms = preview_from_ms

  task play {
    restart on plan.melody

    @clock_ms = preview_from_ms
    if Window.matches_media("(prefers-reduced-motion: reduce)") { return }
    var clock = FrameClock()
    loop {
      ms = clock.tick(await Window.next_frame())
      @clock_ms = (@clock_ms + ms) % plan.example.tally.clock_ms
    }
  }

  <Scene flown={plan.example} clock_ms={@clock_ms} frame={plan.example.frame_at(@clock_ms)}/>
}

view Evenings() {
  <section aria-label="Evening">
    <div class="heading">
      <h2>"Choose an evening"</h2>
      if plan.has_course { <TimeToBeat/> }
    </div>
    <div class="evenings">
      for evening in Evening.all key evening.name {
        <button
          class="plain tile evening evening-{evening.name}"
          aria-label={evening.title}
          aria-describedby="won-{evening.name}"
          aria-pressed={plan.choice == :evening(evening)}
          on.click={plan.choose(:evening(evening))}
        >
          <span class="title">{evening.title}</span>
          <small class="wind">
            <Icon name={icons.wind}/>"{in_meters_a_second(evening.setting(plan.day).sky.wind)} m/s"
          </small>
          <Won choice={:evening(evening)} id="won-{evening.name}"/>
        </button>
      }
    </div>
    <p class="story">
      match plan.choice {
        :evening(evening) => "{evening.story}"
        :tune(tune) => {
          <TuneTitle tune={tune} is_quoted={true}/>
          " is flown under the sky of {tune.music.evening.title}."
        }
      }
    </p>
  </section>
}

view HowToFly() {
  <dl class="how">
    <div>
      <dt>"Steer"</dt>
      <dd>
        "Lead the kite with the pointer or a finger, or turn it with ← →. Diving raises the note, and climbing lowers it."
      </dd>
    </div>
    <div>
      <dt>"Work the line"</dt>
      <dd>"Scroll, slide or press ↑ ↓. A longer line finds faster air, and higher notes."</dd>
    </div>
    <div>
      <dt>"Hold each note"</dt>
      <dd>
        "Fly along a ribbon with its flute sounding until the ring closes. Keep clear of trees and calm air."
      </dd>
    </div>
  </dl>
}
