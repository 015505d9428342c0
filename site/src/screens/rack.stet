// The rack from which flutes are fitted to the kite.
import ../plan
import ../rules/flutes { Flute, Kit, in_meters_a_second, most_fitted, rack }
import ../rules/melody { fewest_flutes }
import ../rules/tunes { WrittenNote }
import ../rules/wind { Reach, reach }
import ../speaker
import ./hear { HearButton }

pub view Rack() {
  // A refusal stands only for as long as the kite has the flutes that left no room.
  var full_kit: Kit? = none
  live was_refused = @full_kit == plan.kit
  live problem: Text? = if @was_refused {
    "The kite carries {most_fitted} flutes at most. Take one off first."
  } else if plan.melody is none {
    "A tune needs at least {fewest_flutes} flutes that this wind can reach."
  } else if not plan.has_course {
    "This sky has no room for the tune on these flutes. Try others."
  } else {
    none
  }

  live notes = (plan.melody?.notes else []).map(note => WrittenNote {
    flute: note.flute,
    ends_phrase: note.length == :long,
  })

  live hearing = hear.player(@notes)

  task stop_at_a_change {
    restart on plan.setting, plan.kit

    @hearing.stop()
  }

  // The tune may be out of sight, behind the planner's buttons.
  task show_the_tune {
    run while @hearing.sounding is not none

    Window.scroll_into_view("the-tune")
  }

  // The string gives a flute's pitch, since the flute itself can't sound without wind.
  fn toggle(flute: Flute) {
    before = plan.kit
    plan.toggle(flute)
    @full_kit = if plan.kit == before { before } else { none }
    if plan.kit.carries(flute) { speaker.sample(flute) }
  }

  <section aria-label="Flutes">
    <div class="heading">
      <h2>"Fit your flutes " <small>"{plan.kit.fitted.size} of {most_fitted}"</small></h2>
      <HearButton hearing={@hearing}/>
    </div>
    <div class="rack">
      for flute in rack key flute.name {
        in_wind = reach(plan.setting.sky.wind, flute)
        <button
          class="plain flute flute-{flute.name}"
          class.unreachable={in_wind != :within}
          aria-label={flute.label}
          aria-pressed={plan.kit.carries(flute)}
          data-tip="{flute.pitch}, from {in_meters_a_second(flute.slowest)} to {in_meters_a_second(flute.fastest)} m/s"
          on.click={toggle(flute)}
        >
          <i class="bamboo" style.--rank={Int(flute)}></i>
          <b>{flute.label}</b>
          <small>{caption(flute, in_wind)}</small>
        </button>
      }
    </div>
    <div id="the-tune" role="status">
      if @problem is some(problem) { <p class="problem">{problem}</p> }
      if @problem is none or @hearing.sounding is not none {
        <p>
          "The tune:"
          for place, note in @notes key place {
            " "
            <span class="note flute-{note.flute.name}" class.sounding={place == @hearing.sounding}>
              {note.flute.label}
            </span>
          }
        </p>
      }
    </div>
  </section>
}

fn caption(flute: Flute, in_wind: Reach) -> Text {
  match in_wind {
    :within => flute.pitch
    :needs_more_wind => "too calm"
    :needs_less_wind => "too windy"
  }
}
