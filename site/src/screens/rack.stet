// The rack from which flutes are fitted to the kite.
import ../plan
import ../rules/flutes { Flute, Kit, in_meters_a_second, most_fitted, rack }
import ../rules/melody { fewest_flutes }
import ../rules/wind { Reach, reach }
import ../speaker { Loudspeaker }

pub view Rack() {
  // A refusal stands only for as long as the kite has the flutes that left no room.
  var full_kit: Kit? = none
  live was_refused = @full_kit == plan.kit

  // The string gives a flute's pitch, since the flute itself can't sound without wind.
  fn toggle(flute: Flute) {
    before = plan.kit
    plan.toggle(flute)
    @full_kit = if plan.kit == before { before } else { none }
    if plan.kit.carries(flute) {
      Loudspeaker.wake()
      speaker.pluck(flute)
    }
  }

  <section aria-label="Flutes">
    <h2>"Fit your flutes " <small>"{plan.kit.fitted.size} of {most_fitted}"</small></h2>
    <div class="rack">
      for flute in rack key flute.name {
        in_wind = reach(plan.setting.sky.wind, flute)
        <button
          class="plain flute flute-{flute.name}"
          class.unreachable={in_wind != :within}
          aria-label={flute.label}
          aria-pressed={plan.kit.carries(flute)}
          data-tip="{flute.pitch}, from {in_meters_a_second(flute.slowest)} to {in_meters_a_second(flute.fastest)} m/s"
          on.click={toggle(flute)}
        >
          <i class="bamboo" style.--rank={Int(flute)}></i>
          <b>{flute.label}</b>
          <small>{caption(flute, in_wind)}</small>
        </button>
      }
    </div>
    <p role="status" class.problem={@was_refused or not plan.has_course}>
      if @was_refused {
        "The kite carries {most_fitted} flutes at most. Take one off first."
      } else if plan.melody is none {
        "A tune needs at least {fewest_flutes} flutes that this wind can reach."
      } else if plan.has_course {
        "The tune: {plan.course.tally.melody.notes.map(note => note.flute.label).join(" ")}"
      } else {
        "This sky has no room for the tune on these flutes. Try others."
      }
    </p>
  </section>
}

fn caption(flute: Flute, in_wind: Reach) -> Text {
  match in_wind {
    :within => flute.pitch
    :needs_more_wind => "too calm"
    :needs_less_wind => "too windy"
  }
}
