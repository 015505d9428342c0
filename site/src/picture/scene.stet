// The whole picture, at one moment of a flight.
import ../rules/flight { Flight, Frame, nightfall_ms }
import ../rules/geometry { Vector, at }
import ../rules/sky
import ./flyer { Child, Kite, Trail, WholePath }
import ./landscape { Landscape }
import ./obstacles { Obstacles }
import ./ribbons { Ribbons }
import ./shapes { placed }

// Any other attributes and handlers are the sky's, which is the drawing that the kite is in.
pub view Scene(
  flown: Flight,
  clock_ms: Int,
  frame: Frame,
  held_share: F64 = 0.0,
  shows_path: Bool = false,
  cue: Str = "",
  aim: Vector? = none,
  ...svg,
) {
  live credited = flown.credited_by(clock_ms)

  // The sun sets as the melody goes on, or in any case by nightfall.
  live dusk = max(
    F64(@credited) / F64(max(flown.ribbons.size, 1)),
    F64(clock_ms / 5000 * 5000) / F64(nightfall_ms),
  )

  // A narrow screen looks a little ahead of the kite.
  live pan = ((frame.position.x + 70.0 * frame.heading.cos() - 350.0) / 900.0).clamp(0.0, 1.0)

  <div class="world" class.whole={shows_path} style.--pan={@pan}>
    <Landscape dusk={@dusk}/>
    <Obstacles sky={flown.sky}/>
    <svg class="sky" viewBox="0 0 {sky.width} {sky.height}" role="img" aria-label="The sky" ...>
      // With this the sky fills the window, even where that's larger than the world.
      <rect x="-3000" y="-3000" width="7600" height="6900" fill="transparent"/>
      <Breeze wind={flown.sky.wind} clock_ms={clock_ms}/>
      <Child/>
      if shows_path { <WholePath flown={flown}/> }
      <Ribbons
        ribbons={flown.ribbons}
        notes={flown.tally.melody.notes}
        credited={@credited}
        clock_ms={clock_ms}
      />
      <Trail flown={flown} clock_ms={clock_ms} head={frame.position}/>
      <Kite frame={frame} kit={flown.tally.melody.kit} held_share={held_share}/>
      if cue != "" {
        <text class="cue" transform={placed(frame.position)} y="84">{cue}</text>
      }
      if aim is some(point) { <circle class="aim" r="9" transform={placed(point)}/> }
    </svg>
  </div>
}

// Wisps drift across the sky, as fast as the evening's wind.
view Breeze(wind: Int, clock_ms: Int) {
  for wisp in 0..9 {
    drift = F64(wisp * 731) + F64(clock_ms * wind) * (0.0002 + 0.00002 * F64(wisp % 4))
    <path
      class="wisp"
      transform={placed(at(drift % 2200.0 - 400.0, F64(110 + wisp * 59)))}
      d="M0 0q40-9 80-2t90-4"
    />
  }
}
