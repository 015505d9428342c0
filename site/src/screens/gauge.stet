// The airspeed gauge. Each flute is a bar that spans its range, and lights up under the needle.
import ../rules/flutes { Airspeed, Flute, Kit, in_meters_a_second }

const slowest_shown = 200
const fastest_shown = 1700

fn percent_at(airspeed: Airspeed) -> F64 {
  (100.0 * F64(airspeed - slowest_shown) / F64(fastest_shown - slowest_shown)).clamp(0.0, 100.0)
}

pub view Gauge(kit: Kit, airspeed: Airspeed, due: Flute?) {
  <div class="gauge" role="group" aria-label="Airspeed">
    <div class="reading">
      "Airspeed " <b class="airspeed">"{in_meters_a_second(airspeed)} m/s"</b>
    </div>
    <div class="scale">
      for flute in Flute.all key flute.name {
        if not kit.carries(flute) { continue }
        <div
          class="bar flute-{flute.name}"
          class.drone={flute.is_drone()}
          class.lower={Int(flute) % 2 == 1}
          class.sounding={kit.loudness(flute, airspeed) > 0}
          class.due={due == flute}
          style.left="{percent_at(flute.slowest)}%"
          style.right="{100.0 - percent_at(flute.fastest)}%"
        >
          <span>{flute.label}</span>
        </div>
      }
      <div class="needle" style.left="{percent_at(airspeed)}%"></div>
    </div>
  </div>
}
