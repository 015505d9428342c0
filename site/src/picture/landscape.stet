// The backdrop. It runs far past the sky's edges, so that it fills a window of any shape.
import random
import ../rules/geometry { Circle, Vector, at, mix }
import ./shapes { line_through, pair }

const horizon = 700.0
const far_left = -1400.0
const span = 4400.0

const far_hills = ridge(3, 46, 190.0)
const near_hills = ridge(11, 34, 105.0)
const hedge = hedgerow()
const stars = scatter(5, 260, -900.0, 520.0)
const fireflies = scatter(8, 60, 715.0, 830.0)
const plots = paddy_plots()
const rice = rice_stalks()

// Limestone hills, which rise steeply from a flat plain and are round on top.
fn ridge(seed: Int, count: Int, tallest: F64) -> Text {
  var rng = random.new(seed)
  peaks = List.filled_by(count, index => Circle {
    center: at(
      far_left + span * (F64(index) + rng.float()) / F64(count),
      tallest * (0.25 + 0.75 * rng.float()),
    ),
    radius: 34.0 + 46.0 * rng.float(),
  })

  outline = List.filled_by(551, step => {
    x = far_left + 8.0 * F64(step)

    // The hills part in the middle of the picture, for the sun to set between them.
    valley = 0.3 + 0.7 * min((x - 980.0).abs() / 520.0, 1.0)
    height = peaks
      .sum(
        peak => (peak.center.y * (-((x - peak.center.x) / peak.radius).abs().pow(2.6)).exp()).powi(
          3
        )
      )
      .cbrt()
    at(x, horizon - valley * height - 2.0 * (x * 0.11).sin() * (x * 0.037).sin())
  })

  "{line_through(outline)}V{horizon + 4.0}H{far_left}Z"
}

fn hedgerow() -> Text {
  var rng = random.new(2), path = "M{far_left} {horizon}"
  for _ in 0..220 {
    path.add("a{rng.between(10, 13)} {rng.between(3, 16)} 0 0 1 20 0")
  }

  "{path}v8H{far_left}Z"
}

fn scatter(seed: Int, count: Int, top: F64, bottom: F64) -> List<Vector> {
  var rng = random.new(seed)
  List.filled_by(count, _ => at(-400.0 + 2400.0 * rng.float(), top + (bottom - top) * rng.float()))
}

data Plot { outline: Text, is_planted: Bool }

// Each row of plots is deeper and wider than the one behind it, and no bank is quite straight.
fn paddy_plots() -> List<Plot> {
  var rng = random.new(6), found = List<Plot>()
  for (top, bottom) in [(706.0, 716.0), (716.0, 732.0), (732.0, 758.0), (758.0, 808.0)] {
    var left = far_left
    while left < far_left + span {
      right = left + (bottom - 660.0) * (1.6 + 2.6 * rng.float())
      outline = line_through(bank(left, right, top) + bank(right, left, bottom)) + "Z"
      found.push(Plot { outline, is_planted: rng.chance(0.42) })
      left = right
    }
  }

  found
}

fn bank(from: F64, to: F64, y: F64) -> List<Vector> {
  List.filled_by(5, step => {
    x = mix(from, to, F64(step) / 4.0)
    at(x + (x - 850.0) * (y - horizon) / 260.0, y + (y - horizon) * 0.1 * (x / 130.0 + y).sin())
  })
}

fn rice_stalks() -> Text {
  var rng = random.new(4), path = ""
  for _ in 0..1500 {
    root = at(far_left + span * rng.float(), 812.0 + 130.0 * rng.float())
    height = rng.between(16, 38)
    path.add("M{pair(root)}q1 -{height} {rng.between(3, 15)} -{height + 2}")
  }

  path
}

// Dusk runs from 0, with the sun still up, to 1, when the stars are out. Whatever it changes is a
// layer of its own, which the browser can fade or slide without painting it again.
pub view Landscape(dusk: F64) {
  <svg viewBox="0 0 1600 900" aria-hidden="true">
    <Gradients/>
    <rect x="-3000" y="-3000" width="7600" height="3704" fill="url(#sky)"/>
    <Clouds/>
  </svg>
  <svg class="fading" viewBox="0 0 1600 900" aria-hidden="true" style.opacity={0.85 * dusk}>
    <rect x="-3000" y="-3000" width="7600" height="3704" fill="url(#night)"/>
    for index, star in stars key index {
      <circle class="far-star" cx={star.x} cy={star.y} r={0.7 + 0.35 * F64(index % 4)}/>
    }
  </svg>
  <svg class="sinking" viewBox="0 0 1600 900" aria-hidden="true" style.translate="0 {14.0 * dusk}%">
    <circle cx="980" cy="612" r="430" fill="url(#glow)"/>
    <circle class="sun" cx="980" cy="612" r="44"/>
  </svg>
  <svg viewBox="0 0 1600 900" aria-hidden="true">
    <Moon/>
    <path class="far-hills" d={far_hills}/>
    <path class="near-hills" d={near_hills}/>
    <Paddies/>
    <Village/>
  </svg>
  <svg class="fading" viewBox="0 0 1600 900" aria-hidden="true" style.opacity={dusk}>
    <rect class="night-water" x="-3000" y="708" width="7600" height="104"/>
    for index, fly in fireflies key index {
      <circle class="firefly" cx={fly.x} cy={fly.y} r="1.8"/>
    }
  </svg>
}

view Moon() {
  <g class="moon" transform="translate(250 150)">
    <circle r="170" fill="url(#glow)" opacity="0.4"/>
    <circle r="36" fill="#fdf0c8"/>
    <path d="M-20-14q9-9 16 0t-3 13t-13-13M6 6q12-6 15 4t-8 11t-7-15" fill="#e6d3a3"/>
  </g>
}

view Gradients() {
  <defs>
    <linearGradient id="sky" gradientUnits="userSpaceOnUse" x1="0" y1="-100" x2="0" y2="700">
      <stop offset="0" class="zenith"/>
      <stop offset="0.5" class="upper"/>
      <stop offset="0.8" class="lower"/>
      <stop offset="1" class="skyline"/>
    </linearGradient>
    <linearGradient id="night" gradientUnits="userSpaceOnUse" x1="0" y1="0" x2="0" y2="700">
      <stop offset="0" stop-color="#080d26"/>
      <stop offset="0.7" stop-color="#171b48" stop-opacity="0.85"/>
      <stop offset="1" stop-color="#3a2454" stop-opacity="0.35"/>
    </linearGradient>
    <linearGradient id="water" gradientUnits="userSpaceOnUse" x1="0" y1="700" x2="0" y2="810">
      <stop offset="0" class="skyline"/>
      <stop offset="0.45" class="lower"/>
      <stop offset="1" class="upper"/>
    </linearGradient>
    <radialGradient id="glow">
      <stop offset="0" class="skyline" stop-opacity="0.75"/>
      <stop offset="0.35" class="skyline" stop-opacity="0.22"/>
      <stop offset="1" class="skyline" stop-opacity="0"/>
    </radialGradient>
  </defs>
}

view Clouds() {
  <g class="clouds">
    for index, cloud in scatter(21, 16, 60.0, 590.0) key index {
      <path
        transform="translate({pair(cloud)}) scale({0.7 + 0.3 * F64(index % 4)} {0.7 + 0.2 * F64(index % 3)})"
        d="M-190 0q60-9 105-10q25-17 70-11q40-9 75 8q70 2 140 13q-110 6-170 4q40 6 90 8q-130 7-230-1q30-5 50-8q-70 1-130-3Z"
      />
    }
  </g>
}

// Flooded fields mirror the sky, between others that are thick with rice.
view Paddies() {
  <rect x="-3000" y={horizon} width="7600" height="120" fill="url(#water)"/>
  for index, plot in plots key index {
    <path class="plot" class.planted={plot.is_planted} d={plot.outline}/>
  }
  <path class="land" d="M-3000 800H-300Q300 800 620 786T1000 786T1900 800H4600V3000H-3000Z"/>
  <path class="rice" d={rice}/>
}

view Village() {
  <path class="village" d={hedge}/>
  for index, x in [520, 585, 1290, 1345] key index {
    <g transform="translate({x} 701) scale({1.0 - 0.25 * F64(index % 2)})">
      <path class="village" d="M-20 0v-12q-9-1-13-9q12 4 19-8h28q7 12 19 8q-4 8-13 9v12Z"/>
      <rect class="window" x="-4" y="-10" width="7" height="7"/>
    </g>
  }
}
