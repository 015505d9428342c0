// Trees and calm pockets. Each fills the circle that the rules give it, so what's seen is what's
// hit.
import math { pi }
import random
import ../rules/geometry { Circle, along }
import ../rules/sky { Sky, Tree }
import ./shapes { pair, placed }

const ground = 800.0

pub view Obstacles(sky: Sky) {
  <svg viewBox="0 0 1600 900" aria-hidden="true">
    <defs>
      <radialGradient id="haze">
        <stop offset="0" stop-color="#dfe6f5" stop-opacity="0.1"/>
        <stop offset="0.85" stop-color="#dfe6f5" stop-opacity="0.26"/>
        <stop offset="1" stop-color="#dfe6f5" stop-opacity="0.08"/>
      </radialGradient>
    </defs>
    for index, calm in sky.calms key index { <CalmPocket calm={calm}/> }
    for index, tree in sky.trees key index {
      <g class="tree {tree.species.name}" transform={placed(tree.crown.center)}>
        if tree.species == :palm { <Palm crown={tree.crown}/> } else { <Broadleaf tree={tree}/> }
      </g>
    }
  </svg>
}

view CalmPocket(calm: Circle) {
  <g class="calm" transform={placed(calm.center)}>
    <circle r={calm.radius} fill="url(#haze)"/>
    <path d="M-26-22h40M-14 22h40"/>
    <text y="6">"calm"</text>
  </g>
}

view Palm(crown: Circle) {
  live height = ground - crown.center.y

  <path class="wood" d="M-3 0Q-14 {@height / 2.0} -2 {@height}h12Q-5 {@height / 2.0} 3 0Z"/>
  for frond in 0..13 {
    <path
      class="leaves"
      class.lit={frond % 3 == 1}
      transform="scale({crown.radius / 60.0 * (if frond % 2 == 0 { 1.0 } else { -1.0 })} {crown.radius / 60.0}) rotate({-88 + frond * 11})"
      d="M0 0Q30-24 62 8l-9-4v6l-8-9l-1 8l-7-10l-2 9l-6-11l-3 9l-5-9l-4 7l-4-6Z"
    />
  }
}

view Broadleaf(tree: Tree) {
  live radius = tree.crown.radius
  live height = ground - tree.crown.center.y
  live tufts = tufts_of(tree.crown)

  <path
    class="wood"
    d="M-60 10Q-12 60-14 {@height - 50.0}q-2 40-26 52h80q-24-12-26-52Q12 60 60 10L8 50L0 0L-8 50Z"
  />
  if tree.species == :banyan {
    for index, root in [-0.72, -0.55, -0.33, 0.38, 0.52, 0.75] key index {
      <path class="root" d="M{root * @radius} 30q5 {@height / 2.0} 0 {@height - 28.0}"/>
    }
  }
  for index, tuft in @tufts key index {
    <path
      class="leaves"
      class.lit={index % 3 == 0 and tuft.center.y < 0.0}
      transform="translate({pair(tuft.center)}) scale({tuft.radius / 20.0})"
      d="M-20 4a7 7 0 0 1 5-10a8 8 0 0 1 11-6a8 8 0 0 1 13 1a7 7 0 0 1 9 8a6 6 0 0 1-1 11a9 7 0 0 1-14 3a10 7 0 0 1-15-1a6 6 0 0 1-8-6Z"
    />
    if tree.species == :kapok {
      <circle class="blossom" cx={tuft.center.x} cy={tuft.center.y - 9.0} r="3"/>
    }
  }
}

// Tufts of leaves spiral out from the middle, as a sunflower's seeds do.
fn tufts_of(crown: Circle) -> List<Circle> {
  var rng = random.new(crown.center.x.to_int_clamped())
  tufts = List.filled_by(64, index => Circle {
    center: along(F64(index) * pi * 0.764) * (crown.radius * 0.88 * (F64(index) / 63.0).sqrt()),
    radius: crown.radius * (0.19 + 0.1 * rng.float()),
  })

  tufts.filter(tuft => tuft.center.y < crown.radius * 0.55)
}
