// The melody in the sky: silk ribbons for the next three notes, and a star for each that's been
// won.
import math { pi }
import ../rules/course { Ribbon, ribbon_reach }
import ../rules/geometry { Vector, along }
import ../rules/melody { Note }
import ./shapes { line_through, placed, turned }

const ribbons_shown = 3

pub view Ribbons(ribbons: [Ribbon], notes: [Note], credited: Int, clock_ms: Int) {
  for index, ribbon in ribbons key index {
    note = notes.get(index) else continue
    turn = index - credited
    <g class="flute-{note.flute.name}">
      if turn < 0 { <Star place={ribbon.point_at(0.6)}/> }
      if -1 <= turn < ribbons_shown {
        <g class="ribbon" class.won={turn < 0} class.due={turn == 0} class.next={turn == 1}>
          <Silk
            ribbon={ribbon}
            label={note.flute.label}
            phase={F64(clock_ms) / 260.0 + F64(index)}
          />
        </g>
      }
    </g>
  }
}

view Silk(ribbon: Ribbon, label: Str, phase: F64) {
  live shape = silk_outline(ribbon, phase)

  <path class="approach" d={line_through(ribbon.approach)}/>
  <path class="lane" d={line_through([ribbon.from, ribbon.to])} stroke-width={2.0 * ribbon_reach}/>
  <path class="silk" d={@shape}/>
  for index, share in [0.3, 0.55, 0.8] key index {
    <path
      class="arrow"
      transform="{placed(ribbon.point_at(share))} {turned(ribbon.heading())}"
      d="M-4-6l7 6l-7 6"
    />
  }
  <g class="tag" transform={placed(ribbon.from)}>
    <circle r="27"/>
    <text y="6">{label}</text>
  </g>
}

// A band that flutters and twists as a wave runs along it, and comes to a point.
fn silk_outline(ribbon: Ribbon, phase: F64) -> Text {
  across = along(ribbon.heading() + pi / 2.0)
  length = ribbon.from.distance_to(ribbon.to)
  var one_edge = List<Vector>(), other_edge = List<Vector>()
  for step in 0..=32 {
    share = F64(step) / 32.0
    wave = share * length / 38.0 - phase
    middle = ribbon.point_at(share) + across * (6.0 * share.sqrt() * wave.sin())
    half_width = (13.0 + 4.0 * (wave * 0.7).cos()) * min(1.0, 6.0 * (1.0 - share)).sqrt()
    one_edge.push(middle + across * half_width)
    other_edge.push(middle - across * half_width)
  }

  line_through(one_edge + other_edge.reversed()) + "Z"
}

view Star(place: Vector) {
  <g transform={placed(place)}>
    <circle class="burst" r="90"/>
    <path class="star" d="M0-11Q1-1 11 0Q1 1 0 11Q-1 1-11 0Q-1-1 0-11Z"/>
  </g>
}
