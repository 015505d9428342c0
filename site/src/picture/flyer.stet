// The kite, its trail, and the child on a buffalo who holds its line.
import math { pi }
import ../rules/flight { Flight, Frame, frame_ms }
import ../rules/flutes { Kit }
import ../rules/geometry { Vector, at }
import ../rules/score { strokes_of }
import ./shapes { line_through, pair, placed, turned }

const hand = at(812.0, 716.0)
const trail_pieces = 22

pub view Child() {
  <g class="child" transform="translate(795 788)">
    // The buffalo has a body and legs, a head, and a pair of horns.
    <path d="M-36-30q4-11 22-10q16 2 28-2q12-1 17 6l-2 18l-4 5l1 15h-6l-3-13l-3 13h-5v-13q-14 3-27-1l-2 14h-5l-2-12l-3 12h-5l-1-18q-2-6 0-14Z"/>
    <path d="M26-38q12-3 17 3l9 12q1 6-6 6l-20-5Z"/>
    <path class="limb" d="M39-36q-15-3-15-15M41-37q7-6 2-16M-36-30q-7 8-5 20"/>
    // The child has a body, a conical hat, and an arm that reaches up.
    <path d="M-12-38l3-19q5-4 10 0l2 19Z"/>
    <circle cx="-4" cy="-63" r="5"/>
    <path d="M-19-63l13-13l16 10Z"/>
    <path class="limb" d="M-1-55l10-6l8-11"/>
  </g>
}

// The ring fills as the note that's due is held.
pub view Kite(frame: Frame, kit: Kit, held_share: F64) {
  // The line sags when the air is slack, and the kite looks smaller when it's far away.
  live sag = at(0.0, hand.distance_to(frame.position) * 90.0 / (F64(frame.airspeed) + 350.0))
  live size = 1.3 - frame.line / 260.0

  <path
    class="line"
    d="M{pair(hand)}Q{pair((hand + frame.position) / 2.0 + @sag)} {pair(frame.position)}"
  />
  <g
    class="kite flute-{kit.lead(frame.airspeed)?.name else "none"}"
    transform={placed(frame.position)}
  >
    if held_share > 0.0 {
      <circle
        class="hold"
        r="62"
        pathLength="100"
        stroke-dasharray="{(held_share * 100.0).to_fixed(0)} 100"
      />
    }
    <g transform="{turned(frame.heading + pi / 2.0)} scale({@size.to_fixed(3)})">
      <path class="tail" d="M0 10C-20 20-17 40-7 38Q0 36 0 24Q0 36 7 38C17 40 20 20 0 10Z"/>
      <path class="wing" d="M-52 8Q-30-16 0-16T52 8Q26 15 0 15T-52 8Z"/>
      <circle class="emblem" r="7"/>
      <path class="spar" d="M0-20V22M-50 7Q0-9 50 7"/>
      for index, flute in kit.fitted key flute.name {
        length = 34.0 - 5.0 * F64(index)
        <rect
          class="pipe flute-{flute.name}"
          class.sounding={kit.loudness(flute, frame.airspeed) > 0}
          x={-length / 2.0}
          y={-20.0 - 4.4 * F64(index)}
          width={length}
          height="4"
          rx="2"
        />
      }
    </g>
  </g>
}

// The trail takes the color of the flute that was leading at each point.
pub view Trail(flown: Flight, clock_ms: Int, head: Vector) {
  <g class="trail">
    for age in 0..trail_pieces {
      newer = flown.frame_at(clock_ms - age * 2 * frame_ms)
      older = flown.frame_at(clock_ms - (age + 1) * 2 * frame_ms)
      freshness = 1.0 - F64(age) / F64(trail_pieces)
      <path
        class="flute-{flown.tally.melody.kit.lead(newer.airspeed)?.name else "none"}"
        d={line_through([if age == 0 { head } else { newer.position }, older.position])}
        stroke-width={1.0 + 8.0 * freshness}
        opacity={0.8 * freshness}
      />
    }
  </g>
}

// The whole flight at once, as a long exposure would show it.
pub view WholePath(flown: Flight) {
  <g class="trail whole-path">
    for index, stroke in strokes_of(flown.tally.melody.kit, flown.frames) key index {
      <path class="flute-{stroke.lead?.name else "none"}" d={line_through(stroke.points)}/>
    }
  </g>
}
