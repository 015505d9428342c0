// Hangs a melody in the sky. Each note becomes a ribbon whose slope gives the airspeed that sounds
// it, and the ribbons are joined by turns that a kite can make.
import math { pi, tau }
import ./geometry { Vector, along, at }
import ./kite { pace_at, reel_rate }
import ./melody { Melody, Note }
import ./sky { Sky, middle, room_at }
import ./wind { Wind, steady_airspeed }

// A kite is on a ribbon while it's this close to the ribbon's center line.
pub const ribbon_reach = 50.0

pub const launch_point = at(800.0, 690.0)
pub const launch_heading = -pi / 2.0

const turn_radius = 70.0
const point_spacing = 22.0

// A straight run before each ribbon lets the airspeed settle.
const lead_in = 60.0

// A ribbon takes this much longer to fly than its note has to be held.
const spare_seconds = 1.0

// The approach is the way to this ribbon from the end of the one before.
pub data Ribbon { from: Vector, to: Vector, approach: List<Vector> }

pub fn Ribbon.touches(self, point: Vector) -> Bool {
  point.distance_to_segment(@from, @to) <= ribbon_reach
}

pub fn Ribbon.heading(self) -> F64 { (@to - @from).heading() }
pub fn Ribbon.point_at(self, share: F64) -> Vector { @from + (@to - @from) * share }

// The points that lead to the ribbon, and then along it.
pub fn Ribbon.route(self) -> List<Vector> {
  @approach + List.filled_by(21, step => @point_at(F64(step) / 20.0))
}

// The best place for one ribbon can leave no good way to the next, so this many layouts are kept.
const layouts_kept = 4

// The ribbons that have been placed so far.
data Layout { ribbons: List<Ribbon> = [], cost: Int = 0 }

// A route tries to keep this far from the edges of the sky, where the wind turns a kite off it.
pub const usual_margin = 12.0

pub fn lay_out(melody: Melody, sky: Sky, margin: F64 = usual_margin) -> List<Ribbon> {
  claim result.size == melody.notes.size

  var layouts: List<Layout> = [Layout {}]
  for index, note in melody.notes {
    invariant every layout in layouts { layout.ribbons.size == index }

    wish = wish_for(note, if index == 0 { none } else { melody.notes[index - 1] }, melody.wind)
    layouts = cheapest(layouts.flat_map(layout => layout.continuations(wish, sky, margin)))
  }

  layouts[0].ribbons
}

fn cheapest(take layouts: List<Layout>) -> List<Layout> {
  layouts.sort_by(layout => layout.cost)
  layouts.truncate(layouts_kept)
  layouts
}

// What a note asks of its ribbon, which may run either to the left or to the right.
data Wish { slope: F64, length: F64, least_approach: F64 }

fn wish_for(note: Note, before: Note?, wind: Wind) -> Wish {
  pace = pace_at(F64(steady_airspeed(wind, note.pose)))

  // It takes a player time to work the line, and to get ready at the start.
  seconds_needed =
    before.map(it => 0.8 + 1.5 * F64((note.pose.line - it.pose.line).abs()) / reel_rate)
  Wish {
    slope: (F64(note.pose.dive) / 100.0).asin(),
    length: pace * (F64(note.length.hold_ms) / 1000.0 + spare_seconds),
    least_approach: pace * (seconds_needed else 3.5),
  }
}

// The best few ways to add one more ribbon.
fn Layout.continuations(self, wish: Wish, sky: Sky, margin: F64) -> List<Layout> {
  claim every layout in result { layout.ribbons.size == @ribbons.size + 1 }

  start = match @ribbons.last() {
    some(last) => Path { end: last.to, heading: last.heading() }
    none => Path { end: launch_point + at(0.0, -50.0), heading: launch_heading }
  }

  neighbors = @ribbons[max(@ribbons.size - 2, 0)..]
  var priced = candidates(start, wish)
    .map(ribbon => (cost_of(ribbon, wish, neighbors, sky, margin).to_int_clamped(), ribbon))
  priced.sort_by(((cost, _)) => cost)
  priced.truncate(layouts_kept - 1)
  priced.map(((cost, ribbon)) => Layout { ribbons: @ribbons + [ribbon], cost: @cost + cost })
}

// Every approach is a turn, a straight run, and a second turn onto the ribbon.
fn candidates(start: Path, wish: Wish) -> List<Ribbon> {
  var found = List<Ribbon>()
  for eighths in -8..=8 {
    for run in [0.0, 110.0, 240.0, 420.0] {
      halfway = start.turned(F64(eighths) * pi / 8.0).continued(run)
      for heading in [wish.slope, pi - wish.slope] {
        clockwise = (heading - halfway.heading).floor_mod(tau)
        for turn in [clockwise, clockwise - tau] {
          if turn.abs() > 1.6 * pi { continue }
          path = halfway.turned(turn).continued(lead_in)
          found.push(Ribbon {
            from: path.end,
            to: path.end + along(heading) * wish.length,
            approach: path.points,
          })
        }
      }
    }
  }

  found
}

// A good ribbon comes soon, is safe to reach and to leave, and doesn't lie over its neighbors.
fn cost_of(ribbon: Ribbon, wish: Wish, neighbors: [Ribbon], sky: Sky, margin: F64) -> F64 {
  // Most candidates leave the sky altogether, and aren't worth measuring.
  overshoot = -min(room_at(ribbon.from), room_at(ribbon.to))
  if overshoot > 0.0 { return 1e9 + overshoot }

  distance = F64(ribbon.approach.size) * point_spacing
  body = Path { end: ribbon.from, heading: ribbon.heading() }.continued(wish.length)
  onward = Path { end: body.end, heading: body.heading }
  exit_danger = min(
    danger(onward.turned(1.3 * pi).points, sky, margin),
    danger(onward.turned(-1.3 * pi).points, sky, margin),
  )
  crowding = body.points.sum(point => {
    neighbors.sum(other => max(0.0, 110.0 - point.distance_to_segment(other.from, other.to)))
  })

  distance
    + 4.0 * max(0.0, wish.least_approach - distance)
    + 20.0 * danger(body.points, sky, margin)
    + 2.0 * (danger(ribbon.approach, sky, margin) + exit_danger)
    + 0.5 * crowding
    + 0.15 * ribbon.to.distance_to(middle)
}

// How far these points stray toward a tree, a calm pocket or the edge of the sky.
fn danger(points: [Vector], sky: Sky, margin: F64) -> F64 {
  points.sum(point => {
    depth = max(0.0, max(ribbon_reach - sky.clearance_at(point), margin - room_at(point)))
    depth * depth
  })
}

data Path { end: Vector, heading: F64, points: List<Vector> = [] }

fn Path.turned(self, angle: F64) -> Path { @extended(angle.abs() * turn_radius, angle) }
fn Path.continued(self, length: F64) -> Path { @extended(length, 0.0) }

fn Path.extended(self, length: F64, angle: F64) -> Path {
  var path = self
  steps = (length / point_spacing).ceil()
  for _ in 0..steps.to_int_clamped(0, 1000) {
    path.end += along(path.heading + angle / steps / 2.0) * (length / steps)
    path.heading += angle / steps
    path.points.push(path.end)
  }

  path
}
