// One evening's air, and what stands in it.
import ./geometry { Circle, Vector, at }
import ./wind { Gust, Wind, strongest_gust }

pub const width = 1600.0
pub const height = 900.0

// Beyond these edges the wind turns a kite back.
const left = 110.0
const right = 1490.0
const top = 140.0
const bottom = 660.0
pub const middle = at((left + right) / 2.0, (top + bottom) / 2.0)

pub type Species = banyan | kapok | palm

// Only a tree's crown can catch a kite.
pub data Tree { species: Species, crown: Circle }

pub data Sky { wind: Wind, gustiness: F64 = 0.0, trees: List<Tree> = [], calms: List<Circle> = [] }

pub fn Sky.obstacle_count(self) -> Int { @trees.size + @calms.size }

// Gusts follow the clock, so that everyone flies an evening in the same air.
pub fn Sky.gust_at(self, clock_ms: Int) -> Gust {
  seconds = F64(clock_ms) / 1000.0
  swell = 0.6 * (seconds * 0.9).sin() + 0.4 * (seconds * 2.3).sin()
  (swell * @gustiness * F64(strongest_gust)).to_int_clamped(-strongest_gust, strongest_gust)
}

pub fn Sky.is_calm_at(self, point: Vector) -> Bool { @calms.any(calm => calm.gap_to(point) < 0.0) }

pub fn Sky.has_tree_at(self, point: Vector) -> Bool {
  @trees.any(tree => tree.crown.gap_to(point) < 0.0)
}

// How far a point is inside the sky's edges. It's negative beyond them.
pub fn room_at(point: Vector) -> F64 {
  min(min(point.x - left, right - point.x), min(point.y - top, bottom - point.y))
}

// How far a point is from the nearest tree or calm pocket. It's negative inside one.
pub fn Sky.clearance_at(self, point: Vector) -> F64 {
  var nearest = width
  for tree in @trees { nearest = min(nearest, tree.crown.gap_to(point)) }
  for calm in @calms { nearest = min(nearest, calm.gap_to(point)) }
  nearest
}

// The same sky, without any tree or calm pocket that's in the way of this route.
pub fn Sky.cleared_for(self, route: [Vector]) -> Sky {
  Sky {
    ..self,
    trees: @trees.filter(tree => is_clear_of(tree.crown, route)),
    calms: @calms.filter(calm => is_clear_of(calm, route)),
  }
}

fn is_clear_of(circle: Circle, route: [Vector]) -> Bool {
  route.all(point => circle.gap_to(point) > 18.0)
}

// The nearest point that a kite can get to. It has a little way past the edges in which to turn.
pub fn kept_in_sight(point: Vector) -> Vector {
  at(point.x.clamp(left - 70.0, right + 70.0), point.y.clamp(top - 70.0, bottom + 50.0))
}
