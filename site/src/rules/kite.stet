// How a kite moves. It always flies nose first, and the player turns it and works its line.
import math { pi }
import ./flutes { Airspeed }
import ./geometry { Vector, along, at, mix, turn_between }
import ./sky { Sky, kept_in_sight, middle, room_at }
import ./wind { Gust, Line, Pose, longest_line, shortest_line, steady_airspeed }

const turn_rate = 3.1       // This is in radians a second, at full rudder.
pub const reel_rate = 45.0  // This is in meters a second.
const airspeed_lost_in_turn = 70.0
const calm_airspeed = 150.0
const snag_ms = 1400

// These are the seconds that the rudder and the airspeed take to make most of a change.
const rudder_lag = 0.09
const airspeed_lag = 0.24

// A rudder of 1 is the tightest turn clockwise, and -1 the tightest the other way.
pub type Steering = rudder(F64) | toward(Vector)
pub data Controls { steering: Steering = :rudder(0.0), line: Line }

// A kite that's been caught by a tree hangs there for a while, and then climbs out of it.
pub type Footing = flying | snagged(ms_left: Int) | climbing_out

pub data Kite {
  position: Vector,
  heading: F64,
  line: F64,
  exact_airspeed: F64 = 0.0,
  rudder: F64 = 0.0,
  footing: Footing = :flying,
}

pub fn Kite.airspeed(self) -> Airspeed { @exact_airspeed.round().to_int_clamped(0, 3000) }

pub fn Kite.pose(self) -> Pose {
  Pose {
    line: @line.round().to_int_clamped(shortest_line, longest_line),
    dive: (100.0 * @heading.sin()).round().to_int_clamped(-100, 100),
  }
}

// How far across the picture a kite moves in a second. Even becalmed, it drifts.
pub fn pace_at(airspeed: F64) -> F64 { 50.0 + 0.115 * airspeed }

pub fn Kite.fly(edit self, ms: Int, controls: Controls, sky: Sky, gust: Gust) {
  seconds = F64(ms) / 1000.0
  @line += (F64(controls.line) - @line).clamp(-reel_rate * seconds, reel_rate * seconds)
  @exact_airspeed = ease(@exact_airspeed, @airspeed_wanted(sky, gust), seconds / airspeed_lag)
  if @footing is :snagged(_) { @swing_upright(seconds) } else { @move(seconds, controls.steering) }
  @footing = next_footing(@footing, ms, sky.has_tree_at(@position))
}

fn Kite.airspeed_wanted(self, sky: Sky, gust: Gust) -> F64 {
  if @footing is :snagged(_) { return 0.0 }
  if sky.is_calm_at(@position) { return calm_airspeed }
  F64(steady_airspeed(sky.wind, @pose(), gust: gust)) - airspeed_lost_in_turn * @rudder.abs()
}

fn Kite.move(edit self, seconds: F64, steering: Steering) {
  @rudder = ease(@rudder, @rudder_wanted(steering), seconds / rudder_lag)
  @heading += @rudder * turn_rate * seconds
  @position = kept_in_sight(@position + along(@heading) * (pace_at(@exact_airspeed) * seconds))
}

fn Kite.rudder_wanted(self, steering: Steering) -> F64 {
  // Climbing out ignores the player, who could otherwise fly through the tree unharmed.
  if @footing == :climbing_out { return @rudder_toward(@position + at(0.0, -100.0)) }
  if @is_leaving_sky() { return @rudder_toward(middle) }
  match steering {
    :rudder(amount) => amount.clamp(-1.0, 1.0)
    :toward(target) => @rudder_toward(target)
  }
}

fn Kite.is_leaving_sky(self) -> Bool {
  room = room_at(@position)
  room < 0.0 and room_at(@position + along(@heading)) < room + 0.2
}

fn Kite.rudder_toward(self, target: Vector) -> F64 {
  (1.8 * turn_between(@heading, (target - @position).heading())).clamp(-1.0, 1.0)
}

fn Kite.swing_upright(edit self, seconds: F64) {
  @rudder = 0.0
  @heading += ease(0.0, turn_between(@heading, -pi / 2.0), seconds / 0.3)
}

fn next_footing(footing: Footing, ms: Int, is_in_tree: Bool) -> Footing {
  match footing {
    :flying => if is_in_tree { :snagged(snag_ms) } else { :flying }
    :snagged(ms_left) => if ms_left > ms { :snagged(ms_left - ms) } else { :climbing_out }
    :climbing_out => if is_in_tree { :climbing_out } else { :flying }
  }
}

// Closes on a target by the same share in the same time, however that time is cut into steps.
fn ease(value: F64, target: F64, lags: F64) -> F64 { mix(target, value, (-lags).exp()) }
