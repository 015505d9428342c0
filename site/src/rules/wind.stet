// How the evening's wind and the way that a kite is flown make its airspeed.
import ./flutes { Airspeed, Flute }

// The wind near the ground, in centimeters a second.
pub type Wind = Int where 300 <= it <= 900

// A gust adds this much airspeed, or a lull takes it away.
pub const strongest_gust = 45
pub type Gust = Int where -strongest_gust <= it <= strongest_gust

// How many meters of line are out. A longer line lifts the kite into faster air.
pub const shortest_line = 20
pub const longest_line = 120
pub type Line = Int where shortest_line <= it <= longest_line

// The percentage of the kite's motion that's downward, which is negative in a climb.
pub type Dive = Int where -100 <= it <= 100

// Anything steeper would run out of sky before a note had been held.
pub const steepest_held = 70
const speed_per_dive = 3

pub data Pose { line: Line, dive: Dive }

// The airspeed that a kite settles at while it keeps a pose in open air.
pub fn steady_airspeed(wind: Wind, pose: Pose, gust: Gust = 0) -> Airspeed {
  max(0, level_airspeed(wind, pose.line) + speed_per_dive * pose.dive + gust)
}

fn level_airspeed(wind: Wind, line: Line) -> Int { wind * (960 + 7 * line) / 1000 }

// Whether a kite can keep this pose, and the flute then sounds through every gust and lull.
pub fn holds_note(wind: Wind, pose: Pose, flute: Flute) -> Bool {
  spec speaks_throughout = every gust: Gust {
    flute.slowest <= steady_airspeed(wind, pose, gust: gust) <= flute.fastest
  }

  claim result == (-steepest_held <= pose.dive <= steepest_held and speaks_throughout)

  pose.dive.abs() <= steepest_held
    and flute.speaks_at(steady_airspeed(wind, pose, gust: -strongest_gust))
    and flute.speaks_at(steady_airspeed(wind, pose, gust: strongest_gust))
}

pub spec fn can_hold(wind: Wind, flute: Flute) -> Bool {
  any line: Line {
    any dive: Dive { holds_note(wind, Pose { line, dive }, flute) }
  }
}

// The pose on this line that comes closest to the flute's sweet spot.
fn best_pose(wind: Wind, flute: Flute, line: Line) -> Pose {
  dive = (flute.sweet_spot() - level_airspeed(wind, line)) / speed_per_dive
  Pose { line, dive: dive.clamp(-steepest_held, steepest_held) }
}

// Ribbons ask for round lengths of line, which are easy to read and to set.
const round_lines: List<Line> = [20, 30, 40, 50, 60, 70, 80, 90, 100, 110, 120]

// A way to hold the flute's note, or none if it's out of reach in this wind. It keeps near the line
// that's given, unless that would leave the note off center.
pub fn pose_for(wind: Wind, flute: Flute, near: Line) -> Pose? {
  claim if result is some(pose) { holds_note(wind, pose, flute) }
  claim (result is not none) == can_hold(wind, flute)

  poses = round_lines.map(line => best_pose(wind, flute, line))
  poses.filter(pose => holds_note(wind, pose, flute)).min_by(pose => {
    off_center = (steady_airspeed(wind, pose) - flute.sweet_spot()).abs()
    (off_center / 25, (pose.line - near).abs())
  })
}

pub type Reach = within | needs_more_wind | needs_less_wind

pub fn reach(wind: Wind, flute: Flute) -> Reach {
  claim (result == :within) == can_hold(wind, flute)

  if pose_for(wind, flute, shortest_line) is not none { return :within }
  is_too_slow = level_airspeed(wind, longest_line) < flute.sweet_spot()
  if is_too_slow { :needs_more_wind } else { :needs_less_wind }
}

pub proof fn four_flutes_are_in_reach(wind: Wind) {
  require 450 <= wind <= 850
  claim can_hold(wind, :xang) and can_hold(wind, :xe) and can_hold(wind, :cong)
  claim can_hold(wind, :xu) or can_hold(wind, :u)

  is_held_at_an_end(wind, :xang)
  is_held_at_an_end(wind, :xe)
  is_held_at_an_end(wind, :cong)
  if wind <= 800 { is_held_at_an_end(wind, :xu) } else { is_held_at_an_end(wind, :u) }
}

pub proof fn three_flutes_are_in_reach(wind: Wind) {
  require 430 <= wind <= 850
  claim can_hold(wind, :xang) and can_hold(wind, :xe)
  claim can_hold(wind, :xu) or can_hold(wind, :cong)

  is_held_at_an_end(wind, :xang)
  is_held_at_an_end(wind, :xe)
  if wind <= 800 { is_held_at_an_end(wind, :xu) } else { is_held_at_an_end(wind, :cong) }
}

proof fn is_held_at_an_end(wind: Wind, flute: Flute) {
  require holds_note(wind, best_pose(wind, flute, shortest_line), flute)
    or holds_note(wind, best_pose(wind, flute, longest_line), flute)
  claim can_hold(wind, flute)
}

// The round length of line on which level flight is closest to this airspeed.
pub fn line_for(wind: Wind, airspeed: Int) -> Line {
  round_lines.min_by(line => (level_airspeed(wind, line) - airspeed).abs()) else shortest_line
}
