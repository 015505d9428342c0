// The layout only proposes a course. It's offered to a player once the pilot has flown it.
import ./course { usual_margin }
import ./flight { Flight }
import ./melody { Melody }
import ./pilot { fly_through }
import ./sky { Sky }

// About one layout in a thousand strays past the edge of the sky, where the wind turns the kite
// into a tree or away from a ribbon. So each new try keeps further in. That also gives a new route,
// which often gets around a tree or a calm that the last one had to leave out.
const margins = [usual_margin, 36.0, 60.0, 84.0]

// A flight that's ready to launch, and the same flight as the pilot flew it.
pub type Rehearsal { pub readonly fresh: Flight, pub readonly example: Flight }
  claim @fresh.tally.clock_ms == 0 and @fresh.tally.credits.is_empty() and @fresh.mishaps == 0
  claim @example.has_course_of(@fresh)
  // Nobody is offered a course on which a note can't be had, or a tree or a calm can't be missed.
  claim @example.tally.credits.size == @fresh.tally.melody.notes.size > 0
  claim @example.mishaps == 0

fn Rehearsal.obstacle_count(self) -> Int { @fresh.sky.obstacle_count() }

pub fn rehearse(melody: Melody, sky: Sky) -> Rehearsal? {
  claim if result is some(found) { found.fresh.tally.melody == melody }

  // If she can fly any layout then a course is offered, and with no fewer trees and calms.
  claim every margin in margins {
    if try_layout(melody, sky, margin) is some(other) {
      result is some(found) and found.obstacle_count() >= other.obstacle_count()
    }
  }

  var best: Rehearsal? = none
  for margin in margins {
    found = try_layout(melody, sky, margin) else continue
    if found.obstacle_count() == sky.obstacle_count() { return found }
    if best is some(earlier) and earlier.obstacle_count() >= found.obstacle_count() { continue }
    best = found
  }

  best
}

fn try_layout(melody: Melody, sky: Sky, margin: F64) -> Rehearsal? {
  claim if result is some(found) { found.fresh.tally.melody == melody }
  claim if result is some(found) { found.obstacle_count() <= sky.obstacle_count() }

  fresh = Flight(melody, sky, margin: margin)
  example = fly_through(fresh)
  if example.tally.is_complete() and example.mishaps == 0 { return Rehearsal { fresh, example } }
  none
}
