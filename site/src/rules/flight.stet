// A whole flight: the kite, the notes that it has earned, and a recording of where it went.
import ./course { Ribbon }
import ./flutes { Airspeed, Flute }
import ./geometry { Vector, mix }
import ./kite { Controls, Kite }
import ./melody { Melody }
import ./sky { Sky }
import ./tally { StepMs, Tally, longest_step_ms }
import ./wind { Line }

// It's too dark to fly after five minutes, which also bounds the recording.
pub const nightfall_ms = 300_000

// The kite flies on after the last note, to let it ring.
const coda_ms = 2400
pub const frame_ms = 40

pub data Frame { position: Vector, heading: F64, line: F64, airspeed: Airspeed }

pub type Flight {
  pub readonly sky: Sky,
  pub readonly ribbons: List<Ribbon>,
  pub readonly tally: Tally,
  pub readonly kite: Kite,
  // There's one for each `frame_ms` of the flight, beginning with the launch.
  pub readonly frames: List<Frame>,
  // How many times the kite has met a tree or a calm pocket.
  pub readonly mishaps: Int = 0,
}
  claim @ribbons.size == @tally.melody.notes.size
  // The kite flies in the wind that its melody was arranged for.
  claim @sky.wind == @tally.melody.wind
  claim @frames.size == 1 + @tally.clock_ms / frame_ms
  // The recording never has a note being won, or held, in silence or away from its ribbon.
  claim every credit in @tally.credits { @shows_note(credit.note, credit.from_ms, credit.to_ms) }
  claim @shows_note(@tally.credits.size, @tally.clock_ms - @tally.held_ms(), @tally.clock_ms)

// Whether each frame after the first of these times, up to the second, has this note being played.
spec fn Flight.shows_note(self, note: Int, from_ms: Int, to_ms: Int) -> Bool {
  every index, frame in @frames {
    if from_ms < index * frame_ms <= to_ms {
      note < @ribbons.size
        and @ribbons[note].touches(frame.position)
        and @tally.melody.kit.loudness(@tally.melody.notes[note].flute, frame.airspeed) > 0
    }
  }
}

pub fn Flight.new(take melody: Melody, sky: Sky, margin: F64 = course.usual_margin) -> Flight {
  claim result.tally.melody == melody
  claim result.tally.clock_ms == 0 and result.tally.credits.is_empty() and result.mishaps == 0

  ribbons = course.lay_out(melody, sky, margin: margin)

  // Now and then the layout finds no way around an obstacle, and it's the obstacle that gives way.
  cleared = Sky { ..sky.cleared_for(ribbons.flat_map(ribbon => ribbon.route())), wind: melody.wind }
  line = F64(melody.notes.first()?.pose.line else 60)
  kite = Kite { position: course.launch_point, heading: course.launch_heading, line }
  Flight { ribbons, sky: cleared, tally: Tally(melody), frames: [frame_of(kite)], kite }
}

fn frame_of(kite: Kite) -> Frame {
  Frame {
    position: kite.position,
    heading: kite.heading,
    line: kite.line,
    airspeed: kite.airspeed(),
  }
}

pub fn Flight.now(self) -> Frame { frame_of(@kite) }
pub fn Flight.is_free(self) -> Bool { @ribbons.is_empty() }
pub fn Flight.due_ribbon(self) -> read Ribbon? { @ribbons.get(@tally.credits.size) }
pub fn Flight.line_wanted(self) -> Line? { @tally.due()?.pose.line }

pub fn Flight.is_on_ribbon(self) -> Bool {
  @due_ribbon() is some(ribbon) and ribbon.touches(@kite.position)
}

// When the last note was credited, if it has been.
pub fn Flight.finished_ms(self) -> Int? {
  if @tally.is_complete() { @tally.credits.last()?.to_ms } else { none }
}

pub fn Flight.is_over(self) -> Bool {
  // A player who has a note left to win, or is flying freely, gets the whole five minutes.
  claim if @tally.credits.size < @tally.melody.notes.size or @tally.melody.notes.is_empty() {
    result == (@tally.clock_ms >= 5 * 60 * 1000)
  }

  @tally.clock_ms >= (@finished_ms().map(ms => ms + coda_ms) else nightfall_ms)
}

pub spec fn Flight.has_course_of(self, other: Flight) -> Bool {
  identical(@ribbons, other.ribbons)
    and identical(@sky, other.sky)
    and @tally.melody == other.tally.melody
}

pub fn Flight.advance(edit self, ms: Int, controls: Controls) {
  claim @has_course_of(old self)
  claim every index, credit in old @tally.credits { @tally.credits.get(index) == credit }

  // No time is added, and none is lost until the flight is over.
  claim 0 <= @tally.clock_ms - old @tally.clock_ms <= max(ms, 0)
  claim @tally.clock_ms - old @tally.clock_ms >= ms or @is_over()

  var ms_left = ms
  while ms_left > 0 and not @is_over() {
    invariant @tally.clock_ms + ms_left == old @tally.clock_ms + ms

    // A step never runs past the time of the next frame.
    step_ms = min(min(ms_left, longest_step_ms), frame_ms - @tally.clock_ms % frame_ms)
    @step(step_ms, controls)
    ms_left -= step_ms
  }
}

fn Flight.step(edit self, ms: StepMs, controls: Controls) {
  proved require @tally.clock_ms % frame_ms + ms <= frame_ms

  // A note is held or credited only while the kite is on its ribbon, with its flute sounding.
  claim if @tally.held_ms() > 0 or @tally.credits.size > old @tally.credits.size {
    @plays_note(old @tally.credits.size)
  }

  // And whenever it is, the whole step counts.
  claim if old @tally.credits.size < @ribbons.size and @plays_note(old @tally.credits.size) {
    @tally.held_ms() == old @tally.held_ms() + ms or @tally.credits.size > old @tally.credits.size
  }

  was_in_trouble = @is_in_trouble()
  @kite.fly(ms, controls, @sky, @sky.gust_at(@tally.clock_ms))
  if @is_in_trouble() and not was_in_trouble and not @tally.is_complete() { @mishaps += 1 }
  @tally.listen(ms, @kite.airspeed(), @is_on_ribbon())
  if @tally.clock_ms % frame_ms == 0 { @frames.push(frame_of(@kite)) }
}

spec fn Flight.plays_note(self, index: Int) -> Bool {
  @ribbons[index].touches(@kite.position)
    and @tally.melody.kit.loudness(@tally.melody.notes[index].flute, @kite.airspeed()) > 0
}

fn Flight.is_in_trouble(self) -> Bool {
  @kite.footing != :flying or @sky.is_calm_at(@kite.position)
}

// Where the kite was at any time, which is worked out from the frames on either side.
pub fn Flight.frame_at(self, ms: Int) -> Frame {
  index = (ms / frame_ms).clamp(0, @frames.size - 1)
  (before, after) = (@frames[index], @frames[min(index + 1, @frames.size - 1)])
  share = (F64(ms - index * frame_ms) / F64(frame_ms)).clamp(0.0, 1.0)
  Frame {
    position: before.position + (after.position - before.position) * share,
    heading: mix(before.heading, after.heading, share),
    line: mix(before.line, after.line, share),
    airspeed: mix(F64(before.airspeed), F64(after.airspeed), share).round().to_int_clamped(0, 3000),
  }
}

pub fn Flight.credited_by(self, ms: Int) -> Int {
  @tally.credits.count(credit => credit.to_ms <= ms)
}

// The notes that were credited after the first of these times, up to and including the second.
pub fn Flight.credited_between(self, from_ms: Int, to_ms: Int) -> List<Flute> {
  credits = @tally.credits.filter(credit => from_ms < credit.to_ms <= to_ms)
  credits.map(credit => @tally.melody.notes[credit.note].flute)
}
