// Makes all of the page's sound, a sample at a time. It knows nothing of the browser.
import random { Rng }
import ../rules/flight { Frame }
import ../rules/flutes { Airspeed, Flute, Kit }
import ../rules/piece { Outlook, Piece }
import ../rules/sky
import ./echo { Echo }
import ./join { Joiner, is_what_remains }
import ./voices { Pipe, Pluck }

// The air across a kite's flutes, at one time in its flight. The side is where the kite is, from -1
// on the left to 1.
pub data Breath {
  fitted: List<Flute>,
  airspeed: Airspeed,
  side: F64 = 0.0,
  clock_ms: Int = 0,
  // In a short piece, the note that's being played. The synthesizer joins each one to the next.
  note: Int? = none,
  // What's to come in that note, for each flute that's sounding.
  outlooks: List<Outlook> = [],
}

pub fn Breath.of(kit: Kit, frame: Frame, clock_ms: Int) -> Breath {
  claim result.airspeed == frame.airspeed and result.clock_ms == clock_ms
  claim every flute: Flute { Kit(result.fitted).carries(flute) == kit.carries(flute) }

  Breath {
    fitted: kit.fitted,
    airspeed: frame.airspeed,
    side: 2.0 * frame.position.x / sky.width - 1.0,
    clock_ms,
  }
}

pub fn Breath.in_piece(piece: Piece, ms: Int) -> Breath {
  // A whole flight has no joins, and sounds as it was recorded.
  claim if not piece.is_short {
    identical(result, Breath.of(piece.flown.tally.melody.kit, piece.flown.frame_at(ms), ms))
      and result.note is none
  }

  breath = Breath.of(piece.flown.tally.melody.kit, piece.frame_at(ms), ms)
  note = piece.note_at(ms) else return breath
  Breath { ..breath, note, outlooks: piece.outlooks_at(ms) }
}

// The breaths of a flight come at least this often, as FrameClock.tick claims. Any other change of
// time is a new flight, or a leap within a playback.
pub const longest_breath_gap_ms = 100

fn Breath.follows(self, earlier: Breath) -> Bool {
  0 <= @clock_ms - earlier.clock_ms <= longest_breath_gap_ms
}

// A breath changes in steps, which would click if they weren't smoothed over this long.
const glide_seconds = 0.025

// A wave that's cut off comes back to rest by this much a second, which takes a few milliseconds.
const settling_speed = 100.0

pub type Synth {
  rate: F64,
  breath: Breath,
  kit: Kit,
  is_blowing: Bool = false,
  // These three glide toward what the breath asks for.
  airspeed: F64 = 0.0,
  side: F64 = 0.0,
  level: F64 = 0.0,
  // The kite's latest sample, and what's left of the one at which it was last cut off.
  latest: F64 = 0.0,
  remnant: F64 = 0.0,
  pipes: List<Pipe>,
  joiner: Joiner,
  plucks: List<Pluck> = [],
  rng: Rng,
  rush: F64 = 0.0,
  left_echo: Echo,
  right_echo: Echo,
}
  // However long it has been running, it has the flutes of its latest breath and no others.
  claim @kit == Kit(@breath.fitted)

pub fn Synth.new(rate: F64) -> Synth {
  Synth {
    rate,
    breath: Breath { fitted: [], airspeed: 0 },
    kit: Kit([]),
    pipes: Flute.all.map(flute => Pipe(flute)),
    joiner: Joiner(),
    rng: random.new(1),
    left_echo: Echo(rate, 1.0),
    right_echo: Echo(rate, 1.07),
  }
}

// With none, the sound fades where it is. Gliding to or from still air would sound every flute on
// the way.
pub fn Synth.blow(edit self, breath: Breath?) {
  claim @is_blowing == (breath is not none)
  claim identical(@breath, breath else old @breath)

  // The breath is unbroken unless there's been a silence or a leap in time.
  spec latest = breath else old @breath
  spec is_unbroken = old @is_blowing and 0 <= latest.clock_ms - old @breath.clock_ms <= 100
  spec is_same_note = latest.note == old @breath.note

  // After a silence, a leap in time or a join, nothing is left of the airspeed before it.
  claim if breath is some(next) {
    identical(
      @airspeed,
      if is_unbroken and is_same_note { old @airspeed } else { F64(next.airspeed) },
    )
  }

  // A join doesn't cut the sound off, and nothing of one outlasts a silence or a leap.
  claim if breath is not none {
    if is_unbroken {
      identical(@level, old @level)
        and identical(@pipes, old @pipes)
        and (not is_same_note or identical(@joiner.fade, old @joiner.fade))
    } else {
      @joiner.is_idle()
    }
  }

  // Only a join begins a fade, which has the flutes and the airspeed from just before it.
  claim if @joiner.fade is some(fade) {
    if is_same_note {
      identical(@joiner.fade, old @joiner.fade)
    } else {
      fade.kit == Kit(old @breath.fitted)
        and fade.airspeed == (old @airspeed).round().to_int_clamped(0, 3000)
    }
  }

  if breath is some(next) {
    if not (@is_blowing and next.follows(@breath)) {
      @start_afresh(next.airspeed)
    } else if next.note != @breath.note {
      @joiner.join(@pipes, @kit, @smoothed_airspeed(), next.outlooks)
      @airspeed = F64(next.airspeed)
    } else {
      @joiner.look_ahead(next.outlooks)
    }

    @kit = Kit(next.fitted)
    @breath = next
  }

  @is_blowing = breath is not none
}

// Cuts off whatever was sounding, and fades in at this airspeed.
fn Synth.start_afresh(edit self, airspeed: Airspeed) {
  @airspeed = F64(airspeed)
  @remnant = @latest
  @level = 0.0
  @joiner = Joiner()
}

pub fn Synth.pluck(edit self, flute: Flute) { @plucks.push(Pluck(flute)) }

// The samples alternate between the left ear and the right.
pub fn Synth.fill(edit self, edit samples: [F32]) {
  claim identical(@breath, old @breath) and @is_blowing == old @is_blowing
  claim is_what_remains(@joiner.fade, old @joiner.fade)

  // A pipe is blown only by these two, whose claims say with what.
  claim never uses Pipe.blow except [Synth.kite_sample, Joiner.fade_out]

  for index in 0..samples.size / 2 {
    @glide()
    noise = 2.0 * @rng.float() - 1.0
    kite = @level * (@kite_sample(noise) + @joiner.fade_out(noise, @rate)) + @remnant
    @latest = kite
    var string = 0.0
    for edit pluck in @plucks { string += pluck.ring(@rate) }
    samples[2 * index] =
      limited(kite * (1.0 - 0.5 * @side) + string + @left_echo.answer(kite + string))
    samples[2 * index + 1] =
      limited(kite * (1.0 + 0.5 * @side) + string + @right_echo.answer(kite + string))
  }

  @plucks.retain(pluck => not pluck.has_faded())
}

fn Synth.glide(edit self) {
  share = 1.0 / (glide_seconds * @rate)
  @airspeed += share * (F64(@breath.airspeed) - @airspeed)
  @side += share * (@breath.side - @side)
  @level = (@level + (if @is_blowing { share } else { -share }) / 3.0).clamp(0.0, 1.0)
  @remnant -= @remnant.clamp(-settling_speed / @rate, settling_speed / @rate)
}

fn Synth.smoothed_airspeed(self) -> Airspeed { @airspeed.round().to_int_clamped(0, 3000) }

fn Synth.kite_sample(edit self, noise: F64) -> F64 {
  claim before Pipe.blow(_, kit, speed, _, _, _, _) {
    kit == Kit(old @breath.fitted) and speed == (old @airspeed).round().to_int_clamped(0, 3000)
  }

  // The wind itself is a rush of noise, which grows louder and brighter with speed.
  @rush += (600.0 + 2.0 * @airspeed) / @rate * (noise - @rush)
  rush = @rush * (0.02 + @joiner.rush_speed(@airspeed) / 16_000.0)
  @joiner.blow(edit @pipes, @kit, @smoothed_airspeed(), noise, @rate, rush)
}

// Rounds off a loud peak, so that no sample is ever clipped.
fn limited(sample: F64) -> F32 { F32(sample / (1.0 + sample * sample).sqrt()) }
