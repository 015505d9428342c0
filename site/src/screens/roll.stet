// A flight as a piano roll. Each flute has a row, and a credited note is a bright block on it.
import ../rules/flight { Flight }
import ../rules/flutes { Flute }
import ../rules/score { spans_of }

// The highest flute is at the top, and the drones are at the bottom.
pub view Roll(flown: Flight, children: view()) {
  <div class="roll">
    for flute in flown.tally.melody.kit.fitted.reversed() + [Flute.mother, Flute.father]
        key flute.name {
      <span class="name flute-{flute.name}">{flute.label}</span>
      <Row flown={flown} flute={flute}/>
    }
    <div class="overlay">children()</div>
  </div>
}

// The drawing's units are milliseconds.
view Row(flown: Flight, flute: Flute) {
  live spans = spans_of(flute, flown.tally.melody.kit, flown.frames)
  live credits =
    flown.tally.credits.filter(credit => flown.tally.melody.notes[credit.note].flute == flute)

  <svg
    class="lane flute-{flute.name}"
    viewBox="0 0 {max(flown.tally.clock_ms, 1)} 10"
    preserveAspectRatio="none"
    role="img"
    aria-label="{flute.label} sounded {@spans.size.with_noun("time", "times")}"
  >
    for span in @spans key span.from_ms {
      <rect class="span" x={span.from_ms} width={span.to_ms - span.from_ms} y="3" height="4"/>
    }
    for credit in @credits key credit.note {
      <rect
        class="credit"
        x={credit.from_ms}
        width={credit.to_ms - credit.from_ms}
        y="0.5"
        height="9"
      />
    }
  </svg>
}
