// A piece as a piano roll. Each flute has a row, and a credited note is a bright block on it.
import ../rules/flight { Frame }
import ../rules/flutes { Flute }
import ../rules/piece { Piece }
import ../rules/score { spans_of }

// The highest flute is at the top, and the drones are at the bottom.
pub view Roll(piece: Piece, children: view()) {
  live frames = piece.frames()

  <div class="roll" class.short={piece.is_short}>
    for flute in piece.flown.tally.melody.kit.fitted.reversed() + [Flute.mother, Flute.father]
        key flute.name {
      <span class="name flute-{flute.name}">{flute.label}</span>
      <Row piece={piece} frames={@frames} flute={flute}/>
    }
    <div class="overlay">children()</div>
  </div>
}

// The drawing's units are milliseconds.
view Row(piece: Piece, frames: [Frame], flute: Flute) {
  live spans = spans_of(flute, piece.flown.tally.melody.kit, frames)
  live credits =
    piece.credits.filter(credit => piece.flown.tally.melody.notes[credit.note].flute == flute)

  <svg
    class="lane flute-{flute.name}"
    viewBox="0 0 {max(piece.length_ms, 1)} 10"
    preserveAspectRatio="none"
    role="img"
    aria-label="{flute.label} sounded {@spans.size.with_noun("time", "times")}"
  >
    for span in @spans key span.from_ms {
      <rect class="span" x={span.from_ms} width={span.to_ms - span.from_ms} y="3" height="4"/>
    }
    for credit in @credits key credit.note {
      <rect
        class="credit"
        x={credit.from_ms}
        width={credit.to_ms - credit.from_ms}
        y="0.5"
        height="9"
      />
    }
  </svg>
}
