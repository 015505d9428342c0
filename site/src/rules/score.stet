// Reads a recorded flight as music.
import ./flight { Frame, frame_ms }
import ./flutes { Flute, Kit }
import ./geometry { Vector }

pub data Span { from_ms: Int, to_ms: Int }

// The stretches of a flight in which one flute sounded.
pub fn spans_of(flute: Flute, kit: Kit, frames: [Frame]) -> List<Span> {
  var spans = List<Span>()
  for index, frame in frames {
    if kit.loudness(flute, frame.airspeed) == 0 { continue }
    ms = index * frame_ms
    from_ms = if spans.last()?.to_ms == ms { spans.pop()?.from_ms else ms } else { ms }
    spans.push(Span { from_ms, to_ms: ms + frame_ms })
  }

  spans
}

pub data Stroke { lead: Flute?, points: List<Vector> }

// The kite's whole path, cut wherever another flute took the lead.
pub fn strokes_of(kit: Kit, frames: [Frame]) -> List<Stroke> {
  var strokes = List<Stroke>()
  for frame in frames {
    lead = kit.lead(frame.airspeed)
    if not strokes.is_empty() {
      edit stroke = strokes[strokes.size - 1]
      stroke.points.push(frame.position)
      if stroke.lead == lead { continue }
    }

    strokes.push(Stroke { lead, points: [frame.position] })
  }

  strokes
}
