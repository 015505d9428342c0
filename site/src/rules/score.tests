import ./flutes { Airspeed }
import ./geometry { at }

const kit = Kit([:ho, :xu])

fn frames_at(airspeeds: [Airspeed]) -> List<Frame> {
  List.filled_by(airspeeds.size, index => Frame {
    position: at(F64(index), 0.0),
    heading: 0.0,
    line: 60.0,
    airspeed: airspeeds[index],
  })
}

test "a flute has one span for each time that it sounds" {
  frames = frames_at([0, 500, 560, 700, 500])
  expect spans_of(:ho, kit, frames)
    == [Span { from_ms: 40, to_ms: 120 }, Span { from_ms: 160, to_ms: 200 }]
  expect spans_of(:xu, kit, frames) == [Span { from_ms: 80, to_ms: 160 }]
  expect spans_of(:xang, kit, frames).is_empty()
}

test "the spans cover just the frames in a flute's range" (airspeeds: List<Airspeed>) {
  spans = spans_of(:mother, kit, frames_at(airspeeds))
  for index, airspeed in airspeeds {
    expect spans.any(span => span.from_ms <= index * 40 < span.to_ms) == (260 <= airspeed <= 1000)
  }
}

test "each stroke begins where the one before it ended" {
  strokes = strokes_of(kit, frames_at([0, 500, 560, 700, 700]))
  expect strokes.map(stroke => stroke.lead) == [none, :ho, :xu]
  expect strokes.map(stroke => stroke.points.map(point => point.x))
    == [[0.0, 1.0], [1.0, 2.0, 3.0], [3.0, 4.0]]
}
