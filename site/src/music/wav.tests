import ../rules/helpers as flights
import ../rules/pilot { fly_through }
import ./helpers { loudest_flute, strength }

// A fifth of a second of the left channel, from this time on.
fn excerpt(file: [u8], from_ms: Int) -> List<F64> {
  List.filled_by(4800, index => {
    word = file.le16(44 + 4 * (from_ms * 24 + index)) else panic("the file is too short")
    F64(i16.wrap(word)) / 32_768.0
  })
}

test "the file has each note of the tune when it was held, and its pluck just after" {
  flown = fly_through(flights.launch(:breeze))
  file = record(flown)
  expect file.starts_with("RIFF") and file.le32(4) == u32(file.size - 8)
  expect file.le16(22) == 2 and file.le32(24) == 24_000 and file.le32(40) == u32(file.size - 44)

  heard = flown.tally.credits.filter_map(
    credit => loudest_flute(excerpt(file, credit.to_ms - 250), 24_000.0)
  )
  expect heard == [:xu, :xang, :xe, :xang, :xang, :xu, :ho]

  first_ms = flown.tally.credits[0].to_ms
  expect strength(excerpt(file, first_ms + 200), 587.3, 24_000.0)
    > 2.0 * strength(excerpt(file, first_ms - 250), 587.3, 24_000.0)
}
