// Counts the time between the screen's frames, in the whole milliseconds that the rules use.
import ./music/synth { longest_breath_gap_ms }

// A longer gap is a stall, and the game shouldn't leap ahead after one.
const longest_frame_ms = 100

pub type FrameClock { last_ms: Int? = none }

pub fn FrameClock.new() -> FrameClock { FrameClock {} }

pub fn FrameClock.tick(edit self, frame_time: F64) -> Int {
  // Each frame sends the synthesizer a breath, so it would hear a longer one as a leap in time.
  claim 0 <= result <= longest_breath_gap_ms

  now = frame_time.to_int_clamped(0, 1 << 52)
  gap = now - (@last_ms else now)
  @last_ms = now
  gap.clamp(0, longest_frame_ms)
}

test "fractions of a millisecond add up, and a stall is cut short" {
  var clock = FrameClock()
  expect [500.0, 516.7, 533.4, 550.1, 9000.0].map(time => clock.tick(time)) == [0, 16, 17, 17, 100]
}
