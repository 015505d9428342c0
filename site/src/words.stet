// A time on a stopwatch, which never rounds up.
pub fn minutes_and_seconds(ms: Int) -> Text { "{ms / 60_000}:{(ms / 1000 % 60).zero_pad(2)}" }

expect minutes_and_seconds(999) == "0:00"
expect minutes_and_seconds(65_000) == "1:05"
