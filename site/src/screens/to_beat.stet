// The time that the chosen course has to be flown in, to light the third lantern.
import ../plan
import ../words { minutes_and_seconds }

pub view TimeToBeat() {
  <span class="to-beat">"Time to beat " <b>{minutes_and_seconds(plan.to_beat_ms)}</b></span>
}
