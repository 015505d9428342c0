// What the page asks of its loudspeaker. It's a port so that a test can hear what's played.
import storage
import ./music/synth { Breath }
import ./rules/flutes { Flute }

pub port Loudspeaker {
  // A browser allows sound only after a click or a key press, and may suspend it at any time. So
  // call this from every handler that starts a sound.
  wake()

  // Waits until a wake has brought the sound or failed to. A pluck that comes sooner is missed, and
  // is never played late.
  warm_up() within 3s
  blow(breath: Breath?)
  pluck(flute: Flute)
}

live muting = storage.slot("muted", false)
pub live is_muted = @muting.value

pub fn toggle_mute() {
  @muting.set(not @is_muted)
  if not @is_muted { Loudspeaker.wake() }
}

pub fn pluck(flute: Flute) {
  if not @is_muted { Loudspeaker.pluck(flute) }
}

// Gives a flute's pitch on the string, for a press that may be the first to make a sound.
pub action sample(flute: Flute) {
  restart if running

  Loudspeaker.wake()
  _ = await Loudspeaker.warm_up()
  pluck(flute)
}
