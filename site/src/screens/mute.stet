import icons { Icon }
import ../speaker
import ../web_audio

pub view MuteButton() {
  if web_audio.cannot_play {
    <small role="alert">"This browser can’t play the flutes here."</small>
  } else if web_audio.failed_to_load {
    <small role="alert">"The sound couldn’t be loaded."</small>
  } else {
    <button
      class="icon"
      aria-label={if speaker.is_muted { "Turn sound on" } else { "Turn sound off" }}
      on.click={speaker.toggle_mute()}
    >
      <Icon name={if speaker.is_muted { icons.volume_x } else { icons.volume_2 }}/>
    </button>
  }
}
