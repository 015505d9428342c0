import icons { Icon }
import ../speaker
import ../web_audio

pub view MuteButton() {
  if web_audio.trouble is some(trouble) {
    <small role="alert">
      match trouble {
        :cannot_play => "This browser can’t play the flutes here."
        :not_loaded => "The sound couldn’t be loaded."
      }
    </small>
  } else {
    <button
      class="icon"
      aria-label={if speaker.is_muted { "Turn sound on" } else { "Turn sound off" }}
      on.click={speaker.toggle_mute()}
    >
      <Icon name={if speaker.is_muted { icons.volume_x } else { icons.volume_2 }}/>
    </button>
  }
}
