import icons { Icon }
import ../state/playback

pub view PlayButton(controls: playback.controls, ...button) {
  <button class="play" on.click={controls.play_or_pause()} ...>
    if controls.is_playing {
      <Icon name={icons.pause}/>"Pause"
    } else {
      <Icon name={icons.play}/>"Play"
    }
  </button>
}
