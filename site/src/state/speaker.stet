// The page's sound goes through this port, so that a test can listen to it.
import browser
import ../rules/narration { Part }
import ./notices
import ./recordings

pub port Speaker {
  // It holds one narration at a time, so unload that before loading another.
  load(key: Str, parts: [Part]) within forever -> loaded | missing
  unload()
  play(from: Int)
  pause()
  position() -> Int
}

var loaded: (HTMLAudioElement, ObjectUrl)? = none

pub data BrowserSpeaker {}

pub BrowserSpeaker is Speaker {
  fn load(self, key: Str, parts: [Part]) -> Speaker.load {
    file = await recordings.assemble(key, parts, "sound.wav") else return :missing
    address = URL.create_object_url(file)
    audio = document.create_element("audio")
    audio.src = address
    speaker.loaded = (audio, address)
    :loaded
  }

  fn unload(self) {
    (audio, address) = speaker.loaded.take() else return
    audio.pause()
    audio.remove_attribute("src")
    audio.load()
    URL.revoke_object_url(address)
  }

  fn play(self, from: Int) {
    (audio, _) = speaker.loaded else return
    audio.current_time = F64(from) / 1000.0

    // An element that's played at its end goes back to the beginning.
    if F64(from) / 1000.0 >= audio.duration { return }
    start(audio)
  }

  fn pause(self) {
    if speaker.loaded is some((audio, _)) { audio.pause() }
  }

  fn position(self) -> Int {
    (audio, _) = speaker.loaded else return 0
    (audio.current_time * 1000.0).round().to_int() else panic("a file's times are finite")
  }
}

action start(audio: HTMLAudioElement) {
  restart if running

  await audio.play() catch error {
    // A pause aborts a sound that hasn't begun.
    if error.name != "AbortError" {
      notices.show_error("The browser wouldn't play the sound.", :short)
    }
  }
}
