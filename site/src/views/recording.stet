// The panel in which a language's recording is attached, heard and marked.
import icons { Icon }
import uploads
import ../rules/edition { Edition }
import ../rules/language { Audio }
import ../rules/times { clock }
import ../state/project
import ../state/recordings
import ./remove_button { RemoveButton }
import ./waveform { Waveform }

pub view Recording(edition: Edition) {
  language = edition.language

  <section class="panel recording">
    <div class="row">
      <h3>"Recording"</h3>
      if recordings.attach.running_for(language.code) {
        <span class="about muted" role="status">"Attaching…"</span>
      } else if language.audio is some(audio) {
        <span class="about">
          <bdi>{audio.name}</bdi> <span class="muted">" · {describe(audio)}"</span>
        </span>
      } else {
        <span class="about muted">"Attach a WAV file to hear it, and to mark its phrases."</span>
      }
      <uploads.FileButton
        class="small end"
        accept=".wav,audio/wav"
        multiple={false}
        on.files={for file in value { recordings.attach(project.guide, language.code, file) }}
      >
        <Icon name={icons.file_audio}/>
        if language.audio is none { "Attach a recording" } else { "Replace the recording" }
      </uploads.FileButton>
      if language.audio is not none {
        <RemoveButton
          what="the recording"
          on.remove={project.revise(language.code, revised => revised.audio = none)}
        />
      }
    </div>
    if language.audio is some(audio) {
      <Waveform key={audio.id} edition={edition} audio={audio}/>
    }
  </section>
}

fn describe(audio: Audio) -> Text {
  format = audio.sound.format
  channels = if format.channels == 1 { "mono" } else { "stereo" }
  "{clock(audio.sound.duration())}, {format.bits}-bit {channels}, {format.rate.with_commas()} Hz"
}
