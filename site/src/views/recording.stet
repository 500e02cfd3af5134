// The panel in which a language's recording is attached, heard and marked.
import icons { Icon }
import uploads
import ../rules/edition { Edition }
import ../rules/language { Recording }
import ../rules/times { clock }
import ../state/project
import ../state/recordings
import ./remove_button { RemoveButton }
import ./waveform { Waveform }

pub view RecordingPanel(edition: Edition) {
  language = edition.language

  <section class="panel recording">
    <div class="row">
      <h3>"Recording"</h3>
      if recordings.attach.running_for(language.code) {
        <span class="about muted" role="status">"Attaching…"</span>
      } else if language.recording is some(recording) {
        <span class="about">
          <bdi>{recording.name}</bdi> <span class="muted">" · {describe(recording)}"</span>
        </span>
      } else {
        <span class="about muted">"Attach a WAV file to hear it, and to mark its phrases."</span>
      }
      <uploads.FileButton
        class="small end"
        accept=".wav,audio/wav"
        multiple={false}
        on.files={for file in value { recordings.attach(project.guide, language.code, file) }}
      >
        <Icon name={icons.file_audio}/>
        if language.recording is none { "Attach a recording" } else { "Replace the recording" }
      </uploads.FileButton>
      if language.recording is not none {
        <RemoveButton
          what="the recording"
          on.remove={project.revise(language.code, revised => revised.recording = none)}
        />
      }
    </div>
    if language.recording is some(recording) {
      <Waveform key={recording.id} edition={edition} recording={recording}/>
    }
  </section>
}

fn describe(recording: Recording) -> Text {
  format = recording.sound.format
  channels = if format.channels == 1 { "mono" } else { "stereo" }
  "{clock(recording.sound.duration())}, {format.bits}-bit {channels}, {format.rate.with_commas()} Hz"
}
