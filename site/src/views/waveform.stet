// A recording as it was recorded, with its phrases over it.
import ../rules/edition { Edition }
import ../rules/language { Recording }
import ../rules/narration
import ../rules/peaks
import ../rules/times { seconds }
import ../rules/wav
import ../state/marker
import ../state/project
import ../state/recordings
import ./lanes { Ruler, percent }
import ./look { phrase_hue }
import ./marks { Marks }
import ./play_button { PlayButton }
import ./soundtrack { Soundtrack }
import ./zoom { Frame, Playhead, Scrubber, ZoomButtons }

// This needs a key, since it doesn't follow a change of recording.
pub view Waveform(edition: Edition, recording: Recording) {
  var zoom = 1
  var is_scrubbing = false
  var levels: List<u16>? = []
  var page = 0

  live span = max(recording.sound.duration(), 1)
  live recorded = narration.as_recorded(edition.language)

  task measure {
    @levels = await recordings.read_peaks(recording.key(edition.language.code), recording.sound)
  }

  if @levels is none {
    <p class="alert danger" role="alert">
      "The browser can't read this recording. Attach it again."
    </p>
  }
  <div class="row">
    <PlayButton controls={marker.playback}/>
    <Position span={@span}/>
    <ZoomButtons zoom={@zoom} span={@span} on.zoom={@zoom = value}/>
  </div>
  <Frame
    zoom={@zoom}
    span={@span}
    playhead={marker.time}
    is_scrubbing={@is_scrubbing}
    on.turn={@page = value}
  >
    <Ruler span={@span} zoom={@zoom}/>
    <Scrubber
      class="waveform"
      span={@span}
      is_scrubbing={edit @is_scrubbing}
      on.scrub={marker.seek(value)}
    >
      <Phrases edition={edition} span={@span}/>
      if @levels is some(levels) and not levels.is_empty() {
        <Tiles levels={levels} sound={recording.sound} zoom={@zoom} page={@page}/>
      }
      <Playhead time={marker.time} span={@span}/>
    </Scrubber>
  </Frame>
  <Marks language={edition.language}/>
  if @recorded is some(recorded) {
    <Soundtrack
      narration={recorded}
      language_name={edition.language.name}
      time={marker.time}
      is_playing={marker.playback.is_playing}
    />
  }
}

view Position(span: Int) {
  <input
    type="range"
    aria-label="Playhead"
    aria-valuetext="{seconds(marker.time)} s"
    min="0"
    max={span}
    step="10"
    value={marker.time}
    on.input={marker.seek(value)}
  />
  <span class="time">"{seconds(marker.time)} s"</span>
}

// A phrase that has only one of its times, or has them the wrong way round, shows as a line at
// each.
view Phrases(edition: Edition, span: Int) {
  <div class="phrases">
    for phrase in project.guide.board.phrases key phrase.id {
      line = edition.language.line(phrase)
      tint = phrase_hue(edition.timeline, phrase)
      spans: List<(Int, Int)> = match edition.language.timed_phrase(phrase) {
        some(it) => [(it.start, it.end)]
        none => [line.start, line.end].filter_map(it => it).map(it => (Int(it), Int(it)))
      }

      for position, (start, end) in spans key position {
        <div
          class="region"
          class.chosen={phrase == marker.phrase}
          class.tinted={tint is not none}
          style.--hue={tint else 0}
          style.left="{percent(start, span)}%"
          style.width="{percent(end - start, span)}%"
        >
          {phrase.name}
        </div>
      }
    }
  </div>
}

const columns = 600

// Each tile is as wide as the frame, and only those that are in it or beside it are drawn.
view Tiles(levels: [u16], sound: wav.Sound, zoom: Int, page: Int) {
  live loudest = max(levels.max() else 0, 1)

  first = max(min(page, zoom) - 1, 0)

  for tile in first..min(first + 4, zoom) {
    <svg
      viewBox="0 -100 {columns} 200"
      preserveAspectRatio="none"
      aria-hidden="true"
      style.left="{percent(tile, zoom)}%"
      style.width="{percent(1, zoom)}%"
    >
      <path d={outline(levels, sound, tile, zoom, @loudest)}/>
    </svg>
  }
}

// Silence is drawn as a thin line, and the loudest moment fills the height.
fn outline(levels: [u16], sound: wav.Sound, tile: Int, zoom: Int, loudest: Int) -> Text {
  heights = List.filled_by(columns, column => {
    1 + Int(peaks.in_part(levels, sound, tile * columns + column, zoom * columns)) * 99 / loudest
  })

  top = heights.map(height => "V{-height}h1").join("")
  bottom = heights.reversed().map(height => "V{height}h-1").join("")
  "M0 0{top}{bottom}z"
}
