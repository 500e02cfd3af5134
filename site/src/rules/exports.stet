// The files that go to the animator, the narrators and the portal's player.
import csv
import json { Json }
import ./edition { Edition }
import ./guide { Guide }
import ./language { on_one_line }
import ./report { pause_reason }
import ./times { seconds }

pub table Format | label: Str          | stem: Str  | extension: Str {
  csv            | "Timings CSV"       | "timings"  | "csv"
  feed           | "Timings JSON"      | "timings"  | "json"
  script         | "Narrator’s script" | "script"   | "txt"
  captions       | "Captions"          | "captions" | "vtt"
}

pub data Export { name: Text, text: Text }

// Timings go in one file, and each language gets its own script and captions.
pub fn files(format: Format, guide: Guide, editions: [Edition]) -> List<Export> {
  scope = if editions is [only] { "{only.language.code}" } else { "all" }
  match format {
    :csv => [named(format, scope, timings_csv(editions))]
    :feed => [named(format, scope, feed(guide, editions))]
    :script => editions.map(it => named(format, it.language.code, script(guide, it)))
    :captions => editions.map(it => named(format, it.language.code, captions(it)))
  }
}

fn named(format: Format, scope: Str, take text: Text) -> Export {
  Export { name: "{format.stem}-{scope}.{format.extension}", text }
}

type Kind = pause | phrase | action | still

// Anything that takes time on a timeline. `id` is the action's for an action or its still, and the
// phrase's for a phrase or the pause before it.
data Span { kind: Kind, id: Int, name: Text, start_ms: Int, end_ms: Int, note: Text? = none }

fn spans(edition: Edition) -> List<Span> {
  timeline = edition.timeline
  var all = List<Span>()
  for slot, speech in timeline.speeches {
    (id, name) = (speech.recorded.phrase.id, speech.recorded.phrase.name)
    all.push(Span {
      kind: :pause,
      id,
      name,
      start_ms: timeline.pause_start(slot),
      end_ms: speech.start,
      note: pause_reason(timeline, speech),
    })

    all.push(Span {
      kind: :phrase,
      id,
      name,
      start_ms: speech.start,
      end_ms: speech.end,
      note: speech.recorded.words,
    })
  }

  for position, cue in timeline.cues {
    (id, name) = (cue.action.id, cue.action.name)
    note: Text? = if timeline.is_held_back(cue.action) {
      "held back by a required order"
    } else {
      none
    }

    all.push(Span { kind: :action, id, name, start_ms: cue.start, end_ms: cue.end, note })
    all.push(Span {
      kind: :still,
      id,
      name,
      start_ms: cue.end,
      end_ms: timeline.still_end(position),
    })
  }

  all.filter(span => span.start_ms < span.end_ms).sorted_by(span => span.start_ms)
}

fn timings_csv(editions: [Edition]) -> Text {
  var writer = csv.Writer.for_people(',')
  writer.write_row(["language", "kind", "name", "start", "end", "note", "id"])
  for edition in editions {
    for span in spans(edition) {
      (start, end) = (seconds(span.start_ms), seconds(span.end_ms))
      writer.write_row([
        edition.language.code,
        span.kind.name,
        span.name,
        start,
        end,
        span.note else "",
        "{span.id}",
      ])
    }
  }

  // Without this mark, Excel garbles every alphabet but English's.
  "\u{feff}{writer.take_text()}"
}

data Feed { title: Text, languages: List<FeedLanguage> }
data FeedLanguage { code: Text, name: Text, length_ms: Int, report: List<Text>, spans: List<Span> }
Feed is Json

fn feed(guide: Guide, editions: [Edition]) -> Text {
  languages = editions.map(edition => FeedLanguage {
    code: edition.language.code,
    name: edition.language.name,
    length_ms: edition.timeline.length,
    report: report.findings(guide.board, edition).map(finding => finding.text),
    spans: spans(edition),
  })

  json.pretty(json.encode(Feed { title: guide.title, languages }))
}

fn script(guide: Guide, edition: Edition) -> Text {
  var text = "{guide.title} ({edition.language.name})\n\n"
  for speech in edition.timeline.speeches {
    if speech.pause > 0 {
      text.add(
        "        [Pause {seconds(speech.pause)} s longer, {pause_reason(edition.timeline, speech)}.]\n"
      )
    }

    text.add("{times.clock(speech.start)}  {speech.recorded.caption()}\n")
  }

  // A narrator needs the words before there's any recording to time.
  for phrase in guide.board.phrases {
    if edition.language.timed_phrase(phrase) is none {
      text.add("[Untimed: {phrase.name}] {edition.language.line(phrase).words}\n")
    }
  }

  text
}

fn captions(edition: Edition) -> Text {
  var text = "WEBVTT\n"
  for speech in edition.timeline.speeches {
    if not speech.recorded.has_words() { continue }
    text.add("\n{timestamp(speech.start)} --> {timestamp(speech.end)}\n")
    text.add("{caption_text(speech.recorded.words)}\n")
  }

  text
}

fn timestamp(time: Int) -> Text {
  parts = [time / 3_600_000, time / 60_000 % 60, time / 1000 % 60]
  "{parts.map(part => part.zero_pad(2)).join(":")}.{(time % 1000).zero_pad(3)}"
}

// In WebVTT, a blank line ends a caption, and these characters are markup.
fn caption_text(words: Str) -> Text {
  on_one_line(words).replace("&", "&amp;").replace("<", "&lt;").replace(">", "&gt;")
}
