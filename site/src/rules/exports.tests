import ./edition { editions_of }
import ./fixtures { GuideSeed, small_board, timed }
import ./language { Adjustment, Language, Line }
import ./storyboard { Action, Phrase, Storyboard }
import ./timeline { Timeline }
import ./tracks { Speech }

fn exported(format: Format, language: Language) -> Text {
  var guide = Guide("Guide", small_board())
  expect guide.add(language)
  files(format, guide, editions_of(guide))[0].text
}

// This needs a pause before its second phrase, and reverses Pay and Send.
fn hurried() -> Language { timed([(0, 1000), (3000, 4250), (1500, 2500)]) }

test "the CSV has every phrase, pause, action and still" {
  expect exported(:csv, hurried()).replace("\r", "") == """
    \u{feff}language,kind,name,start,end,note,id
    xx,phrase,photo,0.0,1.0,Line 1,1
    xx,action,Photo,0.0,2.0,,1
    xx,pause,send,1.5,2.0,to let “Photo” finish,3
    xx,phrase,send,2.0,3.0,Line 3,3
    xx,still,Photo,2.0,3.5,,1
    xx,phrase,pay,3.5,4.75,Line 2,2
    xx,action,Pay,3.5,5.5,,2
    xx,action,Send,5.5,7.5,held back by a required order,3
    xx,still,Send,7.5,8.5,,3

    """
}

test "the JSON has the same times in milliseconds, and the report" {
  language = json.decode<Feed>(exported(:feed, hurried())).languages[0]
  expect language.length_ms == 8500 and language.spans.size == 9
  expect language.spans[6]
    == Span { kind: :action, id: 2, name: "Pay", start_ms: 3500, end_ms: 5500 }
  expect language.report[0].starts_with("“Send” must follow “Pay”")
}

test "the script marks the pauses, and keeps the words that aren't timed yet" {
  var language = hurried()
  language.lines[2].start = none
  expect exported(:script, language) == """
    Guide (Test)

    0:00.0  Line 1
            [Pause 0.5 s longer, to let “Photo” finish.]
    0:02.0  Line 3
    [Untimed: pay] Line 2

    """
}

test "captions are moved by the pauses, and their words can't break the file" {
  var language = hurried()
  language.lines[1].words = "a --> <b>\n\n& c"
  language.lines[2].words = each("", " \n", "\u{a0}\u{3000}")
  expect exported(:captions, language) == """
    WEBVTT

    00:00:00.000 --> 00:00:01.000
    a --&gt; &lt;b&gt;  &amp; c

    00:00:02.000 --> 00:00:03.000
    Line 3

    """
}

expect timestamp(3_723_004) == "01:02:03.004"

// The rest of these tests read the files of generated guides back, and compare them with the
// timelines, whose rules are proved.

fn reason_for(timeline: Timeline, speech: Speech) -> Text {
  for cue in timeline.cues {
    if cue.end == speech.start { return "to let “{cue.action.name}” finish" }
  }

  "to finish the phrase before"
}

fn words_of(speech: Speech) -> Text {
  words = speech.recorded.words
  if words.is_blank() { "[{speech.recorded.phrase.name}]" } else { words }
}

fn Span.is_from(self, start: Int, end: Int) -> Bool { @start_ms == start and @end_ms == end }

fn check_spans(found: [Span], timeline: Timeline) {
  expect found.map(it => it.start_ms) == found.map(it => it.start_ms).sorted()
  check_narration(found.filter(it => it.kind is :pause | :phrase), timeline)
  check_animation(found.filter(it => it.kind is :action | :still), timeline)
}

fn check_narration(take found: List<Span>, timeline: Timeline) {
  var paused = 0
  for speech in timeline.speeches {
    recorded = speech.recorded

    // A pause covers only the part when no phrase is spoken, and is left out if there's none.
    var quiet = recorded.start + paused
    for other in timeline.speeches {
      if other.start <= quiet < other.end { quiet = other.end }
    }

    if quiet < speech.start {
      pause = found.remove(0)
      expect pause.kind == :pause and pause.is_from(quiet, speech.start)
      expect pause.name == recorded.phrase.name and pause.note == reason_for(timeline, speech)
      expect pause.id == recorded.phrase.id
    }

    paused += speech.pause
    phrase = found.remove(0)
    expect phrase.kind == :phrase and phrase.is_from(recorded.start + paused, recorded.end + paused)
    expect phrase.name == recorded.phrase.name and (phrase.note else "") == recorded.words
    expect phrase.id == recorded.phrase.id
  }

  expect found.is_empty()
}

// The actions and their stills fill the stage, with no gap, until the guide ends.
fn check_animation(take found: List<Span>, timeline: Timeline) {
  for cue in timeline.cues {
    action = found.remove(0)
    expect action.kind == :action
      and action.id == cue.action.id
      and action.name == cue.action.name
      and action.is_from(cue.start, cue.end)
    expect (action.note is not none) == timeline.mismatches.any(it => it.action == cue.action)

    var shown_until = action.end_ms
    if found.first()?.kind == Kind.still {
      still = found.remove(0)
      expect still.id == action.id
        and still.name == action.name
        and shown_until == still.start_ms
        and shown_until < still.end_ms
      shown_until = still.end_ms
    }

    expect shown_until == (found.first()?.start_ms else timeline.length)
  }

  expect found.is_empty()
}

fn read_span(row: [Text]) -> Span? {
  [_, kind, name, start, end, note, id] = row else return none
  Span {
    kind: try Kind.from_name(kind),
    id: try id.to_int(),
    name: csv.unescape_formula(name),
    start_ms: try ((try start.to_float()) * 1000.0).round().to_int(),
    end_ms: try ((try end.to_float()) * 1000.0).round().to_int(),
    note: if note.is_empty() { none } else { csv.unescape_formula(note) },
  }
}

test "any guide's CSV reads back as its timelines, and has no formulas" (seed: GuideSeed) {
  guide = seed.guide()
  text = files(:csv, guide, editions_of(guide))[0].text
  rows = csv.rows(text, ',')[1..]
  expect rows.all(row => guide.languages.any(it => it.code == row[0]))
  expect rows.all(row => row.all(cell => not cell.starts_with("=")))
  for language in guide.languages {
    own = rows.filter(row => row[0] == language.code)
    check_spans(
      own.map(row => read_span(row) else panic("a row is malformed")),
      timeline.build(guide.board, language),
    )
  }
}

// The portal reads these keys, so they're spelled out here, and don't follow a change to Feed.
data PortalFeed is Json { title: Text, languages: List<PortalLanguage> }

data PortalLanguage {
  code: Text,
  name: Text,
  length_ms: Int,
  report: List<Text>,
  spans: List<PortalSpan>,
}

data PortalSpan { kind: Kind, id: Int, name: Text, start_ms: Int, end_ms: Int, note: Text? = none }

fn PortalSpan.span(self) -> Span {
  Span { kind: @kind, id: @id, name: @name, start_ms: @start_ms, end_ms: @end_ms, note: @note }
}

test "any guide's JSON reads back as its timelines, and reports what's amiss" (seed: GuideSeed) {
  guide = seed.guide()
  found = json.decode<PortalFeed>(files(:feed, guide, editions_of(guide))[0].text)
  expect found.title == guide.title and found.languages.size == guide.languages.size
  for i, language in guide.languages {
    (entry, built) = (found.languages[i], timeline.build(guide.board, language))
    expect entry.code == language.code
      and entry.name == language.name
      and entry.length_ms == built.length
    check_spans(entry.spans.map(it => it.span()), built)
    check_report(entry.report, built)
    expect entry.report.count(it => it.starts_with("The phrase")) == 6 - built.speeches.size
  }
}

// Each mismatch and each pause has one sentence, and there are no more of their kinds.
fn check_report(sentences: [Text], timeline: Timeline) {
  expect sentences.count(it => it.contains("must follow")) == timeline.mismatches.size
  for mismatch in timeline.mismatches {
    opening = "“{mismatch.action.name}” must follow “{mismatch.required.name}”"
    expect sentences.count(it => it.starts_with(opening)) == 1
  }

  paused = timeline.speeches.filter(it => it.pause > 0)
  expect sentences.filter(it => it.starts_with("Add ")) == paused.map(it => {
    place = "before “{it.recorded.phrase.name}”, at {seconds(it.recorded.start)} s in the recording"
    "Add {seconds(it.pause)} s {place}, {reason_for(timeline, it)}."
  })
}

fn read_past(edit text: Text, expected: Str) {
  expect text.first_bytes(expected.size) == expected
  text = text.strip_prefix(expected) else ""
}

test "any guide's scripts have every phrase once, each after its pause" (seed: GuideSeed) {
  guide = seed.guide()
  scripts = files(:script, guide, editions_of(guide))
  for i, language in guide.languages {
    built = timeline.build(guide.board, language)
    var rest = copy scripts[i].text
    read_past(edit rest, "{guide.title} ({language.name})\n\n")
    for speech in built.speeches {
      if speech.pause > 0 {
        read_past(edit rest, "        [Pause {seconds(speech.pause)} s longer, ")
        read_past(edit rest, "{reason_for(built, speech)}.]\n")
      }

      time: Text = rest.cut(' ').0
      expect times.parse(time) == speech.start / 100 * 100
      read_past(edit rest, "{time}  {words_of(speech)}\n")
    }

    for phrase in guide.board.phrases {
      if built.speeches.any(it => it.recorded.phrase == phrase) { continue }
      read_past(edit rest, "[Untimed: {phrase.name}] {language.lines[phrase.id].words}\n")
    }

    expect rest == ""
  }
}

fn read_timestamp(text: Str) -> Int? {
  parts = text.replace(".", ":").split(':').list().filter_map(part => part.parse_digits(10))
  [hours, minutes, whole_seconds, rest] = parts else return none
  if text.size != 12 or text[8] != '.' { return none }
  ((hours * 60 + minutes) * 60 + whole_seconds) * 1000 + rest
}

fn read_caption(block: Str) -> (Int, Int, Text)? {
  [timing, line] = block.lines() else return none
  (start, some(end)) = timing.cut_text(" --> ") else return none
  if line.contains("<") or line.contains("-->") { return none }
  words = line.replace("&lt;", "<").replace("&gt;", ">").replace("&amp;", "&")
  (try read_timestamp(start), try read_timestamp(end), words)
}

test "any guide's captions read back as just the words that were entered" (seed: GuideSeed) {
  guide = seed.guide()
  tracks = files(:captions, guide, editions_of(guide))
  for i, language in guide.languages {
    speeches =
      timeline.build(guide.board, language).speeches.filter(it => not it.recorded.words.is_blank())
    blocks = tracks[i].text.split_text("\n\n").list()
    expect blocks[0].trim() == "WEBVTT" and blocks.size == speeches.size + 1
    for slot, speech in speeches {
      words = speech.recorded.words.replace("\n", " ").replace("\r", " ")
      expect read_caption(blocks[slot + 1]) == (speech.start, speech.end, words)
    }
  }
}

test "each timed phrase has a caption, or else the report names it" (seed: GuideSeed) {
  guide = seed.guide()
  editions = editions_of(guide)
  found = json.decode<PortalFeed>(files(:feed, guide, editions)[0].text)
  for i, track in files(:captions, guide, editions) {
    starts = track.text.split_text("\n\n").list().filter_map(block => read_caption(block)?.0)
    left_out = editions[i].timeline.speeches.filter(it => not starts.has(it.start))
    expect left_out.all(it => it.recorded.words.is_blank())
    expect found.languages[i].report.filter(it => it.contains("has no words"))
      == left_out.map(it => "“{it.recorded.phrase.name}” has no words, so it gets no caption.")
  }
}

test "each file is named for the languages that it holds" (seed: GuideSeed) {
  guide = seed.guide()
  (editions, codes) = (editions_of(guide), guide.languages.map(it => "{it.code}"))
  scope = if codes.size == 1 { "x0" } else { "all" }
  expect files(:csv, guide, editions).map(it => it.name) == ["timings-{scope}.csv"]
  expect files(:feed, guide, editions).map(it => it.name) == ["timings-{scope}.json"]
  expect files(:script, guide, editions).map(it => it.name) == codes.map(it => "script-{it}.txt")
  expect files(:captions, guide, editions).map(it => it.name)
    == codes.map(it => "captions-{it}.vtt")
}

test "times keep their milliseconds, even when pauses take them past the hour" {
  var language = timed([(1, 3_600_000), (3_599_001, 3_599_999)])
  expect exported(:csv, language).contains("xx,phrase,photo,0.001,3600.0,")
  expect not exported(:csv, language).contains("xx,pause,")
  expect exported(:csv, language).contains("xx,phrase,pay,3600.0,3600.998,")
  expect exported(:script, language)
    .contains("[Pause 0.999 s longer, to finish the phrase before.]\n60:00.0 ")
  expect exported(:captions, language).contains("01:00:00.000 --> 01:00:00.998")

  language.adjustments[1] = Adjustment { delay: 3_599_000 }
  expect exported(:csv, language).contains("xx,pause,pay,3600.0,3601.001,to let “Photo” finish")
}

test "whatever ids a guide file has are exported as they are" {
  id = each(0, -7, Int.max_value(), Int.min_value())
  action = Action { id, name: "Act", phrase: id, length: 100, scene: :form }
  var guide = Guide("Guide", Storyboard([Phrase { id, name: "say" }], [action]))
  var language = Language { code: "xx", name: "Test" }
  language.lines[id] = Line { words: "Hello", start: 0, end: 500 }
  expect guide.add(language)
  rows = csv.rows(files(:csv, guide, editions_of(guide))[0].text, ',')[1..]
  expect rows.map(row => row[6]) == List.filled(3, "{id}")
  lines = files(:feed, guide, editions_of(guide))[0].text.lines()
  expect lines.count(line => line.trim() == "\"id\": {id},") == 3
}

test "ending together changes only each length and each last still" (seed: GuideSeed) {
  apart = seed.guide()
  var together = copy apart
  together.end_together()
  editions = editions_of(together)
  for format in [Format.script, :captions] {
    expect files(format, together, editions) == files(format, apart, editions_of(apart))
  }

  var expected = json.decode<PortalFeed>(files(:feed, apart, editions_of(apart))[0].text)
  longest = expected.languages.map(it => it.length_ms).max() else panic("there's a language")
  for edit language in expected.languages {
    language.length_ms = longest
    last = language.spans.find_last_where(it => it.kind == :still) else continue
    language.spans[last].end_ms = longest
  }

  expect json.decode<PortalFeed>(files(:feed, together, editions)[0].text) == expected
  rows = csv.rows(files(:csv, together, editions)[0].text, ',')[1..]
  for edition in editions {
    own = rows.filter(row => row[0] == edition.language.code)
    check_spans(own.map(row => read_span(row) else panic("a row is malformed")), edition.timeline)
  }
}
