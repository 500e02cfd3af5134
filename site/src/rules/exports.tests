import ./edition { editions_of }
import ./fixtures { small_board, timed }
import ./language { Language }

fn exported(format: Format, language: Language) -> Text {
  var guide = Guide("Guide", small_board())
  expect guide.add(language)
  files(format, guide, editions_of(guide))[0].text
}

// This needs a pause before its second phrase, and reverses Pay and Send.
fn hurried() -> Language { timed([(0, 1000), (3000, 4250), (1500, 2500)]) }

test "the sheet has every phrase, pause, action and still" {
  expect exported(:sheet, hurried()).replace("\r", "") == """
    \u{feff}language,kind,name,start,end,note
    xx,phrase,photo,0.0,1.0,Line 1
    xx,action,Photo,0.0,2.0,
    xx,pause,send,1.5,2.0,to let “Photo” finish
    xx,phrase,send,2.0,3.0,Line 3
    xx,still,Photo,2.0,3.5,
    xx,phrase,pay,3.5,4.75,Line 2
    xx,action,Pay,3.5,5.5,
    xx,action,Send,5.5,7.5,held back by a required order
    xx,still,Send,7.5,8.5,

    """
}

test "the JSON has the same times in milliseconds, and the report" {
  language = json.decode<Feed>(exported(:feed, hurried())).languages[0]
  expect language.length_ms == 8500 and language.spans.size == 9
  expect language.spans[6] == Span { kind: :action, name: "Pay", start_ms: 3500, end_ms: 5500 }
  expect language.report[0].starts_with("“Send” must follow “Pay”")
}

test "the script marks the pauses, and keeps the words that aren't timed yet" {
  var language = hurried()
  language.lines[2].start = none
  expect exported(:script, language) == """
    Guide (Test)

    0:00.0  Line 1
            [Pause 0.5 s longer, to let “Photo” finish.]
    0:02.0  Line 3
    [Untimed: pay] Line 2

    """
}

test "captions are moved by the pauses, and their words can't break the file" {
  var language = hurried()
  language.lines[1].words = "a --> <b>\n\n& c"
  language.lines[2].words = ""
  expect exported(:captions, language) == """
    WEBVTT

    00:00:00.000 --> 00:00:01.000
    a --&gt; &lt;b&gt;  &amp; c

    00:00:02.000 --> 00:00:03.000
    Line 3

    00:00:03.500 --> 00:00:04.750
    [pay]

    """
}

expect timestamp(3_723_004) == "01:02:03.004"
