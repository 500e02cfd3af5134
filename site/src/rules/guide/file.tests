import ../fixtures { Seed, mono }
import ../language { Recording }

test "a saved guide reads back the same" (seed: Seed) {
  var guide = Guide("Test", seed.board())
  expect guide.add(seed.language())
  expect json.try_decode<Guide>(json.encode(guide)) == guide
  expect Guide.from_file(json.pretty(json.encode(guide))) == guide
}

test "the browser's copy of a guide names its recordings, and a guide file doesn't" {
  var guide = two_languages()
  recording = Recording { id: "1", name: "voice.wav", sound: mono(9) }
  guide.revise(Language { ..guide.languages[1], recording })
  expect json.try_decode<Guide>(json.encode(guide)) == guide
  expect guide.to_file() == two_languages().to_file() and not guide.to_file().contains("audio")
  expect Guide.from_file(json.encode(guide)) == two_languages()
}

test "a file that breaks a rule isn't read" {
  saved = json.encode(two_languages())
  (valid, broken) = each(
    (`"after":[]`, `"after":[3]`),
    (`"after":[]`, `"after":[4]`),
    (`"phrase":1`, `"phrase":9`),
    (`"code":"fr"`, `"code":"en"`),
    (`"length":2000`, `"length":0`),
  )
  expect json.try_decode<Guide>(saved.replace(valid, broken)) is none
}

test "a file can't have names or codes that couldn't be typed" {
  saved = json.encode(two_languages())
  (valid, broken, reason) = each(
    (`"name":"photo"`, `"name":"pay"`, BadFile.repeated_name),
    (`"name":"photo"`, `"name":" SEND "`, BadFile.repeated_name),
    (`"code":"fr"`, `"code":"EN"`, BadFile.repeated_code),
  )
  expect Guide.from_file(saved.replace(valid, broken)) fails found and found == reason
}
