// The file that a guide is saved to and opened from, and why one may be refused.
part of guide

// A guide file holds no recordings. Nor may it name one, which could be another guide's.
fn Guide.without_recordings(self) -> Guide {
  claim result.title == @title and result.board == @board and result.running_time == @running_time
  claim result.languages == @languages.map(it => Language { ..it, recording: none })

  Guide { ..self, languages: @languages.map(it => Language { ..it, recording: none }) }
}

pub fn Guide.to_file(self) -> Text { json.pretty(json.encode(@without_recordings())) }

pub table BadFile | message: Str {
  unreadable      | "That file isn't a guide that this page can open."
  repeated_name   | "That file can't be opened, since two of its phrases have the same name."
  repeated_code   | "That file can't be opened, since two of its languages have the same code."
}

// Reads a guide file, and refuses what the page would refuse if it were typed. The names and codes
// aren't claims of the types, since a browser may hold a guide that came from such a file, and the
// work on it would be lost if it couldn't be read.
pub fn Guide.from_file(text: Str) -> Guide {
  claim succeeds
    == (json.try_decode<Guide>(text) is some(found)
      and storyboard.have_own_names(found.board.phrases)
      and have_own_codes(found.languages))
  claim if succeeds {
    json.try_decode<Guide>(text) is some(found) and result == found.without_recordings()
  }

  claim if succeeds {
    every it in result.languages { it.recording is none }
  }

  opened = json.try_decode<Guide>(text) else fail BadFile.unreadable
  if storyboard.has_repeated_name(opened.board.phrases) { fail BadFile.repeated_name }
  for at, language in opened.languages {
    if has_code(opened.languages[..at], language.code) { fail BadFile.repeated_code }
  }

  opened.without_recordings()
}

// Codes name the exported files, and most disks take en and EN for one name.
spec fn have_own_codes(languages: [Language]) -> Bool {
  every later in 0..languages.size {
    every earlier in 0..later {
      languages[earlier].code.lower_ascii() != languages[later].code.lower_ascii()
    }
  }
}
