// A guide is everything that the producer has entered: one storyboard, and its languages.
import json { Json }
import ./language { Language }
import ./storyboard { Name, Storyboard }
import ./timeline { Timeline }
import ./times { RunningTime }

pub type Guide {
  pub title: Name,
  pub readonly board: Storyboard,
  pub readonly languages: List<Language>,
  // When the languages end, if they end together. It's saved, and not worked out from the longest
  // each time, since an adjustment for one language would then alter all the others.
  pub readonly running_time: RunningTime? = none,
}
  // allow(slow-guard): A guide has dozens of languages at most.
  claim every later in 0..@languages.size {
    every earlier in 0..later { @languages[earlier].code != @languages[later].code }
  }

pub Guide is Json

pub fn Guide.new(take title: Name, take board: Storyboard) -> Guide {
  Guide { title, board, languages: [] }
}

pub fn Guide.empty() -> Guide { Guide("Untitled guide", Storyboard.empty()) }

// A language's timeline, as it's played and exported.
pub fn Guide.timeline_of(self, language: Language) -> Timeline {
  // Ending together moves nothing, and never cuts a language short.
  claim result.plays_like(timeline.build(@board, language))
  claim result.length >= timeline.build(@board, language).length

  claim match @running_time {
    some(time) => result.length == max(time, timeline.build(@board, language).length)
    none => result == timeline.build(@board, language)
  }

  own = timeline.build(@board, language)
  if @running_time is some(time) { own.extended_to(time) } else { own }
}

// The longest of the languages' own lengths.
pub fn Guide.longest(self) -> Int? {
  @languages.map(it => timeline.build(@board, it).length).max()
}

// Every language is as long as one of them is by itself. None is cut short, so that's the longest.
spec fn Guide.ends_with_longest(self) -> Bool {
  @languages.is_empty() or any longest in @languages {
    every it in @languages {
      @timeline_of(it).length == timeline.build(@board, longest).length
    }
  }
}

// Does nothing in a guide that has no languages.
pub fn Guide.end_together(edit self) {
  claim @ends_with_longest() and @differs_only_in(:ending, old self)
  claim (@running_time is none) == (old @running_time is none and @languages.is_empty())

  if @longest() is some(length) { @running_time = RunningTime(length) }
}

pub fn Guide.end_apart(edit self) {
  claim @running_time is none and @differs_only_in(:ending, old self)

  @running_time = none
}

// The keys of its recordings' files.
pub fn Guide.recording_keys(self) -> List<Text> {
  @languages.filter_map(it => it.recording?.key(it.code))
}

// Whether the language that had this code in `earlier` is still here, though its entries may have
// changed. One of another guide, or a new one that has taken its code, isn't the same language.
pub fn Guide.still_has(self, code: Str, earlier: Guide) -> Bool {
  was = earlier.languages.first_where(it => it.code == code) else return false
  @title == earlier.title
    and @board == earlier.board
    and @languages.any(it => it.code == code and it.name == was.name)
}

// A guide file holds no recordings. Nor may it name one, which could be another guide's.
fn Guide.without_recordings(self) -> Guide {
  claim result.title == @title and result.board == @board and result.running_time == @running_time
  claim result.languages == @languages.map(it => Language { ..it, recording: none })

  Guide { ..self, languages: @languages.map(it => Language { ..it, recording: none }) }
}

pub fn Guide.to_file(self) -> Text { json.pretty(json.encode(@without_recordings())) }

pub table BadFile | message: Str {
  unreadable      | "That file isn't a guide that this page can open."
  repeated_name   | "That file can't be opened, since two of its phrases have the same name."
  repeated_code   | "That file can't be opened, since two of its languages have the same code."
}

// Reads a guide file, and refuses what the page would refuse if it were typed. The names and codes
// aren't claims of the types, since a browser may hold a guide that came from such a file, and the
// work on it would be lost if it couldn't be read.
pub fn Guide.from_file(text: Str) -> Guide {
  claim succeeds
    == (json.try_decode<Guide>(text) is some(found)
      and storyboard.have_own_names(found.board.phrases)
      and have_own_codes(found.languages))
  claim if succeeds {
    json.try_decode<Guide>(text) is some(found) and result == found.without_recordings()
  }

  claim if succeeds {
    every it in result.languages { it.recording is none }
  }

  opened = json.try_decode<Guide>(text) else fail BadFile.unreadable
  if storyboard.has_repeated_name(opened.board.phrases) { fail BadFile.repeated_name }
  for at, language in opened.languages {
    if has_code(opened.languages[..at], language.code) { fail BadFile.repeated_code }
  }

  opened.without_recordings()
}

// Codes name the exported files, and most disks take en and EN for one name.
spec fn have_own_codes(languages: [Language]) -> Bool {
  every later in 0..languages.size {
    every earlier in 0..later {
      languages[earlier].code.lower_ascii() != languages[later].code.lower_ascii()
    }
  }
}

fn has_code(languages: [Language], code: Str) -> Bool {
  languages.any(it => it.code.lower_ascii() == code.lower_ascii())
}

// The part of a guide that an edit is for. There's no case for all of it, since an edit that named
// that would have nothing to prove.
pub type Scope = language(code: Text) | title | board | ending

pub spec fn Guide.differs_only_in(self, scope: Scope, before: Guide) -> Bool {
  match scope {
    :language(code) => @title == before.title
      and @board == before.board
      and @running_time == before.running_time
      and @languages.filter(it => it.code != code) == before.languages.filter(it => it.code != code)
    :title => @board == before.board
      and @languages == before.languages
      and @running_time == before.running_time
    :ending => @title == before.title and @board == before.board and @languages == before.languages
    :board => @title == before.title
      and (@running_time is none) == (before.running_time is none)
      and @languages.size == before.languages.size
      and every i, language in @languages {
        keeps_entries(before.languages[i], language, before.board, @board)
      }
  }
}

// A language keeps its entries for all that stays, and has none for what's gone or what's new.
spec fn keeps_entries(
  before: Language,
  now: Language,
  old_board: Storyboard,
  board: Storyboard,
) -> Bool {
  now.code == before.code
    and now.name == before.name
    and now.recording == before.recording
    and every id: Int {
      line = if old_board.has_phrase(id) and board.has_phrase(id) {
        before.lines.get(id)
      } else {
        none
      }

      adjustment = if old_board.has_action(id) and board.has_action(id) {
        before.adjustments.get(id)
      } else {
        none
      }

      now.lines.get(id) == line and now.adjustments.get(id) == adjustment
    }
}

// Replaces the language that has the same code. Every timing and adjustment is made this way.
pub fn Guide.revise(edit self, take revised: Language) {
  claim @board == old @board and @languages.size == old @languages.size
  claim every i, before in old @languages {
    identical(@languages[i], if before.code == revised.code { revised } else { before })
  }

  claim @differs_only_in(:language(revised.code), old self)

  // So nobody who watches in another language can see a difference.
  claim every i, before in old @languages {
    if before.code != revised.code {
      @timeline_of(@languages[i]) == (old self).timeline_of(before)
    }
  }

  position = @languages.find_where(it => it.code == revised.code) else return
  @languages[position] = revised
}

// Returns false if the guide already has a language with that code.
pub fn Guide.add(edit self, take added: Language) -> Bool {
  claim @board == old @board
  claim @languages == if result { old @languages + [added] } else { old @languages }
  claim result == every it in old @languages { it.code.lower_ascii() != added.code.lower_ascii() }

  if has_code(@languages, added.code) { return false }
  @languages.push(added)
  true
}

pub fn Guide.remove(edit self, code: Str) {
  claim @board == old @board and @languages == (old @languages).filter(it => it.code != code)
  claim @differs_only_in(:language(code), old self)

  @languages.retain(it => it.code != code)
}

pub fn Guide.change_board(edit self, take change: storyboard.Change) {
  claim if fails {
    identical(self, old self)
  } else {
    storyboard.is_outcome(change, old @board, @board)
  }

  claim if succeeds { @differs_only_in(:board, old self) }
  claim if @running_time is not none and @board != old @board { @ends_with_longest() }

  earlier = copy @board
  @board.apply(change)

  // An id's next owner mustn't inherit the entries of its last, or stray ones from a file.
  for edit each in @languages {
    each.lines.retain((id, _) => earlier.has_phrase(id) and @board.has_phrase(id))
    each.adjustments.retain((id, _) => earlier.has_action(id) and @board.has_action(id))
  }

  if @running_time is not none and @board != earlier { @end_together() }
}
