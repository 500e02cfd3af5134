// A guide is everything that the producer has entered: one storyboard, and its languages.
import json { Json }
import ./language { Language }
import ./storyboard { Name, Storyboard }
import ./timeline { Timeline }
import ./times { RunningTime }

part guide/file, guide/running_time, guide/scope

pub type Guide {
  pub title: Name,
  pub readonly board: Storyboard,
  pub readonly languages: List<Language>,
  // When the languages end, if they end together. It's saved, and not worked out from the longest
  // each time, since an adjustment for one language would then alter all the others.
  pub readonly running_time: RunningTime? = none,
}
  // allow(slow-guard): A guide has dozens of languages at most.
  claim every later in 0..@languages.size {
    every earlier in 0..later { @languages[earlier].code != @languages[later].code }
  }

pub Guide is Json

pub fn Guide.new(take title: Name, take board: Storyboard) -> Guide {
  Guide { title, board, languages: [] }
}

pub fn Guide.empty() -> Guide { Guide("Untitled guide", Storyboard.empty()) }

// The keys of its recordings' files.
pub fn Guide.recording_keys(self) -> List<Text> {
  @languages.filter_map(it => it.recording?.key(it.code))
}

// Whether the language that had this code in `earlier` is still here, though its entries may have
// changed. One of another guide, or a new one that has taken its code, isn't the same language.
pub fn Guide.still_has(self, code: Str, earlier: Guide) -> Bool {
  was = earlier.languages.first_where(it => it.code == code) else return false
  @title == earlier.title
    and @board == earlier.board
    and @languages.any(it => it.code == code and it.name == was.name)
}

fn has_code(languages: [Language], code: Str) -> Bool {
  languages.any(it => it.code.lower_ascii() == code.lower_ascii())
}

// Replaces the language that has the same code. Every timing and adjustment is made this way.
pub fn Guide.revise(edit self, take revised: Language) {
  claim @board == old @board and @languages.size == old @languages.size
  claim every i, before in old @languages {
    identical(@languages[i], if before.code == revised.code { revised } else { before })
  }

  claim @differs_only_in(:language(revised.code), old self)

  // So nobody who watches in another language can see a difference.
  claim every i, before in old @languages {
    if before.code != revised.code {
      @timeline_of(@languages[i]) == (old self).timeline_of(before)
    }
  }

  position = @languages.find_where(it => it.code == revised.code) else return
  @languages[position] = revised
}

// Returns false if the guide already has a language with that code.
pub fn Guide.add(edit self, take added: Language) -> Bool {
  claim @board == old @board
  claim @languages == if result { old @languages + [added] } else { old @languages }
  claim result == every it in old @languages { it.code.lower_ascii() != added.code.lower_ascii() }

  if has_code(@languages, added.code) { return false }
  @languages.push(added)
  true
}

pub fn Guide.remove(edit self, code: Str) {
  claim @board == old @board and @languages == (old @languages).filter(it => it.code != code)
  claim @differs_only_in(:language(code), old self)

  @languages.retain(it => it.code != code)
}

pub fn Guide.change_board(edit self, take change: storyboard.Change) {
  claim if fails {
    identical(self, old self)
  } else {
    storyboard.is_outcome(change, old @board, @board)
  }

  claim if succeeds { @differs_only_in(:board, old self) }
  claim if @running_time is not none and @board != old @board { @ends_with_longest() }

  earlier = copy @board
  @board.apply(change)

  // An id's next owner mustn't inherit the entries of its last, or stray ones from a file.
  for edit each in @languages {
    each.lines.retain((id, _) => earlier.has_phrase(id) and @board.has_phrase(id))
    each.adjustments.retain((id, _) => earlier.has_action(id) and @board.has_action(id))
  }

  if @running_time is not none and @board != earlier { @end_together() }
}
