// What each kind of edit may touch, which project.stet has to prove of every edit that it saves.
part of guide

// The part of a guide that an edit is for. There's no case for all of it, since an edit that named
// that would have nothing to prove.
pub type Scope = language(code: Text) | title | board | ending

pub spec fn Guide.differs_only_in(self, scope: Scope, before: Guide) -> Bool {
  match scope {
    :language(code) => @title == before.title
      and @board == before.board
      and @running_time == before.running_time
      and @languages.filter(it => it.code != code) == before.languages.filter(it => it.code != code)
    :title => @board == before.board
      and @languages == before.languages
      and @running_time == before.running_time
    :ending => @title == before.title and @board == before.board and @languages == before.languages
    :board => @title == before.title
      and (@running_time is none) == (before.running_time is none)
      and @languages.size == before.languages.size
      and every i, language in @languages {
        keeps_entries(before.languages[i], language, before.board, @board)
      }
  }
}

// A language keeps its entries for all that stays, and has none for what's gone or what's new.
spec fn keeps_entries(
  before: Language,
  now: Language,
  old_board: Storyboard,
  board: Storyboard,
) -> Bool {
  now.code == before.code
    and now.name == before.name
    and now.recording == before.recording
    and every id: Int {
      line = if old_board.has_phrase(id) and board.has_phrase(id) {
        before.lines.get(id)
      } else {
        none
      }

      adjustment = if old_board.has_action(id) and board.has_action(id) {
        before.adjustments.get(id)
      } else {
        none
      }

      now.lines.get(id) == line and now.adjustments.get(id) == adjustment
    }
}
