// Why a paste is refused. Every rule about pasted rows fails with a BadRow.

pub type Fault =
  | tab_in_quotes
  | no_name
  | unknown_name(Text)
  | ambiguous_name(Text)
  | repeated_name(Text)
  | bad_start(Text)
  | bad_end(Text)
  | beyond_words
  | other_action(name: Text, under: Text)

// `index` counts from 0, and counts the blank rows too.
pub data BadRow { index: Size, fault: Fault }

pub fn BadRow.message(self) -> Text {
  time_rule = "must be a time in the first hour, such as 4.5 or 1:02.5"
  reason: Text = match @fault {
    :tab_in_quotes => "has a cell in quotes that holds a tab, so its quotation marks may have run several cells together"
    :no_name => "has no name"
    :unknown_name(name) => "names “{name}”, but no phrase has that name"
    :ambiguous_name(name) => "names “{name}”, but more than one phrase has that name"
    :repeated_name(name) => "names “{name}”, as an earlier row does"
    :bad_start(text) => "has “{text}” for its start, which {time_rule}"
    :bad_end(text) => "has “{text}” for its end, which {time_rule}"
    :beyond_words => "has something beyond Words"
    :other_action(name, under) => "names “{name}”, but lies over “{under}”"
  }

  "Nothing was changed. Pasted row {@index + 1} {reason}."
}
