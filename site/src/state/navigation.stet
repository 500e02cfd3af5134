pub table Screen | label: Str {
  compare        | "Compare"
  languages      | "Languages"
}

pub var screen = Screen.compare

// The code of the language that's being edited.
pub var language = "tr"

pub fn open(chosen: Screen) { @screen = chosen }

pub fn edit_language(code: Str) {
  (@screen, @language) = (:languages, code)
  Window.scroll_to("top")
}
