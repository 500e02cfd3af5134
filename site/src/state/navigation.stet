import ./player

pub table Screen | label: Str {
  compare        | "Compare"
  storyboard     | "Storyboard"
  languages      | "Languages"
  exports        | "Export"
}

pub var screen = Screen.compare
pub var is_help_open = false

// The code of the language that's being edited.
pub var language = "tr"

pub fn open(chosen: Screen) {
  if chosen == @screen { return }
  @screen = chosen
  player.stop()
  Window.scroll_to("top")
}

pub fn show_help(is_open: Bool) { @is_help_open = is_open }

pub fn watch(code: Str) {
  open(:compare)
  player.play_from_start(code)
}

pub fn edit_language(code: Str) {
  open(:languages)
  @language = code
}
