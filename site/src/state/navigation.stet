import ./player
import ./project

pub table Screen | label: Str {
  compare        | "Compare"
  storyboard     | "Storyboard"
  languages      | "Languages"
  exports        | "Export"
}

pub var screen = Screen.compare
pub var is_help_open = false

// The language that's being edited. If the guide has none with that code, its first stands in.
var language = "tr"

pub live edition =
  project.editions.first_where(it => it.language.code == @language) else project.editions.first()

pub fn open(chosen: Screen) {
  if chosen == @screen { return }
  @screen = chosen
  player.playback.stop()
  Window.scroll_to("top")
}

pub fn show_help(is_open: Bool) { @is_help_open = is_open }

pub fn watch(code: Str) {
  open(:compare)
  player.play_from_start(code)
}

pub fn edit_language(code: Str) {
  open(:languages)
  @language = code
}
