// The keyboard shortcuts. Space and the arrows are left to whichever control has the focus.
import browser
import widgets/shortcuts { Command }
import ./marker
import ./navigation
import ./player
import ./project

pub type Shortcut = play | previous | next | listen | mark(marker.Edge) | undo | redo | help

const for_player: List<Command<Shortcut>> = [
  Command { id: :play, label: "Play or pause", keys: "k" },
  Command { id: :previous, label: "Previous action", keys: "j" },
  Command { id: :next, label: "Next action", keys: "l" },
]

const for_waveform: List<Command<Shortcut>> = [
  Command { id: :listen, label: "Play or pause a recording", keys: "k" },
  Command { id: :mark(:start), label: "Mark a phrase's start", keys: "i" },
  Command { id: :mark(:end), label: "Mark a phrase's end", keys: "o" },
]

const for_history: List<Command<Shortcut>> = [
  Command { id: :undo, label: "Undo", keys: "mod+z" },
  Command { id: :redo, label: "Redo", keys: "mod+shift+z" },
]

const for_every_screen: List<Command<Shortcut>> =
  for_history + [Command { id: :help, label: "Show this help", keys: "?" }]

pub const all = for_player + for_waveform + for_every_screen

var listener = shortcuts.Listener()

pub fn press(key: KeyEvent) {
  // In a grid a plain key is typing, even on a cell that can't take it.
  commands = if document.active_element?.closest("[role=grid]") is not none {
    for_history
  } else if navigation.screen == :compare {
    for_player + for_every_screen
  } else if marker.is_shown {
    for_waveform + for_every_screen
  } else {
    for_every_screen
  }

  shortcut = @listener.press(key, commands) else return
  match shortcut {
    :play => player.playback.play_or_pause()
    :previous => player.go_to_previous_action()
    :next => player.go_to_next_action()
    :listen => marker.playback.play_or_pause()
    :mark(edge) => marker.mark(edge)
    :undo => project.undo_change()
    :redo => project.redo_change()
    :help => navigation.show_help(true)
  }
}
