// Every error that the page shows as a notice goes through here, and says how long it stays.
import widgets/toasts

pub table Stay | duration: Duration {
  short        | 5s
  long         | 10s
}

pub fn show_error(text: Str, stay: Stay) {
  toasts.show(text, kind: :error, duration: stay.duration)
}
