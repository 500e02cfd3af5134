// Every time in this program is a whole number of milliseconds, so sums are exact.

// The latest time that can be entered is one hour, which is far beyond any explainer.
pub const max_time = 3_600_000

pub type Time = Int where 0 <= it <= max_time

// An action with no length would never be seen.
pub type Length = Int where 100 <= it <= max_time

// How long a whole guide runs. No guide comes near this bound of 31 years, which is only here so
// that a damaged file can't overflow the sums on it.
pub type RunningTime = Int where 0 < it <= 1_000_000_000_000

// Reads seconds as people write them: "4.5", "4,5", ".5" or "1:02.5". Digits after the third
// decimal place, which audio editors often give, are dropped.
pub fn parse(text: Str) -> Time? {
  decimal = text.trim().replace(",", ".")
  (whole, fraction) = decimal.cut('.')
  digits = fraction else ""
  if not digits.bytes.all(byte => byte.is_digit()) { return none }

  count = if whole.is_empty() and not digits.is_empty() { 0 } else { try whole_seconds(whole) }
  Time.of(count * 1000 + try digits.pad_end(3, '0').first_bytes(3).parse_digits(10))
}

pub fn parse_length(text: Str) -> Length? { Length.of(try parse(text)) }

fn whole_seconds(text: Str) -> Time? {
  (first, rest) = text.cut(':')
  leading = try Time.of(try first.parse_digits(10))
  after_colon = rest else return leading
  trailing = try after_colon.parse_digits(10)
  if trailing >= 60 { return none }
  Time.of(leading * 60 + trailing)
}

// Writes seconds exactly, with at least one decimal place: "4.0", "4.25".
pub fn seconds(time: Int) -> Text {
  (whole, rest) = (time / 1000, time % 1000)
  if rest % 100 == 0 { return "{whole}.{rest / 100}" }
  if rest % 10 == 0 { return "{whole}.{(rest / 10).zero_pad(2)}" }
  "{whole}.{rest.zero_pad(3)}"
}

// Writes a time as a player shows it, to the tenth of a second: "1:02.5".
pub fn clock(time: Int) -> Text {
  "{time / 60_000}:{(time / 1000 % 60).zero_pad(2)}.{time / 100 % 10}"
}
