// Times as they're typed into a grid, which shows each type's message when it refuses an entry.
import ../rules/times { Length, Time }

pub type TimeEntry = Text
  where it.is_blank() or times.parse(it) is not none,
    "must be a time in the first hour, such as 4.5 or 1:02.5"

pub type LengthEntry = Text
  where it.is_blank() or times.parse_length(it) is not none, "must be from 0.1 to 3600 seconds"

pub fn time_entry(time: Time?) -> TimeEntry? { TimeEntry.of(times.seconds(try time)) }

pub fn length_entry(length: Length?) -> LengthEntry? { LengthEntry.of(times.seconds(try length)) }
