// How the run's minutes are put into words.

// The time of day, for work that began at eight on a Monday morning.
pub fn clock_text(minute: Int) -> Text {
  since_midnight = minute + 8 * 60
  day = ["Mon", "Tue", "Wed", "Thu", "Fri", "Sat", "Sun"][since_midnight / (24 * 60) % 7]
  "{day} {(since_midnight / 60 % 24).zero_pad(2)}:{(since_midnight % 60).zero_pad(2)}"
}

pub fn duration_text(minutes: Int) -> Text {
  if minutes < 60 { return "{minutes} min" }
  if minutes % 60 == 0 { "{minutes / 60} h" } else { "{minutes / 60} h {minutes % 60} min" }
}

expect [0, 65, 16 * 60].map(clock_text) == ["Mon 08:00", "Mon 09:05", "Tue 00:00"]
expect [59, 60, 135].map(duration_text) == ["59 min", "1 h", "2 h 15 min"]
