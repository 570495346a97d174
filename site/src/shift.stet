// One run through a trove: the pile, the workers, the clock, and how the totals have moved.
import ./crew { Worker }
import ./forecast
import ./pile { Pile }
import ./trove { Stage, Trove }

pub data Reading { minute: Int, searchable: Int, known: Int, expected: Int }

pub data Shift { pile: Pile, workers: List<Worker>, minute: Int = 0, history: List<Reading> = [] }

pub fn Shift.new(take trove: Trove) -> Shift {
  var shift = Shift { pile: Pile(trove), workers: crew.starting_crew() }
  shift.history.push(shift.reading())
  shift
}

pub fn Shift.reading(self) -> Reading {
  known = @pile.known()
  Reading {
    minute: @minute,
    searchable: known.count(id => @pile.status(id) == :searchable),
    known: known.size,
    expected: known.size + forecast.of(@pile).hidden(),
  }
}

pub fn Shift.is_anyone_busy(self) -> Bool {
  Stage.all.any(stage => not crew.in_hand(@pile, @workers, stage).is_empty())
}

// The clock stands still while nobody has anything to do.
pub fn Shift.advance(edit self, minutes: Int) {
  for _ in 0..minutes {
    if not @is_anyone_busy() { return }
    crew.work_a_minute(edit @pile, @workers)
    @minute += 1

    // The chart is stretched widest at the start, so that's when it needs every minute.
    if @minute < 30 or @minute % 5 == 0 { @history.push(@reading()) }
  }
}

// The time of day, for work that began at eight on a Monday morning.
pub fn clock_text(minute: Int) -> Text {
  since_midnight = minute + 8 * 60
  day = ["Mon", "Tue", "Wed", "Thu", "Fri", "Sat", "Sun"][since_midnight / (24 * 60) % 7]
  "{day} {(since_midnight / 60 % 24).zero_pad(2)}:{(since_midnight % 60).zero_pad(2)}"
}

pub fn duration_text(minutes: Int) -> Text {
  if minutes < 60 { return "{minutes} min" }
  if minutes % 60 == 0 { "{minutes / 60} h" } else { "{minutes / 60} h {minutes % 60} min" }
}

expect [0, 65, 16 * 60].map(clock_text) == ["Mon 08:00", "Mon 09:05", "Tue 00:00"]
expect [59, 60, 135].map(duration_text) == ["59 min", "1 h", "2 h 15 min"]
