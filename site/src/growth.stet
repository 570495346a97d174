// A chart of how the pile has grown, and how much of it has been read.
import ./desk
import ./shift { Reading }
import ./time_text { clock_text }

const width = 270
const height = 150

// The axes end at round numbers, so that the chart isn't rescaled at every minute.
data Axes { minutes: Int, documents: Int }

fn axes_for(readings: [Reading]) -> Axes {
  minutes = max(readings.last()?.minute else 0, 1)
  documents = max(readings.map(reading => reading.expected).max() else 0, 1)
  Axes {
    minutes: minutes.round_up(if minutes <= 60 { 30 } else { 240 }),
    documents: documents.round_up(if documents <= 100 { 10 } else { 500 }),
  }
}

fn Axes.x(self, minute: Int) -> F64 { F64(minute * width) / F64(@minutes) }

fn Axes.y(self, documents: Int) -> F64 { F64(height) - F64(documents * height) / F64(@documents) }

fn Axes.line(self, readings: [Reading], count: fn(Reading) -> Int) -> Text {
  readings.map(r => "{@x(r.minute).to_fixed(1)},{@y(count(r)).to_fixed(1)}").join(" ")
}

fn Axes.area(self, readings: [Reading], count: fn(Reading) -> Int) -> Text {
  end = @x(readings.last()?.minute else 0)
  "0,{height} {@line(readings, count)} {end.to_fixed(1)},{height}"
}

// The labels beside the lines' ends are pushed apart, upward, when the lines are close.
fn Axes.label_heights(self, now: Reading) -> [F64; 3] {
  searchable = (@y(now.searchable) + 4.0).clamp(18.0, F64(height))
  known = min(@y(now.known) + 4.0, searchable - 12.0)
  [searchable, known, min(@y(now.expected) + 4.0, known - 12.0)]
}

pub view Growth() {
  live now = desk.reading
  live readings = desk.shift.history.filter(reading => reading.minute < @now.minute) + [@now]
  live axes = axes_for(@readings)
  live labels = @axes.label_heights(@now)
  live label_x = @axes.x(@now.minute) + 6.0

  <svg class="growth" viewBox="-36 -18 396 186" role="img" aria-label="The pile’s growth over time">
    for count in [0, @axes.documents / 2, @axes.documents] {
      <line class="grid" x2={width} y1={@axes.y(count)} y2={@axes.y(count)}/>
      <text class="tick" x="-5" y={@axes.y(count) + 3.0} text-anchor="end">
        {count.with_commas()}
      </text>
    }
    <polygon class="known" points={@axes.area(@readings, reading => reading.known)}/>
    <polygon class="searchable" points={@axes.area(@readings, reading => reading.searchable)}/>
    <polyline class="expected" points={@axes.line(@readings, reading => reading.expected)}/>
    <text class="searchable" x={@label_x} y={@labels[0]}>"searchable"</text>
    <text class="known" x={@label_x} y={@labels[1]}>"known"</text>
    <text class="expected" x={@label_x} y={@labels[2]}>"estimated total"</text>
    <text class="tick" y={height + 15}>{clock_text(0)}</text>
    <text class="tick" x={width} y={height + 15} text-anchor="end">
      {clock_text(@axes.minutes)}
    </text>
  </svg>
}
