// A count that changes over time, such as how many sessions are waiting. It keeps running totals,
// so that adding it up over a long range is as quick as over a short one.
import ./clock { Instant }

// The level holds from `at` until the next point. `total` is the area under all that's before it.
data Point { at: Instant, level: Size, total: i128 }

pub type Gauge { points: List<Point> = [] }

pub fn Gauge.new() -> Gauge { Gauge {} }

// Calls have to come in order of time. Of several with the same time, the last one counts.
pub fn Gauge.set(edit self, at: Instant, level: Size) {
  require if @points.last() is some(last) { last.at <= at }

  if @points.last()?.at == some(at) { _ = @points.pop() }
  previous = @points.last() else Point { at, level: 0, total: 0 }
  if previous.level != level {
    @points.push(Point { at, level, total: previous.total_until(at) })
  }
}

fn Point.total_until(self, at: Int) -> i128 { @total + i128(@level) * (i128(at) - @at) }

fn Gauge.count_until(self, at: Int) -> Size { @points.partition_point(point => point.at <= at) }

fn Gauge.total_until(self, at: Int) -> i128 {
  point = @points[..@count_until(at)].last() else return 0
  point.total_until(at)
}

pub fn Gauge.level_at(self, at: Int) -> Size { @points[..@count_until(at)].last()?.level else 0 }

// The sum of the level over each microsecond in `from..to`.
pub fn Gauge.area(self, from: Int, to: Int) -> i128 { @total_until(to) - @total_until(from) }

pub data Peak { at: Instant, level: Size }

// The first instant with the highest level in `from..to`, or `from` if that range is empty.
pub fn Gauge.peak(self, from: Instant, to: Int) -> Peak {
  var peak = Peak { at: from, level: @level_at(from) }
  for point in @points[@count_until(from)..] {
    if point.at >= to { break }
    if point.level > peak.level { peak = Peak { at: point.at, level: point.level } }
  }

  peak
}
