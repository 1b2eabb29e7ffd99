// A count that changes over time, such as how many sessions are waiting. It keeps running totals,
// so that adding it up over a long range is as quick as over a short one.
part proofs/gauge

import ./clock { Instant }

// The level holds from `at` until the next point. `total` is the area under all that's before it.
data Point { at: Instant, level: Size, total: i128 }

pub type Gauge { points: List<Point> = [] }
  claim every j in 0..@points.size {
    every i in 0..j { @points[i].at < @points[j].at }
  }
  claim every j in 0..@points.size {
    @points[j].total == total_before(@points[..j], @points[j].at)
  }

// The level that was last set at or before an instant. The claims go by this, and not by the
// totals.
pub spec fn Gauge.level(self, at: Int) -> Int { last_level(@points, at) }

// The levels in each microsecond of `from..to`, added up one by one.
pub spec fn Gauge.level_sum(self, from: Int, to: Int) -> Int {
  range_list(from, to).sum(at => @level(at))
}

spec fn last_level(points: [Point], at: Int) -> Int {
  claim result >= 0

  last = points.last() else return 0
  if last.at <= at { last.level } else { last_level(points[..points.size - 1], at) }
}

spec fn total_before(so_far: [Point], at: Int) -> Int {
  last = so_far.last() else return 0
  last.total + last.level * (at - last.at)
}

pub fn Gauge.new() -> Gauge {
  claim every at: Int { result.level(at) == 0 }

  Gauge {}
}

// Calls have to come in order of time. Of several with the same time, the last one counts.
pub fn Gauge.set(edit self, at: Instant, level: Size) {
  require if @points.last() is some(last) { last.at <= at }
  claim every time: Int {
    @level(time) == if time < at { (old self).level(time) } else { level }
  }

  if @points.last()?.at == some(at) { _ = @points.pop() }
  previous = @points.last() else Point { at, level: 0, total: 0 }
  if previous.level != level {
    @points.push(Point { at, level, total: previous.total_until(at) })
  }
}

fn Point.total_until(self, at: Int) -> i128 { @total + i128(@level) * (i128(at) - @at) }

fn Gauge.count_until(self, at: Int) -> Size {
  claim is_split(@points, result, at)

  @points.partition_point(point => point.at <= at)
}

fn Gauge.total_until(self, at: Int) -> i128 {
  claim result == running_total(@points, at)

  proof last_point_decides(@points, @count_until(at), at)
  point = @points[..@count_until(at)].last() else return 0
  point.total_until(at)
}

pub fn Gauge.level_at(self, at: Int) -> Size {
  claim result == @level(at)

  proof last_point_decides(@points, @count_until(at), at)
  @points[..@count_until(at)].last()?.level else 0
}

// The sum of the level over each microsecond in `from..to`.
pub fn Gauge.area(self, from: Int, to: Int) -> i128 {
  claim if from <= to { result == @level_sum(from, to) }
  claim (result > 0) == any at in from..to { @level(at) > 0 }

  proof totals_add_up(self, min(from, to), max(from, to))
  @total_until(to) - @total_until(from)
}

// The end of the last microsecond of `from..to` in which the level isn't 0, or else `from`.
pub fn Gauge.last_end(self, from: Int, to: Int) -> Int {
  require from <= to
  claim from <= result <= to and (result == from or @level(result - 1) > 0)
  claim every at in result..to { @level(at) == 0 }

  so_far = @points[..@count_until(to - 1)]
  last = so_far.find_last_where(point => point.level > 0) else return from
  max(so_far.get(last + 1)?.at else to, from)
}

// The same levels, but 0 wherever the other gauge isn't.
pub fn Gauge.unless(self, other: Gauge) -> Gauge {
  var rest = Gauge()
  for at in (@points + other.points).map(point => point.at).sorted() {
    rest.set(at, if other.level_at(at) == 0 { @level_at(at) } else { 0 })
  }

  rest
}

pub data Peak { at: Instant, level: Size }

// The first instant with the highest level in `from..to`, or `from` if that range is empty.
pub fn Gauge.peak(self, from: Instant, to: Int) -> Peak {
  claim result.level == @level(result.at) and (result.at == from or from < result.at < to)
  claim every at in from..to { @level(at) <= result.level }
  claim every at in from..result.at { @level(at) < result.level }

  var peak = Peak { at: from, level: @level_at(from) }
  later = @points[@count_until(from)..]
  for position, point in later {
    invariant peak.level == @level(peak.at) and (peak.at == from or from < peak.at < to)
    invariant every at in from..to {
      if position == later.size or at < later[position].at { @level(at) <= peak.level }
    }

    if point.at >= to { break }
    if point.level > peak.level { peak = Peak { at: point.at, level: point.level } }
  }

  peak
}
