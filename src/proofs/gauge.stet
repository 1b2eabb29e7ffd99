// Why a gauge's running totals equal its levels added up one microsecond at a time.
part of gauge

// The first `count` points are those at or before the instant.
spec fn is_split(points: [Point], count: Int, at: Int) -> Bool {
  0 <= count <= points.size and every i in 0..points.size { (i < count) == (points[i].at <= at) }
}

spec fn running_total(points: [Point], at: Int) -> Int {
  last = points.last() else return 0
  if last.at <= at {
    total_before(points, at)
  } else {
    running_total(points[..points.size - 1], at)
  }
}

proof fn last_point_decides(points: [Point], count: Int, at: Int) {
  require is_split(points, count, at)
  claim last_level(points, at) == if count == 0 { 0 } else { points[count - 1].level }
  claim running_total(points, at) == total_before(points[..count], at)

  if count < points.size { last_point_decides(points[..points.size - 1], count, at) }
}

proof fn total_grows_by_the_level(points: [Point], at: Int) {
  require every j in 0..points.size {
    every i in 0..j { points[i].at < points[j].at }
  }

  require every j in 0..points.size { points[j].total == total_before(points[..j], points[j].at) }
  claim running_total(points, at + 1) == running_total(points, at) + last_level(points, at)

  if points.size > 0 { total_grows_by_the_level(points[..points.size - 1], at) }
}

proof fn totals_add_up(gauge: Gauge, from: Int, to: Int) {
  require from <= to
  claim running_total(gauge.points, to) - running_total(gauge.points, from)
    == gauge.level_sum(from, to)
  claim gauge.level_sum(from, to) >= 0
  claim (gauge.level_sum(from, to) > 0) == any at in from..to { gauge.level(at) > 0 }
  decreases to - from

  if from < to {
    totals_add_up(gauge, from, to - 1)
    total_grows_by_the_level(gauge.points, to - 1)
  }
}
