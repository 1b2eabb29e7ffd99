type Small = Int where 0 <= it <= 3

test "a gauge agrees with a list of its level in each microsecond" (
  changes: List<(Small, Small)>,
  start: u8,
  width: u8,
) {
  var gauge = Gauge(), levels = List<Int>(), current = 0
  for (gap, level) in changes {
    levels.grow_by(gap, current)
    gauge.set(levels.size, level)
    current = level
  }

  from = Int(start) % (levels.size + 1)
  to = from + Int(width) + 1
  levels.grow_to(to, current)
  highest = levels[from..to].max() else panic("the range isn't empty")
  expect gauge.level_at(from) == levels[from]
  expect gauge.area(from, to) == levels[from..to].sum()
  expect gauge.peak(from, to).level == highest
  expect levels[from..to].find(highest) == some(gauge.peak(from, to).at - from)
}

test "thousands of sessions can wait for thousands of years" {
  var gauge = Gauge()
  gauge.set(0, 5000)
  expect gauge.area(0, 1 << 58) == i128(5000) << 58
}
