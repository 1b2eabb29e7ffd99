fn Viewport.shown(self) -> (Int, Int, Int) { (@from, @cursor, @to) }

test "zooming in centers the cursor, as far as the log allows" {
  start = Viewport(0, 1000).jumped_to(800)
  expect start.zoomed_in().shown() == (500, 800, 1000)
  expect start.zoomed_in().zoomed_in().shown() == (675, 800, 925)
  expect start.zoomed_in().zoomed_out() == start and start.zoomed_out() == start
  expect start.zoomed_in().zoomed_in().whole() == start
}

test "the view scrolls with the cursor, and stops at the log's ends" {
  start = Viewport(0, 1000).zoomed_in().zoomed_in()
  expect start.moved_by(260).shown() == (10, 260, 260)
  expect start.panned_by(100).shown() == (100, 100, 350)
  expect start.jumped_to(500).shown() == (375, 500, 625)
  expect start.jumped_to(5000).shown() == (750, 1000, 1000)
  expect start.moved_by(-1) == start
}

test "there's a way back from the deepest zoom" {
  var view = Viewport(0, 1000)
  for _ in 0..20 { view = view.zoomed_in() }
  expect view.span() == 1 and view.zoomed_out().span() == 2
}

test "an instant is among the times of its own column" (span: u16, offset: u16, width: u8) {
  view = Viewport(7, 7 + Int(span))
  (at, columns) = (7 + Int(offset) % (Int(span) + 1), Int(width) + 1)
  (start, end) = view.times_in(view.column_of(at, columns), columns)
  expect start <= at < end
}
