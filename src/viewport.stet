// The range of time that's in view, and the cursor.
import ./clock { Instant }
import ./period { Period }

pub type Viewport {
  pub readonly first: Instant,  // of the log
  pub readonly last: Instant,
  pub readonly from: Instant,
  pub readonly to: Instant,
  pub readonly cursor: Instant,
}
  // The cursor is always in view, and the view is always inside the log.
  claim @first <= @from <= @cursor <= @to <= @last

pub fn Viewport.new(first: Instant, last: Instant) -> Viewport {
  require first <= last

  Viewport { first, last, from: first, to: last, cursor: first }
}

pub fn Viewport.span(self) -> Int { @to - @from }

// What's in view. Its instants are those that the cursor can be on without scrolling.
pub fn Viewport.period(self) -> Period {
  claim result.from == @from and result.to == @to

  Period { from: @from, to: @to }
}

// The view is as near to starting at `from` as the log and the cursor allow.
fn Viewport.placed(self, cursor: Int, from: Int, span: Int) -> Viewport {
  require 0 <= span <= @last - @first

  inside = cursor.clamp(@first, @last)
  start = from.clamp(max(@first, inside - span), min(inside, @last - span))
  Viewport { ..self, from: start, to: start + span, cursor: inside }
}

// Centers the view on the cursor, unless it's in view already.
pub fn Viewport.jumped_to(self, at: Int) -> Viewport {
  claim result.cursor == at.clamp(@first, @last) and result.span() == @span()
  claim @period().has(at) == (result.cursor == at and result.from == @from)

  @placed(at, if @from <= at <= @to { @from } else { at - @span() / 2 }, @span())
}

// Moves the cursor, and scrolls just enough to keep it in view.
pub fn Viewport.moved_by(self, distance: Int) -> Viewport {
  claim result.cursor == (@cursor + distance).clamp(@first, @last) and result.span() == @span()

  @placed(@cursor + distance, @from, @span())
}

// Moves the view and the cursor together.
pub fn Viewport.panned_by(self, distance: Int) -> Viewport {
  claim result.cursor == (@cursor + distance).clamp(@first, @last) and result.span() == @span()

  @placed(@cursor + distance, @from + distance, @span())
}

pub fn Viewport.zoomed_in(self) -> Viewport {
  claim result.cursor == @cursor
  claim @span() <= 2 * result.span() <= @span() + 1

  @placed(@cursor, @cursor - @span() / 4, @span().ceil_div(2))
}

pub fn Viewport.zoomed_out(self) -> Viewport {
  claim result.cursor == @cursor
  claim result.from <= @from and @to <= result.to
  claim result.span() == 2 * @span() or (result.from == @first and result.to == @last)

  @placed(@cursor, @from - @span() / 2, min(@span() * 2, @last - @first))
}

pub fn Viewport.whole(self) -> Viewport { Viewport { ..self, from: @first, to: @last } }

// The column that shows an instant, when the view is this many columns wide.
pub fn Viewport.column_of(self, at: Int, columns: Size) -> Int {
  Int(i128(at - @from) * columns / (@span() + 1))
}

// The times `start..end` that a column shows. When there are more columns than microseconds,
// neighbors show the same one.
pub fn Viewport.times_in(self, column: Size, columns: Size) -> (Int, Int) {
  require column < columns
  claim @from <= result.0 < result.1 <= @to + 1

  end = @start_of(column + 1, columns)
  (min(@start_of(column, columns), end - 1), end)
}

fn Viewport.start_of(self, column: Int, columns: Size) -> Int {
  @from + Int((i128(column) * (@span() + 1) + columns - 1) / columns)
}
