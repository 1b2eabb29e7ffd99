// The terms of the claims about building a History.
part of history

spec fn History.has_nothing_after(self, at: Int) -> Bool {
  (every change in @changes { change.at <= at }) and every session in @sessions {
    every time in session.line_times { time <= at }
  }
}

// How many more locks have ended than there are warnings.
spec fn History.unwarned_ends(self) -> Int {
  @locks.count(lock => lock.ended is not none) - @warnings.size
}

spec fn History.has_warning_on(self, line: Int) -> Bool {
  any warning in @warnings { warning.line == line }
}
