// A range of time, such as the one in view. Its last instant is in it, but has no length there. So
// a peak takes that instant in, and a sum of time, which is over `from..to`, doesn't.
import ./clock { Instant }
import ./gauge { Gauge, Peak }

pub data Period { from: Instant, to: Instant } where from <= to

pub spec fn Period.has(self, at: Int) -> Bool { @from <= at <= @to }

// The first of its instants at which the gauge is highest.
pub fn Period.peak_of(self, count: Gauge) -> Peak {
  claim @has(result.at) and result.level == count.level(result.at)
  claim every at: Int {
    if @has(at) { count.level(at) <= result.level }
  }

  claim every at in @from..result.at { count.level(at) < result.level }

  count.peak(@from, @to + 1)
}
