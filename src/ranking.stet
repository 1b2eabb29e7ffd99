// Ranks transactions and unknown blockers by the waiting that they caused in the period in view.
import ./clock { Instant }
import ./gauge { Gauge, Peak }
import ./history { Loss }
import ./period { Period }
import ./timeline { Cause, Timeline }

// `caused` adds up the microseconds that each session waited.
pub data Culprit { cause: Cause, caused: i128 }

// Of two that caused as much, the one that began earlier is first, and an unknown blocker is last.
pub fn rank(timeline: Timeline, view: Period) -> List<Culprit> {
  claim every i in 1..result.size { result[i - 1].caused >= result[i].caused }
  claim every culprit in result {
    culprit.caused > 0
      and timeline.charges.get(culprit.cause) is some(charge)
      and culprit.caused == charge.level_sum(view.from, view.to)
  }

  claim every cause, charge in timeline.charges {
    if charge.level_sum(view.from, view.to) > 0 {
      any culprit in result { culprit.cause == cause }
    }
  }

  // Nobody is ranked twice, or for waiting that's out of view.
  claim every j in 0..result.size {
    every i in 0..j { result[i].cause != result[j].cause }
  }

  claim every culprit in result {
    timeline.charges.get(culprit.cause) is some(charge)
      and any at in view.from..view.to { charge.level(at) > 0 }
  }

  var culprits = List<Culprit>()
  for cause, charge in timeline.charges {
    invariant every culprit in culprits { not _rest.has(culprit.cause) }
    invariant every j in 0..culprits.size {
      every i in 0..j { culprits[i].cause != culprits[j].cause }
    }

    caused = charge.area(view.from, view.to)
    if caused > 0 { culprits.push(Culprit { cause, caused }) }
  }

  culprits.sort_by(culprit => match culprit.cause {
    :transaction(id) => (-culprit.caused, false, Int(id))
    :unknown(resource) => (-culprit.caused, true, Int(resource))
  })

  culprits
}

fn Culprit.charge(self, timeline: Timeline) -> read Gauge {
  timeline.charges.get(@cause) else panic("a culprit has been charged")
}

// The first instant in view with the most sessions stuck behind it. Unlike `rank` and
// `longest_idle`, which count time, this takes in the view's last instant.
pub fn Culprit.peak(self, timeline: Timeline, view: Period) -> Peak {
  claim view.has(result.at) and result.level == @charge(timeline).level(result.at)
  claim every at: Int {
    if view.has(at) { @charge(timeline).level(at) <= result.level }
  }

  claim every at in view.from..result.at { @charge(timeline).level(at) < result.level }

  view.peak_of(@charge(timeline))
}

// Goes back from `end` until the microsecond before is charged.
spec fn last_charged(charge: Gauge, start: Int, end: Int) -> Int {
  claim min(start, end) <= result <= end and (result <= start or charge.level(result - 1) > 0)
  claim every at in result..end { charge.level(at) == 0 }
  decreases end - start

  if end <= start or charge.level(end - 1) > 0 { end } else { last_charged(charge, start, end - 1) }
}

// What counts of the silence that follows one of the session's lines, if it was idle then and kept
// someone waiting in view. The claims use this, and it shares no code with `longest_idle`.
spec fn Culprit.idle_length(self, timeline: Timeline, line: Int, view: Period) -> Int? {
  :transaction(id) = @cause else return none
  session = timeline.log.transactions[id].session
  times = timeline.log.sessions[session].line_times
  start = try times.get(line)
  next = if line + 1 < times.size { times[line + 1] } else { timeline.log.last }
  lane = try timeline.lanes.get(session)
  charge = try timeline.charges.get(@cause)
  is_lost = timeline.log.losses.has(Loss { transaction: id, after_line: line })
  end = if is_lost { last_charged(charge, start, next) } else { next }
  is_idle = end - start >= 1_000_000 and lane.is_waiting.level(start) == 0
  is_to_blame = any at in view.from..view.to { start <= at < end and charge.level(at) > 0 }
  if is_idle and is_to_blame { end - start } else { none }
}

spec fn Culprit.line_times(self, timeline: Timeline) -> [Instant] {
  :transaction(id) = @cause else return []
  timeline.log.sessions[timeline.log.transactions[id].session].line_times
}

// A time in which a session logged nothing.
pub data Silence { since: Instant, length: Int }

// Its longest silence during which it kept someone waiting in view, including any part that's out
// of view. Of two that are as long, it's the first. An unknown blocker has none.
pub fn Culprit.longest_idle(self, timeline: Timeline, view: Period) -> Silence? {
  spec lines = @line_times(timeline)
  claim every line in 0..lines.size {
    if @idle_length(timeline, line, view) is some(length) {
      result is some(longest) and length <= longest.length
    }
  }

  claim if result is some(longest) {
    any line in 0..lines.size {
      @idle_length(timeline, line, view) is some(length)
        and length == longest.length
        and lines[line] == longest.since
    }
  }

  :transaction(id) = @cause else return none
  session = timeline.log.transactions[id].session
  times = timeline.log.sessions[session].line_times
  var silences = List<Silence>()
  for position, start in times {
    invariant every line in 0..position {
      if @idle_length(timeline, line, view) is some(length) {
        any found in silences { found.length == length }
      }
    }

    var end: Int = times.get(position + 1) else timeline.log.last

    // A session that loses a lock has probably been killed, and isn't idle for the rest of the log.
    if timeline.log.loses_lock(id, after_line: position) {
      end = @charge(timeline).last_end(start, end)
    }

    if end - start >= history.idle_after
        and timeline.lanes[session].is_waiting.level_at(start) == 0
        and @charge(timeline).area(max(start, view.from), min(end, view.to)) > 0 {
      silences.push(Silence { since: start, length: end - start })
    }
  }

  silences.max_by(silence => silence.length)
}
