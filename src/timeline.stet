// What the screen shows over a range of time: each session's lane, the waiting that each
// transaction caused, and the deadlocks. It's worked out once, by playing the whole log.
import ./clock { Instant }
import ./gauge { Gauge }
import ./history { History, ResourceId, SessionId, Step, TransactionId }
import ./period { Period }
import ./replay { Replay, Standing }

// Each gauge is 1 while that's true of the session.
pub data Lane {
  has_locks: Gauge = Gauge(),  // held or queued
  is_waiting: Gauge = Gauge(),
  is_blocking: Gauge = Gauge(),      // It's a head, with others behind it.
  is_only_waiting: Gauge = Gauge(),  // A head can be waiting too, and is drawn as blocking.
  is_deadlocked: Gauge = Gauge(),
  // When it was caught in each deadlock. The gauge misses one that's broken in the same instant.
  deadlock_times: List<Instant> = [],
}

pub fn Lane.has_deadlock_in(self, from: Int, to: Int) -> Bool {
  next = @deadlock_times.get(@deadlock_times.partition_point(at => at < from))
  (next is some(at) and at < to) or @is_deadlocked.area(from, to) > 0
}

// A circular wait formed at this step, or took in another session.
pub data Deadlock { at: Instant, step: Step, members: List<SessionId> }

// What's charged for waiting: a transaction, or a resource's unknown blocker.
pub type Cause = transaction(TransactionId) | unknown(ResourceId)

pub type Timeline {
  pub readonly log: History,
  pub readonly lanes: SideTable<SessionId, Lane>,
  pub readonly waiting_count: Gauge = Gauge(),
  pub readonly charges: Map<Cause, Gauge> = Map(),
  pub readonly deadlocks: List<Deadlock> = [],
}
  // Each deadlock has the time of its step, and they're in order.
  claim every deadlock in @deadlocks {
    1 <= deadlock.step <= @log.changes.size and @log.changes[deadlock.step - 1].at == deadlock.at
  }
  claim every j in 0..@deadlocks.size {
    every i in 0..j { @deadlocks[i].at <= @deadlocks[j].at }
  }

pub fn Timeline.new(take log: History) -> Timeline {
  lanes = SideTable<SessionId, Lane>.filled(log.sessions, Lane {})
  var timeline = Timeline { log, lanes }
  timeline.trace_locks()
  timeline.trace_blame()
  for _, edit lane in timeline.lanes {
    lane.is_only_waiting = lane.is_waiting.unless(lane.is_blocking)
  }

  timeline
}

// The first instant at which the most sessions were waiting.
pub fn Timeline.worst_pileup(self, view: Period) -> Instant { view.peak_of(@waiting_count).at }

// The deadlocks that formed in `from..to`.
pub fn Timeline.deadlocks_in(self, from: Int, to: Int) -> [Deadlock] {
  claim every deadlock in result { from <= deadlock.at < to and @deadlocks.has(deadlock) }
  claim every deadlock in @deadlocks {
    if from <= deadlock.at < to { result.has(deadlock) }
  }

  formed = @deadlocks[..@deadlocks.partition_point(deadlock => deadlock.at < to)]
  formed[formed.partition_point(deadlock => deadlock.at < from)..]
}

fn one_if(condition: Bool) -> Size {
  if condition { 1 } else { 0 }
}

data Tally { held: Int = 0, queued: Int = 0 }

fn Timeline.trace_locks(edit self) {
  var tallies = SideTable<SessionId, Tally>.filled(@log.sessions, Tally {}), waiting_count = 0
  for position, change in @log.changes {
    lock = @log.locks[change.lock]
    edit tally = tallies[lock.session]
    waiting_count -= one_if(tally.queued > 0)
    tally.held += one_if(lock.is_held(position + 1)) - one_if(lock.is_held(position))
    tally.queued += one_if(lock.is_queued(position + 1)) - one_if(lock.is_queued(position))
    waiting_count += one_if(tally.queued > 0)
    @lanes[lock.session].has_locks.set(change.at, one_if(tally.held + tally.queued > 0))
    @lanes[lock.session].is_waiting.set(change.at, one_if(tally.queued > 0))
    @waiting_count.set(change.at, waiting_count)
  }
}

fn Timeline.trace_blame(edit self) {
  proved require @deadlocks.is_empty()

  var replay = Replay(@log)

  // The transactions that were charged when each session was last counted.
  var charged = Map<SessionId, List<TransactionId>>()
  for step in 1..=@log.changes.size {
    at = @log.changes[step - 1].at
    if replay.advance(@log) is some(members) { @add_deadlock(Deadlock { at, step, members }) }
    if @log.changes.get(step)?.at == some(at) { continue }
    recount = replay.end_instant(@log, at)
    for (resource, stuck_count) in recount.unknown_blockers {
      @charge(:unknown(resource), at, stuck_count)
    }

    for standing in recount.sessions {
      @record(standing, at, edit charged.get_or_insert(standing.session, []))
    }
  }
}

fn Timeline.add_deadlock(edit self, take added: Deadlock) {
  proved require 1 <= added.step <= @log.changes.size
    and @log.changes[added.step - 1].at == added.at
  proved require every deadlock in @deadlocks { deadlock.step < added.step }
  claim every deadlock in @deadlocks { deadlock.step <= old added.step }

  for member in added.members { @lanes[member].deadlock_times.push(added.at) }
  @deadlocks.push(added)
}

// The session's new charges take the place of those in `charged`.
fn Timeline.record(edit self, standing: Standing, at: Instant, edit charged: List<TransactionId>) {
  while charged.pop() is some(transaction) { @charge(:transaction(transaction), at, 0) }
  for charge in standing.charges {
    @charge(:transaction(charge.transaction), at, charge.stuck_count)
    charged.push(charge.transaction)
  }

  @lanes[standing.session].is_blocking.set(at, one_if(not standing.charges.is_empty()))
  @lanes[standing.session].is_deadlocked.set(at, one_if(standing.is_deadlocked))
}

fn Timeline.charge(edit self, cause: Cause, at: Instant, stuck_count: Size) {
  @charges.get_or_insert(cause, Gauge()).set(at, stuck_count)
}
