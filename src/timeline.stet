// What the screen shows over a range of time: each session's lane, the waiting that each
// transaction caused, and the deadlocks. It's worked out once, by playing the whole log.
//
// A session is a *head* while nothing is in its way, or while it's deadlocked. A head's transaction
// is charged for each other session that waits for it, directly or behind another waiter. An
// unknown blocker is always a head, and is charged in the same way.
import ./clock { Instant }
import ./gauge { Gauge }
import ./history { History, Lock, LockId, ResourceId, SessionId, Step, TransactionId }
import ./lock_table { LockTable, Reach }
import ./unknown_waits { UnknownWaits }

// Each gauge is 1 while that's true of the session.
pub data Lane {
  has_locks: Gauge = Gauge(),  // held or queued
  is_waiting: Gauge = Gauge(),
  is_blocking: Gauge = Gauge(),      // It's a head, with others behind it.
  is_only_waiting: Gauge = Gauge(),  // A head can be waiting too, and is drawn as blocking.
  is_deadlocked: Gauge = Gauge(),
  // When it was caught in each deadlock. The gauge misses one that's broken in the same instant.
  deadlock_times: List<Instant> = [],
}

pub fn Lane.has_deadlock_in(self, from: Int, to: Int) -> Bool {
  next = @deadlock_times.get(@deadlock_times.partition_point(at => at < from))
  (next is some(at) and at < to) or @is_deadlocked.area(from, to) > 0
}

// A circular wait formed at this step, or took in another session.
pub data Deadlock { at: Instant, step: Step, members: List<SessionId> }

// What's charged for waiting: a transaction, or a resource's unknown blocker.
pub type Cause = transaction(TransactionId) | unknown(ResourceId)

pub type Timeline {
  pub readonly log: History,
  pub readonly lanes: SideTable<SessionId, Lane>,
  pub readonly waiting_count: Gauge = Gauge(),
  pub readonly charges: Map<Cause, Gauge> = Map(),
  pub readonly deadlocks: List<Deadlock> = [],
}
  // Each deadlock has the time of its step, and they're in order.
  claim every deadlock in @deadlocks {
    1 <= deadlock.step <= @log.changes.size and @log.changes[deadlock.step - 1].at == deadlock.at
  }
  claim every j in 0..@deadlocks.size {
    every i in 0..j { @deadlocks[i].at <= @deadlocks[j].at }
  }

pub fn Timeline.new(take log: History) -> Timeline {
  lanes = SideTable<SessionId, Lane>.filled(log.sessions, Lane {})
  var timeline = Timeline { log, lanes }
  timeline.trace_locks()
  timeline.trace_blame()
  for _, edit lane in timeline.lanes {
    lane.is_only_waiting = lane.is_waiting.unless(lane.is_blocking)
  }

  timeline
}

// The deadlocks that formed in `from..to`.
pub fn Timeline.deadlocks_in(self, from: Int, to: Int) -> [Deadlock] {
  claim every deadlock in result { from <= deadlock.at < to and @deadlocks.has(deadlock) }
  claim every deadlock in @deadlocks {
    if from <= deadlock.at < to { result.has(deadlock) }
  }

  formed = @deadlocks[..@deadlocks.partition_point(deadlock => deadlock.at < to)]
  formed[formed.partition_point(deadlock => deadlock.at < from)..]
}

fn one_if(condition: Bool) -> Size {
  if condition { 1 } else { 0 }
}

data Tally { held: Int = 0, queued: Int = 0 }

fn Timeline.trace_locks(edit self) {
  var tallies = SideTable<SessionId, Tally>.filled(@log.sessions, Tally {}), waiting_count = 0
  for position, change in @log.changes {
    lock = @log.locks[change.lock]
    edit tally = tallies[lock.session]
    waiting_count -= one_if(tally.queued > 0)
    tally.held += one_if(lock.is_held(position + 1)) - one_if(lock.is_held(position))
    tally.queued += one_if(lock.is_queued(position + 1)) - one_if(lock.is_queued(position))
    waiting_count += one_if(tally.queued > 0)
    @lanes[lock.session].has_locks.set(change.at, one_if(tally.held + tally.queued > 0))
    @lanes[lock.session].is_waiting.set(change.at, one_if(tally.queued > 0))
    @waiting_count.set(change.at, waiting_count)
  }
}

type Replay {
  locks: LockTable,
  unknown_waits: UnknownWaits,
  // The sessions whose charges may have changed in the current instant.
  stale: Set<SessionId> = Set(),
  // This has every deadlocked session, and stale ones whose deadlock has just been broken.
  maybe_deadlocked: Set<SessionId> = Set(),
  // Heads whose locks have the same waiters have the same pileup, which is counted once in each
  // instant.
  pileup_sizes: Map<List<Reach>, Size> = Map(),
  // So do the members of a deadlock.
  deadlock_pileups: Map<SessionId, Size> = Map(),
  // The transactions that were charged when each session was last counted.
  charged: Map<SessionId, List<TransactionId>> = Map(),
}

fn Timeline.trace_blame(edit self) {
  proved require @deadlocks.is_empty()

  var replay = Replay { locks: LockTable(@log), unknown_waits: UnknownWaits(@log) }
  for step in 1..=@log.changes.size {
    change = @log.changes[step - 1]
    if not replay.locks.advance_if_uncontested(@log) {
      @apply(edit replay, @log.locks[change.lock], step, change.at)
    }

    if @log.changes.get(step)?.at == some(change.at) { continue }
    if not @log.spells.stalls.is_empty() { @recount_unknown(edit replay, change.at) }
    if replay.stale.is_empty() { continue }
    for session in replace(edit replay.stale, Set()) { @recount(edit replay, session, change.at) }
    replay.pileup_sizes = Map()
    replay.deadlock_pileups = Map()
  }
}

// A change to a lock can alter the pileups of the sessions ahead of its owner, and can make or
// unmake heads of those directly behind it. Nobody else needs counting again.
fn Timeline.apply(edit self, edit replay: Replay, lock: Lock, step: Step, at: Instant) {
  proved require 1 <= step <= @log.changes.size and @log.changes[step - 1].at == at
  proved require every deadlock in @deadlocks { deadlock.step < step }
  claim every deadlock in @deadlocks { deadlock.step <= step }

  circle_before = replay.mark_stale(@log, lock)
  for waiter in replay.locks.advance(@log) { replay.stale.add(@log.locks[waiter].session) }
  circle = replay.mark_stale(@log, lock)
  if not circle.all(member => circle_before.has(member)) {
    @deadlocks.push(Deadlock { at, step, members: circle.keys().sorted() })
    replay.maybe_deadlocked.add_all(circle)
    for member in circle { @lanes[member].deadlock_times.push(at) }
  }
}

// Returns the members of the deadlock that the lock's owner is in, if there is one.
fn Replay.mark_stale(edit self, log: History, lock: Lock) -> Set<SessionId> {
  @stale.add(lock.session)
  if not @locks.is_blocked(lock.session) { return Set() }
  own_locks = @locks.locks_of(lock.session)
  ahead = @locks.search(log, own_locks, :ahead)
  @stale.add_all(ahead)
  if not ahead.has(lock.session) { return Set() }
  ahead.intersection(@locks.search(log, own_locks, :behind))
}

// An unknown blocker's pileup changes with its own waiters, and with their pileups. A session that
// begins or ceases to wait for one is left stale, since that can unmake or make a head.
fn Timeline.recount_unknown(edit self, edit replay: Replay, at: Instant) {
  var resources = Set<ResourceId>()
  for session in replay.stale {
    resources.extend(replay.unknown_waits.directly_ahead(session))
  }

  while replay.unknown_waits.advance(@log, at) is some(request) {
    resources.add(@log.locks[request].resource)
    replay.stale.add(@log.locks[request].session)
  }

  for resource in resources {
    stuck_count = replay.locks.count_from(@log, replay.unknown_waits.directly_behind(resource))
    @charge(:unknown(resource), at, stuck_count)
  }
}

fn Timeline.recount(edit self, edit replay: Replay, session: SessionId, at: Instant) {
  charges = replay.charges_of(@log, session)
  edit charged = replay.charged.get_or_insert(session, [])
  while charged.pop() is some(transaction) { @charge(:transaction(transaction), at, 0) }
  for (transaction, stuck_count) in charges {
    @charge(:transaction(transaction), at, stuck_count)
    charged.push(transaction)
  }

  @lanes[session].is_blocking.set(at, one_if(not charges.is_empty()))
  @lanes[session].is_deadlocked.set(at, one_if(replay.deadlock_pileup(@log, session) is not none))
}

fn Timeline.charge(edit self, cause: Cause, at: Instant, stuck_count: Size) {
  @charges.get_or_insert(cause, Gauge()).set(at, stuck_count)
}

// If the session is a head, each of its transactions that has others stuck behind it, and how many.
fn Replay.charges_of(edit self, log: History, session: SessionId) -> List<(TransactionId, Size)> {
  behind_deadlock = @deadlock_pileup(log, session)
  if behind_deadlock is none
      and (@unknown_waits.is_waiting(session) or @locks.is_blocked(session)) {
    return []
  }

  by_transaction = @locks.locks_of(session).group_by(id => log.locks[id].transaction)
  var charges = List<(TransactionId, Size)>()
  for transaction, locks in by_transaction {
    stuck_count = match behind_deadlock {
      some(count) if by_transaction.size == 1 => count
      else => @pileup_size(log, session, locks)
    }

    if stuck_count > 0 { charges.push((transaction, stuck_count)) }
  }

  charges
}

// If the session is deadlocked, how many others are stuck behind it, including the other members.
fn Replay.deadlock_pileup(edit self, log: History, session: SessionId) -> Size? {
  if not @maybe_deadlocked.has(session) { return none }
  if @deadlock_pileups.get(session) is some(count) { return count }
  own_locks = @locks.locks_of(session)
  behind = @locks.search(log, own_locks, :behind)
  if not behind.has(session) {
    @maybe_deadlocked.swap_remove(session)
    return none
  }

  count = behind.count(stuck => stuck != session)
  for member in behind.intersection(@locks.search(log, own_locks, :ahead)) {
    @deadlock_pileups[member] = count
  }

  count
}

// How many other sessions are stuck behind these locks of the session's.
fn Replay.pileup_size(edit self, log: History, session: SessionId, locks: [LockId]) -> Size {
  if @locks.is_blocked(session) {
    return @locks.search(log, locks, :behind).count(stuck => stuck != session)
  }

  reaches = locks.map(id => @locks.reach_of(log, id))
  @pileup_sizes.get_or_insert_by(reaches, () => @locks.search(log, locks, :behind).size)
}
