// A log's sessions, transactions and locks. Each lock knows its whole life, so the state at any
// point is read from the locks, and nothing has to be played forward or undone.
part history/build, history/builder, history/names, proofs/history

import ./clock { Instant, Notation }
import ./conflicts { Conflicts, Kind }
import ./earlier
import ./input { Problem }
import ./lock_log { Entry, LockLog }
import ./spells { Spells }
import ./unended { Grant, UnendedLocks }

pub type SessionId = index of History.sessions
pub type TransactionId = index of History.transactions
pub type ResourceId = index of History.resources
pub type LockId = index of History.locks

// A point in the log: the number of changes so far. It orders changes that have the same time.
pub type Step = Size

// A session that isn't waiting is idle once it has logged nothing for this long.
pub const idle_after = clock.second

// With an earlier lock, the times begin with the log's first instant, which stands for the line
// that took that lock.
pub type Session {
  pub readonly name: Text,
  pub readonly line_times: List<Instant> = [],
  pub readonly has_earlier_lock: Bool = false,
}
  claim every j in 0..@line_times.size {
    every i in 0..j { @line_times[i] <= @line_times[j] }
  }

pub data Transaction {
  name: Text,  // as it's shown: "1 #2" for the session's second that the log calls 1
  session: SessionId,
  first_of_name: TransactionId? = none,  // if this one reuses its name
}

pub data Lock {
  session: SessionId,
  transaction: TransactionId,
  resource: ResourceId,
  kind: Kind,
  is_upgrade: Bool,  // Its session already held a lock on the resource, in any transaction.
  // It's an upgrade that was granted while an earlier request that it conflicts with still waited.
  jumps_queue: Bool = false,
  is_earlier: Bool = false,  // It's taken to be held since before the log.
  requested: Step,
  granted: Step? = none,
  ended: Step? = none,  // It was released, given up before a grant, or shown to have gone.
}

// A lock was requested, granted or ended.
pub data Change { at: Instant, lock: LockId }

// One of a transaction's locks ended by inference, in the silence that followed one of its
// session's lines. `after_line` is that line's position in `line_times`.
pub data Loss { transaction: TransactionId, after_line: Int }

pub type History {
  pub readonly kinds: Conflicts,
  pub readonly notation: Notation,
  pub readonly first: Instant,
  pub readonly last: Instant,
  pub readonly is_late: Bool,                 // The log began while transactions were open.
  pub readonly sessions: List<Session> = [],  // in order of their names
  pub readonly transactions: List<Transaction> = [],
  pub readonly resources: List<Text> = [],
  pub readonly locks: List<Lock> = [],  // in the order that they were requested
  pub readonly changes: List<Change> = [],
  pub readonly losses: Set<Loss> = Set(),
  pub readonly warnings: List<Problem> = [],
  pub readonly spells: Spells = Spells(),  // There are none unless it began late.
}
  // The changes are in order of time.
  claim every j in 0..@changes.size {
    every i in 0..j { @changes[i].at <= @changes[j].at }
  }
  // Each step in a lock's life is a change to that lock, and so has a time.
  claim every id: LockId, lock in @locks {
    is_change_to(@changes, lock.requested, id)
      and (if lock.granted is some(grant) {
        is_change_to(@changes, grant, id) and lock.requested <= grant
      })
      and (if lock.ended is some(end) { is_change_to(@changes, end, id) and lock.requested < end })
  }
  // A lock is only let off its place in the queue if it's an upgrade that was granted.
  claim every lock in @locks {
    if lock.jumps_queue { lock.is_upgrade and lock.granted is not none }
  }

spec fn is_change_to(changes: [Change], step: Step, id: LockId) -> Bool {
  1 <= step <= changes.size and changes[step - 1].lock == id
}

fn has_happened(event: Step?, step: Step) -> Bool { event is some(then) and then <= step }

pub fn Lock.is_held(self, step: Step) -> Bool {
  has_happened(@granted, step) and not has_happened(@ended, step)
}

pub fn Lock.is_queued(self, step: Step) -> Bool {
  @requested <= step and not has_happened(@granted, step) and not has_happened(@ended, step)
}

pub fn Lock.is_served_before(self, other: Lock) -> Bool {
  @granted is some(grant) and other.is_queued(grant)
}

// An instant includes every line that has its time.
pub fn History.step_at(self, at: Instant) -> Step {
  claim result <= @changes.size
  claim every position, change in @changes { (position < result) == (change.at <= at) }

  @changes.partition_point(change => change.at <= at)
}

pub fn History.time_of(self, step: Step) -> Instant { @changes[step - 1].at }

pub fn History.loses_lock(self, transaction: TransactionId, after_line: Int) -> Bool {
  @losses.has(Loss { transaction, after_line })
}

// How long the session has logged nothing, or none before its first line.
pub fn Session.silence(self, at: Instant) -> Int? {
  claim (result is none) == every time in @line_times { at < time }
  claim if result is some(silence) { @is_last_line(at - silence, at) }

  at - try @line_times[..@line_times.partition_point(time => time <= at)].last()
}

pub spec fn Session.is_last_line(self, line: Int, at: Int) -> Bool {
  line <= at
    and (any time in @line_times { time == line })
    and every time in @line_times { time <= line or at < time }
}

// It has logged something, but nothing in the second up to this instant.
pub spec fn Session.is_silent_for_a_second(self, at: Int) -> Bool {
  (any time in @line_times { time <= at })
    and every time in @line_times { time <= at - 1_000_000 or at < time }
}

// Whether a silence that's counted from this instant really began before the log.
pub fn Session.was_silent_before(self, since: Int) -> Bool {
  @has_earlier_lock and since < @first_logged()
}

// The time of its first real line, which comes after any that stands for an earlier lock. Such a
// session always has one, since it logged that lock's release.
fn Session.first_logged(self) -> Instant {
  @line_times[if @has_earlier_lock { 1 } else { 0 }]
}

// How long a session that isn't waiting has been idle, or none if it's active.
pub fn Session.idle_time(self, at: Instant) -> Int? {
  claim (result is not none) == @is_silent_for_a_second(at)
  claim if result is some(idle) { @is_last_line(at - idle, at) }

  silence = try @silence(at)
  if silence >= idle_after { silence } else { none }
}
