// Counts the sessions that are stuck behind a head. Thousands of heads may share one pileup, which
// is then searched only once.
import ./conflicts { Kind }
import ./history { History, LockId, ResourceId, SessionId, Step }
import ./lock_table { LockTable }

// If two sessions have nothing in their way, their locks with the same key have the same waiters.
//
// That's because a held lock is in the way of all the requests that conflict with it, and a queued
// one of those from some place in the line. So of two that are of one kind, one has all of the
// other's waiters. Where a request jumps the queue, `granted` matters too.
data WaitersKey { resource: ResourceId, kind: Kind, waiter_count: Size, granted: Step? }

fn WaitersKey.new(log: History, locks: LockTable, id: LockId) -> WaitersKey {
  lock = log.locks[id]
  goes_by_grant = locks.has_jumper(lock.resource) and lock.is_queued(locks.step)
  WaitersKey {
    resource: lock.resource,
    kind: lock.kind,
    waiter_count: locks.waiter_count(id),
    granted: if goes_by_grant { lock.granted } else { none },
  }
}

// The sizes that have been counted so far. They're only true until the lock table next changes.
pub type Pileups {
  by_waiters: Map<List<WaitersKey>, Size> = Map(),
  by_deadlock_member: Map<SessionId, Size> = Map(),
}

pub fn Pileups.new() -> Pileups { Pileups {} }

// How many other sessions are stuck behind these locks of the head's.
pub fn Pileups.behind_locks(
  edit self,
  log: History,
  locks: LockTable,
  head: SessionId,
  own_locks: [LockId],
) -> Size {
  // A head with something in its way is deadlocked, so the search may lead back to it.
  if locks.is_blocked(head) {
    return locks.search(log, own_locks, :behind).count(stuck => stuck != head)
  }

  keys = own_locks.map(id => WaitersKey(log, locks, id))
  @by_waiters.get_or_insert_by(keys, () => locks.search(log, own_locks, :behind).size)
}

// If the session is deadlocked, how many others are stuck behind it, including the other members.
// That's the same for each member.
pub fn Pileups.behind_deadlock(
  edit self,
  log: History,
  locks: LockTable,
  session: SessionId,
) -> Size? {
  if @by_deadlock_member.get(session) is some(count) { return count }
  own_locks = locks.locks_of(session)
  behind = locks.search(log, own_locks, :behind)
  if not behind.has(session) { return none }
  count = behind.count(stuck => stuck != session)
  for member in behind.intersection(locks.search(log, own_locks, :ahead)) {
    @by_deadlock_member[member] = count
  }

  count
}
