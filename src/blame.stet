// Who is waiting for whom.
import ./clock { Instant }
import ./conflicts { Conflicts }
import ./history { History, Lock, LockId, ResourceId, SessionId, Step }

// A request that's queued, and the locks that are in its way. There may be none in the log, and
// then in a long spell it waits for its resource's unknown blocker.
pub data Wait { lock: LockId, blockers: List<LockId>, is_for_unknown: Bool }

// The claims use these terms, which go by the log's own steps and share no code with `blocks`.
spec fn is_yet_to_come(event: Step?, step: Step) -> Bool {
  match event {
    some(then) => step < then
    none => true
  }
}

pub spec fn was_holding(lock: Lock, step: Step) -> Bool {
  not is_yet_to_come(lock.granted, step) and is_yet_to_come(lock.ended, step)
}

pub spec fn was_waiting(lock: Lock, step: Step) -> Bool {
  lock.requested <= step and is_yet_to_come(lock.granted, step) and is_yet_to_come(lock.ended, step)
}

// Both are queued. Where one jumped the queue, only a grant shows which was ahead.
spec fn was_ahead(other: Lock, waiter: Lock) -> Bool {
  went_first = other.granted is some(grant) and was_waiting(waiter, grant)
  came_first = other.requested < waiter.requested
  (came_first and not waiter.jumps_queue) or (went_first and (came_first or other.jumps_queue))
}

pub spec fn is_to_blame(kinds: Conflicts, other: Lock, waiter: Lock, step: Step) -> Bool {
  was_waiting(waiter, step)
    and other.session != waiter.session
    and other.resource == waiter.resource
    and kinds.is_marked(waiter.kind, other.kind)
    and (was_holding(other, step) or (was_waiting(other, step) and was_ahead(other, waiter)))
}

pub fn blocks(kinds: Conflicts, other: Lock, waiter: Lock, step: Step) -> Bool {
  claim result == is_to_blame(kinds, other, waiter, step)

  // Nobody is blamed for a lock that they've let go of, or for a later request that never got one.
  claim if other.ended is some(end) and end <= step { not result }
  claim if other.granted is none and other.requested >= waiter.requested { not result }

  other.resource == waiter.resource
    and other.session != waiter.session
    and kinds.has(waiter.kind, other.kind)
    and waiter.is_queued(step)
    and (other.is_held(step) or (other.is_queued(step) and is_ahead(other, waiter)))
}

// A queue is in order of arrival, except that some databases let an upgrade jump it. The log
// doesn't say how far, so it's ahead of an earlier request, or behind one, only if the grants show
// that.
fn is_ahead(other: Lock, waiter: Lock) -> Bool {
  if other.requested < waiter.requested {
    not waiter.jumps_queue or other.is_served_before(waiter)
  } else {
    other.jumps_queue and other.is_served_before(waiter)
  }
}

// Two requests in one queue never blame each other, which would show a deadlock that wasn't there.
pub proof fn queue_has_one_direction(kinds: Conflicts, a: Lock, b: Lock, step: Step) {
  claim if blocks(kinds, a, b, step) returns is_a_blamed {
    if blocks(kinds, b, a, step) returns is_b_blamed { not (is_a_blamed and is_b_blamed) }
  }
}

spec fn has_time_until(log: History, event: Step?, at: Instant) -> Bool {
  event is some(step) and log.changes[step - 1].at <= at
}

// The other claims speak of steps. At the step for an instant, they mean what the log's times say.
pub proof fn steps_follow_the_clock(log: History, id: LockId, at: Instant) {
  require Int(id) < log.locks.size

  spec lock = log.locks[id]
  spec is_granted = has_time_until(log, lock.granted, at)
  spec is_ended = has_time_until(log, lock.ended, at)
  claim was_holding(lock, log.step_at(at)) == (is_granted and not is_ended)
  claim was_waiting(lock, log.step_at(at))
    == (has_time_until(log, lock.requested, at) and not is_granted and not is_ended)
}

// The oldest request comes first, and so does the oldest of its blockers.
pub fn waits_at(log: History, step: Step) -> List<Wait> {
  claim every id: LockId, lock in log.locks {
    was_waiting(lock, step) == any wait in result { wait.lock == id }
  }

  claim every wait in result { is_fair(log, wait, step) }

  queued = locks_where(log, lock => lock.is_queued(step))
  wanted = Set.of(queued.map(id => log.locks[id].resource))
  nearby = locks_where(
    log,
    lock => (lock.is_held(step) or lock.is_queued(step)) and wanted.has(lock.resource),
  )
  queued.map(id => {
    waiter = log.locks[id]
    blockers = nearby.filter(other => blocks(log.kinds, log.locks[other], waiter, step))
    is_for_unknown = blockers.is_empty() and log.spells.has(waiter.resource, log.time_of(step))
    Wait { lock: id, blockers, is_for_unknown }
  })
}

// One session's requests at an instant.
pub fn waits_of(log: History, session: SessionId, at: Instant) -> List<Wait> {
  claim every wait in result { is_fair(log, wait, log.step_at(at)) }
  claim every id: LockId, lock in log.locks {
    (lock.session == session and was_waiting(lock, log.step_at(at)))
      == any wait in result { wait.lock == id }
  }

  waits_at(log, log.step_at(at)).filter(wait => log.locks[wait.lock].session == session)
}

// The requests that wait directly for a resource's unknown blocker at an instant.
pub fn waits_for_unknown(log: History, resource: ResourceId, at: Instant) -> List<Wait> {
  spec step = log.step_at(at)
  claim every id: LockId, lock in log.locks {
    (any wait in result { wait.lock == id })
      == (lock.resource == resource
        and was_waiting(lock, step)
        and is_in_spell(log, lock, step)
        and every _id: LockId, other in log.locks { not is_to_blame(log.kinds, other, lock, step) })
  }

  waits_at(log, log.step_at(at))
    .filter(wait => wait.is_for_unknown and log.locks[wait.lock].resource == resource)
}

pub fn held_by(log: History, session: SessionId, at: Instant) -> List<LockId> {
  claim every id: LockId, lock in log.locks {
    (lock.session == session and was_holding(lock, log.step_at(at))) == result.has(id)
  }

  step = log.step_at(at)
  locks_where(log, lock => lock.session == session and lock.is_held(step))
}

// The request is queued, and its blockers are just the locks that are to blame. It waits for the
// unknown blocker if there are none, and it's in a long spell.
pub spec fn is_fair(log: History, wait: Wait, step: Step) -> Bool {
  waiter = log.locks.get(Int(wait.lock)) else return false
  was_waiting(waiter, step)
    and wait.is_for_unknown == (wait.blockers.is_empty() and is_in_spell(log, waiter, step))
    and (every id in wait.blockers {
      log.locks.get(Int(id)) is some(other) and is_to_blame(log.kinds, other, waiter, step)
    })
    and every id: LockId, other in log.locks {
      if is_to_blame(log.kinds, other, waiter, step) { wait.blockers.has(id) }
    }
}

pub spec fn is_in_spell(log: History, waiter: Lock, step: Step) -> Bool {
  log.changes.get(step - 1) is some(change) and log.spells.has(waiter.resource, change.at)
}

fn locks_where(log: History, is_wanted: pure fn(Lock) -> Bool) -> List<LockId> {
  claim every id in result { Int(id) < log.locks.size and is_wanted(log.locks[id]) }
  claim every id: LockId, lock in log.locks {
    if is_wanted(lock) { result.has(id) }
  }

  var found = List<LockId>()
  for id: LockId, lock in log.locks {
    if is_wanted(lock) { found.push(id) }
  }

  found
}
