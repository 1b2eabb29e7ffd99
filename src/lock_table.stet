// The locks that are held and queued as the log is played once from start to end, and how many
// waits each of them is in.
part lock_table/search

import ./blame { blocks }
import ./conflicts { Kind }
import ./history { History, Lock, LockId, ResourceId, SessionId, Step }

// A resource's locks of one kind. A log with no releases can have very many, so a request has to
// pass over those of a compatible kind, and its own session's, without looking at each.
type Group { kind: Kind, held: Map<SessionId, Set<LockId>> = Map(), queued: List<LockId> = [] }

// If it never has a queue, its locks can't be in a wait, and aren't kept.
type Resource {
  groups: List<Group> = [],
  is_ever_queued: Bool = false,
  jumper_count: Size = 0,  // of the requests that are queued
}

fn Resource.update(edit self, id: LockId, lock: Lock, step: Step) {
  if not @is_ever_queued { return }
  position = @groups.find_where(group => group.kind == lock.kind) else @groups.size
  if position == @groups.size { @groups.push(Group { kind: lock.kind }) }
  edit group = @groups[position]
  if lock.is_queued(step - 1) {
    group.queued.remove(group.queued.find(id) else panic("a request is listed while it's queued"))
    if lock.jumps_queue { @jumper_count -= 1 }
  }

  if lock.is_held(step - 1) {
    group.held[lock.session].swap_remove(id)
    if group.held[lock.session].is_empty() { _ = group.held.swap_remove(lock.session) }
  }

  if lock.is_queued(step) {
    group.queued.push(id)
    if lock.jumps_queue { @jumper_count += 1 }
  }

  if lock.is_held(step) { group.held.get_or_insert(lock.session, Set()).add(id) }
}

fn Resource.blockers_of(self, log: History, waiter: Lock, step: Step) -> List<LockId> {
  var found = List<LockId>()
  if not waiter.is_queued(step) { return found }
  for group in @groups {
    if not log.kinds.has(waiter.kind, group.kind) { continue }
    for holder, locks in group.held {
      if holder != waiter.session { found += locks.keys() }
    }

    for id in group.queued {
      if blocks(log.kinds, log.locks[id], waiter, step) { found.push(id) }
    }
  }

  found
}

fn Resource.blocked_by(self, log: History, lock: Lock, step: Step) -> List<LockId> {
  var found = List<LockId>()
  for group in @groups {
    if not log.kinds.has(group.kind, lock.kind) { continue }
    for id in group.queued {
      if blocks(log.kinds, lock, log.locks[id], step) { found.push(id) }
    }
  }

  found
}

// How many locks are in one lock's way, and how many requests it's in the way of.
data Counts { blockers: Size = 0, waiters: Size = 0 }

fn Counts.is_in_wait(self) -> Bool { @blockers > 0 or @waiters > 0 }

pub type LockTable {
  pub readonly step: Step = 0,
  resources: SideTable<ResourceId, Resource>,
  counts: SideTable<LockId, Counts>,
  // Only the locks that are in a wait, since a session may hold very many others.
  by_session: SideTable<SessionId, Set<LockId>>,
  // How many locks are in the way of each session's requests.
  blocker_counts: SideTable<SessionId, Size>,
}

pub fn LockTable.new(log: History) -> LockTable {
  var resources = SideTable<ResourceId, Resource>.filled(log.resources, Resource {})
  for lock in log.locks {
    if lock.is_queued(lock.requested) { resources[lock.resource].is_ever_queued = true }
  }

  LockTable {
    resources,
    counts: SideTable<LockId, Counts>.filled(log.locks, Counts {}),
    by_session: SideTable<SessionId, Set<LockId>>.filled(log.sessions, Set()),
    blocker_counts: SideTable<SessionId, Size>.filled(log.sessions, 0),
  }
}

// Applies the next change, unless its lock is in a wait before that or after. Most aren't.
pub fn LockTable.advance_if_uncontested(edit self, log: History) -> Bool {
  id = log.changes[@step].lock
  lock = log.locks[id]
  edit resource = @resources[lock.resource]
  if @counts[id].is_in_wait()
      or not resource.blocked_by(log, lock, @step + 1).is_empty()
      or not resource.blockers_of(log, lock, @step + 1).is_empty() {
    return false
  }

  @step += 1
  resource.update(id, lock, @step)
  true
}

// Applies the next change. Returns the requests that its lock was in the way of, or now is.
pub fn LockTable.advance(edit self, log: History) -> List<LockId> {
  id = log.changes[@step].lock
  lock = log.locks[id]
  was_in_wait = @counts[id].is_in_wait()
  @step += 1
  @resources[lock.resource].update(id, lock, @step)

  // The new waits are counted first, so that a lock that stays in one stays listed.
  waiters = @count_waits(log, id, @step, 1)
  if was_in_wait { waiters + @count_waits(log, id, @step - 1, -1) } else { waiters }
}

// Adds or takes away the waits that a lock is in at this step, and returns its waiters.
fn LockTable.count_waits(
  edit self,
  log: History,
  id: LockId,
  step: Step,
  change: Int,
) -> List<LockId> {
  lock = log.locks[id]
  blockers = @resources[lock.resource].blockers_of(log, lock, step)
  waiters = @resources[lock.resource].blocked_by(log, lock, step)
  for blocker in blockers { @add_counts(log, blocker, 0, change) }
  for waiter in waiters { @add_counts(log, waiter, change, 0) }
  @add_counts(log, id, change * blockers.size, change * waiters.size)
  waiters
}

fn LockTable.add_counts(edit self, log: History, id: LockId, blockers: Int, waiters: Int) {
  session = log.locks[id].session
  edit counts = @counts[id]
  was_in_wait = counts.is_in_wait()
  counts.blockers += blockers
  counts.waiters += waiters
  @blocker_counts[session] += blockers
  if counts.is_in_wait() == was_in_wait { return }
  if was_in_wait { @by_session[session].swap_remove(id) } else { @by_session[session].add(id) }
}

// Those of the session's locks that are in a wait now.
pub fn LockTable.locks_of(self, session: SessionId) -> List<LockId> { @by_session[session].keys() }

pub fn LockTable.is_blocked(self, session: SessionId) -> Bool { @blocker_counts[session] > 0 }

// How many locks are in this one's way.
pub fn LockTable.blocker_count(self, id: LockId) -> Size { @counts[id].blockers }

// How many requests this lock is in the way of.
pub fn LockTable.waiter_count(self, id: LockId) -> Size { @counts[id].waiters }

// Whether an upgrade that jumps the resource's queue is in it now.
pub fn LockTable.has_jumper(self, resource: ResourceId) -> Bool {
  @resources[resource].jumper_count > 0
}
