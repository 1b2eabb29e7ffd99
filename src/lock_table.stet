// The locks that are held and queued as the log is played once from start to end.
//
// A queue of n requests has about n * n waits in it, and changes n times. So the searches here
// never list the waits, as a Snapshot does. They strike each lock off once they have reached it.
import ./blame { blocks }
import ./clock { Instant }
import ./conflicts { Kind }
import ./history { History, Lock, LockId, ResourceId, SessionId, Step }

// A resource's locks of one kind. A log with no releases can have very many, so a request has to
// pass over those of a compatible kind, and its own session's, without looking at each.
type Group { kind: Kind, held: Map<SessionId, Set<LockId>> = Map(), queued: List<LockId> = [] }

// If it never has a queue, its locks can't be in a wait, and aren't kept.
type Resource {
  groups: List<Group> = [],
  is_ever_queued: Bool = false,
  jumper_count: Size = 0,  // of the requests that are queued
}

fn Resource.update(edit self, id: LockId, lock: Lock, step: Step) {
  if not @is_ever_queued { return }
  position = @groups.find_where(group => group.kind == lock.kind) else @groups.size
  if position == @groups.size { @groups.push(Group { kind: lock.kind }) }
  edit group = @groups[position]
  if lock.is_queued(step - 1) {
    group.queued.remove(group.queued.find(id) else panic("a request is listed while it's queued"))
    if lock.jumps_queue { @jumper_count -= 1 }
  }

  if lock.is_held(step - 1) {
    group.held[lock.session].swap_remove(id)
    if group.held[lock.session].is_empty() { _ = group.held.swap_remove(lock.session) }
  }

  if lock.is_queued(step) {
    group.queued.push(id)
    if lock.jumps_queue { @jumper_count += 1 }
  }

  if lock.is_held(step) { group.held.get_or_insert(lock.session, Set()).add(id) }
}

fn Resource.blockers_of(self, log: History, waiter: Lock, step: Step) -> List<LockId> {
  var found = List<LockId>()
  if not waiter.is_queued(step) { return found }
  for group in @groups {
    if not log.kinds.has(waiter.kind, group.kind) { continue }
    for holder, locks in group.held {
      if holder != waiter.session { found += locks.keys() }
    }

    for id in group.queued {
      if blocks(log.kinds, log.locks[id], waiter, step) { found.push(id) }
    }
  }

  found
}

fn Resource.blocked_by(self, log: History, lock: Lock, step: Step) -> List<LockId> {
  var found = List<LockId>()
  for group in @groups {
    if not log.kinds.has(group.kind, lock.kind) { continue }
    for id in group.queued {
      if blocks(log.kinds, lock, log.locks[id], step) { found.push(id) }
    }
  }

  found
}

// A request was waiting with nothing in its way at each instant of `from..to`.
pub data Stall { request: LockId, from: Instant, to: Int }

// They're in order of their starts.
pub fn find_stalls(log: History) -> List<Stall> {
  var locks = LockTable(log)
  var stalls = List<Stall>(), open_stalls = Map<LockId, Size>(), touched = List<LockId>()
  for position, change in log.changes {
    step = position + 1
    touched.push(change.lock)
    for id in locks.advance(log) {
      if locks.counts[id].blockers <= 1 { touched.push(id) }
    }

    if log.changes.get(step)?.at == some(change.at) { continue }
    while touched.pop() is some(id) {
      if not log.locks[id].is_queued(step) or locks.counts[id].blockers > 0 {
        if open_stalls.swap_remove(id) is some(ended) { stalls[ended].to = change.at }
      } else if not open_stalls.has(id) {
        open_stalls[id] = stalls.size
        stalls.push(Stall { request: id, from: change.at, to: log.last + 1 })
      }
    }
  }

  stalls
}

// How many locks are in one lock's way, and how many requests it's in the way of.
data Counts { blockers: Size = 0, waiters: Size = 0 }

fn Counts.is_in_wait(self) -> Bool { @blockers > 0 or @waiters > 0 }

pub type LockTable {
  step: Step = 0,
  resources: SideTable<ResourceId, Resource>,
  counts: SideTable<LockId, Counts>,
  // Only the locks that are in a wait, since a session may hold very many others.
  by_session: SideTable<SessionId, Set<LockId>>,
  // How many locks are in the way of each session's requests.
  blocker_counts: SideTable<SessionId, Size>,
}

pub fn LockTable.new(log: History) -> LockTable {
  var resources = SideTable<ResourceId, Resource>.filled(log.resources, Resource {})
  for lock in log.locks {
    if lock.is_queued(lock.requested) { resources[lock.resource].is_ever_queued = true }
  }

  LockTable {
    resources,
    counts: SideTable<LockId, Counts>.filled(log.locks, Counts {}),
    by_session: SideTable<SessionId, Set<LockId>>.filled(log.sessions, Set()),
    blocker_counts: SideTable<SessionId, Size>.filled(log.sessions, 0),
  }
}

// Applies the next change, unless its lock is in a wait before that or after. Most aren't.
pub fn LockTable.advance_if_uncontested(edit self, log: History) -> Bool {
  id = log.changes[@step].lock
  lock = log.locks[id]
  edit resource = @resources[lock.resource]
  if @counts[id].is_in_wait()
      or not resource.blocked_by(log, lock, @step + 1).is_empty()
      or not resource.blockers_of(log, lock, @step + 1).is_empty() {
    return false
  }

  @step += 1
  resource.update(id, lock, @step)
  true
}

// Applies the next change. Returns the requests that its lock was in the way of, or now is.
pub fn LockTable.advance(edit self, log: History) -> List<LockId> {
  id = log.changes[@step].lock
  lock = log.locks[id]
  was_in_wait = @counts[id].is_in_wait()
  @step += 1
  @resources[lock.resource].update(id, lock, @step)

  // The new waits are counted first, so that a lock that stays in one stays listed.
  waiters = @count_waits(log, id, @step, 1)
  if was_in_wait { waiters + @count_waits(log, id, @step - 1, -1) } else { waiters }
}

// Adds or takes away the waits that a lock is in at this step, and returns its waiters.
fn LockTable.count_waits(
  edit self,
  log: History,
  id: LockId,
  step: Step,
  change: Int,
) -> List<LockId> {
  lock = log.locks[id]
  blockers = @resources[lock.resource].blockers_of(log, lock, step)
  waiters = @resources[lock.resource].blocked_by(log, lock, step)
  for blocker in blockers { @add_counts(log, blocker, 0, change) }
  for waiter in waiters { @add_counts(log, waiter, change, 0) }
  @add_counts(log, id, change * blockers.size, change * waiters.size)
  waiters
}

fn LockTable.add_counts(edit self, log: History, id: LockId, blockers: Int, waiters: Int) {
  session = log.locks[id].session
  edit counts = @counts[id]
  was_in_wait = counts.is_in_wait()
  counts.blockers += blockers
  counts.waiters += waiters
  @blocker_counts[session] += blockers
  if counts.is_in_wait() == was_in_wait { return }
  if was_in_wait { @by_session[session].swap_remove(id) } else { @by_session[session].add(id) }
}

// Those of the session's locks that are in a wait now.
pub fn LockTable.locks_of(self, session: SessionId) -> List<LockId> { @by_session[session].keys() }

pub fn LockTable.is_blocked(self, session: SessionId) -> Bool { @blocker_counts[session] > 0 }

// A held lock is in the way of all the requests that conflict with it, and a queued one of those
// from some place in the line. So if two sessions have nothing in their way, their locks of one
// kind with as many waiters have the same ones. Where a request jumps the queue, `granted` matters
// too.
pub data Reach { resource: ResourceId, kind: Kind, waiter_count: Size, granted: Step? }

pub fn LockTable.reach_of(self, log: History, id: LockId) -> Reach {
  lock = log.locks[id]
  goes_by_grant = @resources[lock.resource].jumper_count > 0 and lock.is_queued(@step)
  Reach {
    resource: lock.resource,
    kind: lock.kind,
    waiter_count: @counts[id].waiters,
    granted: if goes_by_grant { lock.granted } else { none },
  }
}

pub type Direction = ahead | behind

// The sessions that these locks wait for (ahead) or that wait for them (behind), directly or not.
// That includes the locks' own session only if it's deadlocked. The search doesn't go to or
// through those that are `left_out`.
pub fn LockTable.search(
  self,
  log: History,
  start: [LockId],
  direction: Direction,
  left_out: Set<SessionId> = Set(),
) -> Set<SessionId> {
  var found = Set<SessionId>(), pending = copy start

  // Each group's candidates are listed when the search first needs them.
  var unreached = Map<ResourceId, List<List<LockId>?>>()
  while pending.pop() is some(id) {
    lock = log.locks[id]
    next_count = if direction is :ahead { @counts[id].blockers } else { @counts[id].waiters }
    if next_count == 0 { continue }
    groups = @resources[lock.resource].groups
    edit by_group = unreached.get_or_insert_by(lock.resource, () => List.filled(groups.size, none))
    for position, group in groups {
      is_conflict = match direction {
        :ahead => log.kinds.has(lock.kind, group.kind)
        :behind => log.kinds.has(group.kind, lock.kind)
      }

      if not is_conflict { continue }
      if by_group[position] is none {
        by_group[position] = @candidates(log, group, direction, left_out)
      }

      edit candidates = by_group[position] else panic("they have just been listed")
      @strike_off(log, id, direction, edit candidates, session => {
        if found.add(session) {
          for own in @by_session[session] { pending.push(own) }
        }
      })
    }
  }

  found
}

// Removes the candidates that are directly ahead of the lock, or behind it, and passes on their
// sessions.
fn LockTable.strike_off(
  self,
  log: History,
  id: LockId,
  direction: Direction,
  edit candidates: List<LockId>,
  reach: fn(SessionId),
) {
  var first = candidates.size
  while first > 0 and not @is_out_of_reach(log, id, direction, candidates[first - 1]) { first -= 1 }
  if first == candidates.size { return }
  var eligible = candidates.split_off(first)
  eligible.retain(candidate => {
    (lock, other) = (log.locks[id], log.locks[candidate])
    is_reached = match direction {
      :ahead => blocks(log.kinds, other, lock, @step)
      :behind => blocks(log.kinds, lock, other, @step)
    }

    if is_reached { reach(other.session) }
    not is_reached
  })

  candidates.append(eligible)
}

// Whether their places in the line are enough to show that the other isn't ahead, or behind.
fn LockTable.is_out_of_reach(
  self,
  log: History,
  id: LockId,
  direction: Direction,
  other: LockId,
) -> Bool {
  match direction {
    :ahead => id < other and @is_in_line(log, other)
    :behind => other < id and @is_in_line(log, id)
  }
}

// How many sessions these are, with all that wait for them, directly or not.
pub fn LockTable.count_from(self, log: History, sessions: Set<SessionId>) -> Size {
  var locks = List<LockId>()
  for session in sessions { locks += @locks_of(session) }
  sessions.size + @search(log, locks, :behind, left_out: sessions).size
}

// Such a request can't block an earlier one. A queue is in order of its ids.
fn LockTable.is_in_line(self, log: History, id: LockId) -> Bool {
  log.locks[id].is_queued(@step) and not log.locks[id].jumps_queue
}

// What a search may reach in a group. Those that it can skip by their place in line come first. One
// lock stands for all that a session holds.
fn LockTable.candidates(
  self,
  log: History,
  group: Group,
  direction: Direction,
  left_out: Set<SessionId>,
) -> List<LockId> {
  var locks = match direction {
    :behind => group.queued
    :ahead => group.queued.filter(request => @is_in_line(log, request)).reversed()
      + group.queued.filter(request => not @is_in_line(log, request))
      + group.held.map((_, held) => held.key_at(0))
  }

  if not left_out.is_empty() { locks.retain(id => not left_out.has(log.locks[id].session)) }
  locks
}
