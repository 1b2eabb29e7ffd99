// The locks that are held and queued as the log is played once from start to end.
//
// A queue of n requests has about n * n waits in it, and changes n times. So the searches here
// never list the waits, as a Snapshot does. They strike each lock off once they have reached it.
import ./blame { blocks }
import ./clock { Instant }
import ./history { History, Lock, LockId, ResourceId, SessionId, Step }

type Resource { held: Set<LockId> = Set(), queued: List<LockId> = [] }

fn Resource.update(edit self, id: LockId, lock: Lock, step: Step) {
  if lock.is_queued(step - 1) { remove(edit @queued, id) }
  if lock.is_held(step - 1) { @held.swap_remove(id) }
  if lock.is_queued(step) { @queued.push(id) }
  if lock.is_held(step) { @held.add(id) }
}

fn remove(edit locks: List<LockId>, id: LockId) {
  locks.remove(locks.find(id) else panic("a lock is listed from its request to its end"))
}

fn Resource.is_blocked(self, log: History, waiter: Lock, step: Step) -> Bool {
  waiter.is_queued(step)
    and (@held.any(id => blocks(log.kinds, log.locks[id], waiter, step))
      or @queued.any(id => blocks(log.kinds, log.locks[id], waiter, step)))
}

fn Resource.blockers_of(self, log: History, waiter: Lock, step: Step) -> List<LockId> {
  if not @is_blocked(log, waiter, step) { return [] }  // the usual case, which needs no copy
  (@held.keys() + @queued).filter(id => blocks(log.kinds, log.locks[id], waiter, step))
}

fn Resource.blocked_by(self, log: History, lock: Lock, step: Step) -> List<LockId> {
  @queued.filter(id => blocks(log.kinds, lock, log.locks[id], step))
}

// Whether each lock ever blocks another or is blocked. Most don't, and can be left out of the
// table.
pub fn find_contested(log: History) -> SideTable<LockId, Bool> {
  var is_contested = SideTable<LockId, Bool>.filled(log.locks, false)
  var resources = SideTable<ResourceId, Resource>.filled(log.resources, Resource {})
  for position, change in log.changes {
    step = position + 1
    lock = log.locks[change.lock]
    edit resource = resources[lock.resource]
    resource.update(change.lock, lock, step)
    rivals = resource.blocked_by(log, lock, step) + resource.blockers_of(log, lock, step)
    for rival in rivals { is_contested[rival] = true }
    if not rivals.is_empty() { is_contested[change.lock] = true }
  }

  is_contested
}

// A request was waiting with nothing in its way at each instant of `from..to`.
pub data Stall { request: LockId, from: Instant, to: Int }

// They're in order of their starts. Each request keeps a count of its blockers, since to search for
// one after every change would take too long with many holders.
pub fn find_stalls(log: History) -> List<Stall> {
  var resources = SideTable<ResourceId, Resource>.filled(log.resources, Resource {})
  var blocker_counts = SideTable<LockId, Int>.filled(log.locks, 0)
  var stalls = List<Stall>(), open_stalls = Map<LockId, Size>(), touched = List<LockId>()
  for position, change in log.changes {
    step = position + 1
    lock = log.locks[change.lock]
    edit resource = resources[lock.resource]
    resource.update(change.lock, lock, step)
    touched.push(change.lock)
    if lock.is_queued(step) {
      blocker_counts[change.lock] = resource.blockers_of(log, lock, step).size
    }

    for id in resource.queued {
      is_blocking = blocks(log.kinds, lock, log.locks[id], step)
      if is_blocking == blocks(log.kinds, lock, log.locks[id], step - 1) { continue }
      blocker_counts[id] += if is_blocking { 1 } else { -1 }
      if blocker_counts[id] <= 1 { touched.push(id) }
    }

    if log.changes.get(step)?.at == some(change.at) { continue }
    while touched.pop() is some(id) {
      if not log.locks[id].is_queued(step) or blocker_counts[id] > 0 {
        if open_stalls.swap_remove(id) is some(ended) { stalls[ended].to = change.at }
      } else if not open_stalls.has(id) {
        open_stalls[id] = stalls.size
        stalls.push(Stall { request: id, from: change.at, to: log.last + 1 })
      }
    }
  }

  stalls
}

pub type LockTable {
  step: Step = 0,
  resources: SideTable<ResourceId, Resource>,
  // Only the locks on resources that have a queue, since a session may hold very many others.
  by_session: SideTable<SessionId, List<LockId>>,
  queued_counts: SideTable<SessionId, Size>,
}

pub fn LockTable.new(log: History) -> LockTable {
  LockTable {
    resources: SideTable<ResourceId, Resource>.filled(log.resources, Resource {}),
    by_session: SideTable<SessionId, List<LockId>>.filled(log.sessions, []),
    queued_counts: SideTable<SessionId, Size>.filled(log.sessions, 0),
  }
}

// Applies the change that leads to this step. Give it all of a lock's changes, or none of them.
pub fn LockTable.advance(edit self, log: History, step: Step) {
  id = log.changes[step - 1].lock
  lock = log.locks[id]
  @step = step
  if lock.is_queued(step - 1) { @queued_counts[lock.session] -= 1 }
  if lock.is_queued(step) { @queued_counts[lock.session] += 1 }
  edit resource = @resources[lock.resource]
  had_queue = not resource.queued.is_empty()
  resource.update(id, lock, step)
  has_queue = not resource.queued.is_empty()
  if has_queue and lock.requested == step { @by_session[lock.session].push(id) }
  if had_queue and lock.ended == some(step) { remove(edit @by_session[lock.session], id) }
  if has_queue == had_queue { return }
  for held in resource.held {
    edit listed = @by_session[log.locks[held].session]
    if has_queue { listed.push(held) } else { remove(edit listed, held) }
  }
}

// Those of the session's locks that can be in a wait now.
pub fn LockTable.locks_of(self, session: SessionId) -> [LockId] { @by_session[session] }

pub fn LockTable.is_waiting(self, session: SessionId) -> Bool { @queued_counts[session] > 0 }

pub fn LockTable.is_blocked(self, log: History, session: SessionId) -> Bool {
  @by_session[session].any(
    id => @resources[log.locks[id].resource].is_blocked(log, log.locks[id], @step)
  )
}

pub fn LockTable.directly_behind(self, log: History, lock: Lock) -> List<SessionId> {
  @resources[lock.resource].blocked_by(log, lock, @step).map(id => log.locks[id].session)
}

pub type Direction = ahead | behind

// The sessions that these locks wait for (ahead) or that wait for them (behind), directly or not.
// That includes the locks' own session only if it's deadlocked. The search doesn't go to or
// through those that are `left_out`.
pub fn LockTable.search(
  self,
  log: History,
  start: [LockId],
  direction: Direction,
  left_out: Set<SessionId> = Set(),
) -> Set<SessionId> {
  var found = Set<SessionId>(), unreached = Map<ResourceId, List<LockId>>(), pending = copy start
  while pending.pop() is some(id) {
    lock = log.locks[id]
    if direction is :ahead and not lock.is_queued(@step) { continue }
    edit candidates = unreached.get_or_insert_by(lock.resource, () => {
      var all = @candidates(log, lock.resource, direction)
      if not left_out.is_empty() {
        all.retain(other => not left_out.has(log.locks[other].session))
      }

      all
    })

    skipped = candidates.partition_point(other => match direction {
      :ahead => id < other and @is_in_line(log, other)
      :behind => other < id and @is_in_line(log, id)
    })

    var eligible = candidates.split_off(skipped)
    eligible.retain(candidate => {
      other = log.locks[candidate]
      is_reached = match direction {
        :ahead => blocks(log.kinds, other, lock, @step)
        :behind => blocks(log.kinds, lock, other, @step)
      }

      if is_reached and not found.has(other.session) {
        found.add(other.session)
        pending.extend(@by_session[other.session])
      }

      not is_reached
    })

    candidates.append(eligible)
  }

  found
}

// How many sessions these are, with all that wait for them, directly or not.
pub fn LockTable.count_from(self, log: History, sessions: Set<SessionId>) -> Size {
  var locks = List<LockId>()
  for session in sessions { locks.extend(@by_session[session]) }
  sessions.size + @search(log, locks, :behind, left_out: sessions).size
}

// Such a request can't block an earlier one. A queue is in order of its ids.
fn LockTable.is_in_line(self, log: History, id: LockId) -> Bool {
  log.locks[id].is_queued(@step) and not log.locks[id].jumps_queue
}

// What a search may reach on a resource. Those that it can skip by their place in line come first.
fn LockTable.candidates(self, log: History, id: ResourceId, direction: Direction) -> List<LockId> {
  resource = @resources[id]
  if direction is :behind { return resource.queued }
  var locks = resource.queued.filter(request => @is_in_line(log, request))
  locks.reverse()
  locks + resource.queued.filter(request => not @is_in_line(log, request)) + resource.held.keys()
}
