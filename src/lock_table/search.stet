// Follows the waits from some locks to every session that they lead to.
//
// A queue of n requests has about n * n waits in it, and changes n times. So a search never lists
// the waits, as a Snapshot does. It strikes each lock off a list of candidates once it's found.
part of lock_table

pub type Direction = ahead | behind

// The sessions that these locks wait for (ahead) or that wait for them (behind), directly or not.
// That includes the locks' own session only if it's deadlocked. The search doesn't go to or
// through those that are `left_out`.
pub fn LockTable.search(
  self,
  log: History,
  start: [LockId],
  direction: Direction,
  left_out: Set<SessionId> = Set(),
) -> Set<SessionId> {
  var found = Set<SessionId>(), pending = copy start

  // Each group's candidates are listed when the search first needs them.
  var unfound = Map<ResourceId, List<List<LockId>?>>()
  while pending.pop() is some(id) {
    lock = log.locks[id]
    next_count = if direction is :ahead { @counts[id].blockers } else { @counts[id].waiters }
    if next_count == 0 { continue }
    groups = @resources[lock.resource].groups
    edit by_group = unfound.get_or_insert_by(lock.resource, () => List.filled(groups.size, none))
    for position, group in groups {
      is_conflict = match direction {
        :ahead => log.kinds.has(lock.kind, group.kind)
        :behind => log.kinds.has(group.kind, lock.kind)
      }

      if not is_conflict { continue }
      if by_group[position] is none {
        by_group[position] = @candidates(log, group, direction, left_out)
      }

      edit candidates = by_group[position] else panic("they have just been listed")
      @strike_off(log, id, direction, edit candidates, session => {
        if found.add(session) {
          for own in @by_session[session] { pending.push(own) }
        }
      })
    }
  }

  found
}

// How many sessions these are, with all that wait for them, directly or not.
pub fn LockTable.count_from(self, log: History, sessions: Set<SessionId>) -> Size {
  var locks = List<LockId>()
  for session in sessions { locks += @locks_of(session) }
  sessions.size + @search(log, locks, :behind, left_out: sessions).size
}

// Removes the candidates that are directly ahead of the lock, or behind it, and passes on their
// sessions.
fn LockTable.strike_off(
  self,
  log: History,
  id: LockId,
  direction: Direction,
  edit candidates: List<LockId>,
  on_found: fn(SessionId),
) {
  // Those that are ruled out by their places are at the front, and aren't looked at.
  var first = candidates.size
  while first > 0 and not @is_ruled_out_by_place(log, id, direction, candidates[first - 1]) {
    first -= 1
  }

  if first == candidates.size { return }
  var eligible = candidates.split_off(first)
  eligible.retain(candidate => {
    (lock, other) = (log.locks[id], log.locks[candidate])
    is_next = match direction {
      :ahead => blocks(log.kinds, other, lock, @step)
      :behind => blocks(log.kinds, lock, other, @step)
    }

    if is_next { on_found(other.session) }
    not is_next
  })

  candidates.append(eligible)
}

// Whether their places in the line are enough to show that the other isn't ahead, or behind.
fn LockTable.is_ruled_out_by_place(
  self,
  log: History,
  id: LockId,
  direction: Direction,
  other: LockId,
) -> Bool {
  match direction {
    :ahead => id < other and @is_in_line(log, other)
    :behind => other < id and @is_in_line(log, id)
  }
}

// A request that's queued, and keeps its place, can't block one that came before it. A queue is in
// order of its ids.
fn LockTable.is_in_line(self, log: History, id: LockId) -> Bool {
  log.locks[id].is_queued(@step) and not log.locks[id].jumps_queue
}

// What a search may find in a group. Those that it can skip by their place in line come first. One
// lock stands for all that a session holds.
fn LockTable.candidates(
  self,
  log: History,
  group: Group,
  direction: Direction,
  left_out: Set<SessionId>,
) -> List<LockId> {
  var locks = match direction {
    :behind => group.queued
    :ahead => group.queued.filter(request => @is_in_line(log, request)).reversed()
      + group.queued.filter(request => not @is_in_line(log, request))
      + group.held.map((_, held) => held.key_at(0))
  }

  if not left_out.is_empty() { locks.retain(id => not left_out.has(log.locks[id].session)) }
  locks
}
