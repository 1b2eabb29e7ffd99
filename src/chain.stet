// Unfolds the waits at an instant into trees, with a row for each session. A session that waits for
// several others is drawn once, under the one that's nearest to the head of its chain.
import ./blame { is_to_blame, was_holding, was_waiting }
import ./clock { Instant }
import ./history { History, LockId, ResourceId, SessionId, Step }
import ./snapshot { Party, Snapshot }

// Why a session waits. `other_count` more sessions and unknown blockers are in its way.
pub data Link { request: LockId, blocker: LockId, is_held: Bool, other_count: Int }

pub type Role =
  | head(stuck_count: Int)  // This is the only role of an unknown blocker.
  | deadlock(members: List<SessionId>, stuck_count: Int)
  | broken_deadlock(members: List<SessionId>)  // It formed and ended in this instant.
  | deadlocked(Link)
  | waiter(Link)
  | behind_unknown(request: LockId, other_count: Int)
  | shown_above(waiters: List<SessionId>)  // A head blocks these too.
  | unexplained(request: LockId, stuck_count: Int)

// A row is directly beneath the last one before it that's less deep.
pub data Row { party: Party, role: Role, depth: Size = 0 }

// What the row says of its own session was so at that step.
pub spec fn Row.is_fair(self, log: History, step: Step) -> Bool {
  :session(session) = @party else return @role is :head(_)
  match @role {
    :waiter(reason) | :deadlocked(reason) => reason.is_fair(log, session, step)
    :head(_) => every _id: LockId, lock in log.locks {
      lock.session != session or not was_waiting(lock, step)
    }
    :unexplained(id, _) | :behind_unknown(id, _) => log.locks.get(Int(id)) is some(request)
      and request.session == session
      and was_waiting(request, step)
      and (every _id: LockId, other in log.locks {
        not is_to_blame(log.kinds, other, request, step)
      })
      and (@role is :behind_unknown(_, _)) == blame.is_in_spell(log, request, step)
    :deadlock(_, _) | :broken_deadlock(_) | :shown_above(_) => true
  }
}

spec fn Link.is_fair(self, log: History, waiter: SessionId, step: Step) -> Bool {
  request = log.locks.get(Int(@request)) else return false
  blocker = log.locks.get(Int(@blocker)) else return false
  request.session == waiter
    and is_to_blame(log.kinds, blocker, request, step)
    and @is_held == was_holding(blocker, step)
}

pub spec fn are_fair(rows: [Row], log: History, step: Step) -> Bool {
  every row in rows { row.is_fair(log, step) }
}

type Unfolding {
  rows: List<Row> = [],
  placed: Set<SessionId> = Set(),
  children: Map<Party, List<SessionId>> = Map(),
}

// Deadlocks come first, and then the largest pileup.
pub fn unfold(log: History, now: Snapshot, at: Instant) -> List<Row> {
  proved require now.is_true_to(log)
  claim are_fair(result, log, now.step)

  var unfolding = Unfolding {}
  for members in now.deadlocks { unfolding.placed.extend(members) }
  for members in now.deadlocks {
    unfolding.add_deadlock(log, now, around_circle(log, now, members))
  }

  for (head, stuck_count) in heads(log, now, at) { unfolding.add_head(log, now, head, stuck_count) }
  unfolding.rows
}

// The rows of a deadlock that didn't outlast its instant, from the step at which it formed.
pub fn unfold_broken(log: History, then: Snapshot, members: [SessionId]) -> List<Row> {
  proved require then.is_true_to(log)
  claim are_fair(result, log, then.step)
  claim every row in result { row.role is :broken_deadlock(_) | :deadlocked(_) }

  (ordered, circle) = (around_circle(log, then, members), Set.of(members))
  var rows: List<Row> = [Row { party: :session(ordered[0]), role: :broken_deadlock(ordered) }]
  for member in ordered {
    role = Role.deadlocked(link(log, then, member, blamed => circle.has(blamed)))
    rows.push(Row { party: :session(member), role, depth: 1 })
  }

  rows
}

// A deadlock takes in every conflicting request that's queued between its members. So that those
// don't bury the circle, it comes first, with each session followed by one that it waits for.
fn around_circle(log: History, now: Snapshot, members: [SessionId]) -> List<SessionId> {
  group = Set.of(members)
  var visited = Set<SessionId>(), current = members[0]
  while not visited.has(current) {
    visited.add(current)
    current = log.locks[link(log, now, current, blamed => group.has(blamed)).blocker].session
  }

  walk = visited.keys()
  start = walk.find(current) else panic("the walk stops at a session that it has visited")
  var ordered = Set.of(walk[start..])
  ordered.extend(members)
  ordered.keys()
}

// Of two heads with as many stuck behind them, the one that has been silent for longer is first,
// and an unknown blocker is last.
fn heads(log: History, now: Snapshot, at: Instant) -> List<(Party, Int)> {
  claim every head in result {
    if head.0 is :session(session) { not now.is_blocked(session) }
  }

  involved = Set.of(now.waiters.keys() + now.waits.keys()).keys()

  // Heads that block the same sessions have the same pileup, which is counted once.
  var counts = Map<List<SessionId>, Int>()
  parties = involved.filter(session => not now.is_blocked(session)).map(id => Party.session(id))
    + now.unknown_waiters.keys().map(id => Party.unknown(id))
  parties
    .map(party => {
      blocked = now.directly_behind(party)
      (party, counts.get_or_insert_by(copy blocked, () => now.count_from(blocked)))
    })
    .sorted_by(((party, stuck_count)) => match party {
      :session(session) => {
        silence = log.sessions[session].silence(at) else panic("a session with a lock has a line")
        (-stuck_count, false, -silence, Int(session))
      }
      :unknown(resource) => (-stuck_count, true, 0, Int(resource))
    })
}

fn Unfolding.add_deadlock(edit self, log: History, now: Snapshot, members: [SessionId]) {
  proved require now.is_true_to(log)
  claim if are_fair(old @rows, log, now.step) { are_fair(@rows, log, now.step) }

  @rows.push(Row {
    party: :session(members[0]),
    role: :deadlock(members, now.count_behind(members)),
  })

  @place_waiters(now, members.map(member => Party.session(member)))
  circle = Set.of(members)
  for member in members {
    reason = link(log, now, member, blamed => circle.has(blamed))
    @rows.push(Row { party: :session(member), role: :deadlocked(reason), depth: 1 })
    @add_descendants(log, now, :session(member), 1)
  }
}

fn Unfolding.add_head(edit self, log: History, now: Snapshot, head: Party, stuck_count: Int) {
  proved require if head is :session(session) { not now.is_blocked(session) }
  proved require now.is_true_to(log)
  claim if are_fair(old @rows, log, now.step) { are_fair(@rows, log, now.step) }

  role: Role = if head is :session(session) and now.waits.get(session) is some(requests) {
    :unexplained(requests[0].lock, stuck_count)
  } else {
    :head(stuck_count)
  }

  prove Row { party: head, role }.is_fair(log, now.step)
  @rows.push(Row { party: head, role })
  above = now.directly_behind(head).filter(waiter => @placed.has(waiter))
  @place_waiters(now, [head])
  @add_descendants(log, now, head, 0)
  if not above.is_empty() {
    @rows.push(Row { party: :session(above[0]), role: :shown_above(above), depth: 1 })
  }
}

// Searches breadth first, so that a queue for one lock is a flat list under its holder.
fn Unfolding.place_waiters(edit self, now: Snapshot, roots: [Party]) {
  var pending = Deque<Party>()
  for root in roots { pending.push_back(root) }
  while pending.pop_front() is some(parent) {
    children = now.directly_behind(parent).filter(waiter => not @placed.has(waiter))
    @placed.extend(children)
    for child in children { pending.push_back(:session(child)) }
    @children[parent] = children
  }
}

type Visit { parent: Party, depth: Size, next_child: Size = 0 }

fn Unfolding.add_descendants(
  edit self,
  log: History,
  now: Snapshot,
  root: Party,
  root_depth: Size,
) {
  proved require now.is_true_to(log)
  claim if are_fair(old @rows, log, now.step) { are_fair(@rows, log, now.step) }

  var path: List<Visit> = [Visit { parent: root, depth: root_depth }]
  while path.pop() is some(visit) {
    children = @children.get(visit.parent) else panic("its waiters have been placed")
    child = children.get(visit.next_child) else continue
    depth = visit.depth + 1
    role: Role = match visit.parent {
      :session(parent) => :waiter(link(log, now, child, blamed => blamed == parent))
      :unknown(resource) => behind_unknown(log, now, child, resource)
    }

    @rows.push(Row { party: :session(child), role, depth })

    path.push(Visit { ..visit, next_child: visit.next_child + 1 })
    path.push(Visit { parent: :session(child), depth })
  }
}

fn link(log: History, now: Snapshot, waiter: SessionId, is_parent: fn(SessionId) -> Bool) -> Link {
  claim if now.is_true_to(log) { result.is_fair(log, waiter, now.step) }
  claim now.directly_ahead(log, waiter).has(log.locks[result.blocker].session)
  claim result.other_count == count_in_way(log, now, waiter) - 1

  requests = now.waits.get(waiter) else panic("only a waiter has a link")
  other_count = count_in_way(log, now, waiter) - 1
  for wait in requests {
    blocker = wait.blockers.first_where(id => is_parent(log.locks[id].session)) else continue
    is_held = log.locks[blocker].is_held(now.step)
    return Link { request: wait.lock, blocker, is_held, other_count }
  }

  panic("a waiter is only placed under a session that blocks it")
}

fn behind_unknown(log: History, now: Snapshot, waiter: SessionId, resource: ResourceId) -> Role {
  claim if now.is_true_to(log) {
    Row { party: :session(waiter), role: result }.is_fair(log, now.step)
  }

  claim result is :behind_unknown(request, other_count)
    and log.locks[request].resource == resource
    and other_count == count_in_way(log, now, waiter) - 1

  requests = now.waits.get(waiter) else panic("only a waiter is behind an unknown blocker")
  found = requests.first_where(
    wait => wait.is_for_unknown and log.locks[wait.lock].resource == resource
  ) else panic("a waiter is only placed under an unknown blocker that it waits for")
  :behind_unknown(found.lock, count_in_way(log, now, waiter) - 1)
}

// The sessions and the unknown blockers.
fn count_in_way(log: History, now: Snapshot, waiter: SessionId) -> Int {
  claim if now.waits.get(waiter) is some(waits) {
    result == now.directly_ahead(log, waiter).size + snapshot.unknown_blockers(log, waits).size
  }

  requests = now.waits.get(waiter) else return 0
  now.directly_ahead(log, waiter).size + snapshot.unknown_blockers(log, requests).size
}
