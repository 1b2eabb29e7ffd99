// The waits between sessions at one step of the log, and where their chains end.
import graph
import ./blame { Wait }
import ./history { History, LockId, ResourceId, SessionId, Step }

// Someone who can be waited for: a session, or a resource's unknown blocker.
pub type Party = session(SessionId) | unknown(ResourceId)

pub data Snapshot {
  step: Step,
  // Each waiting session's requests. The one that has waited longest is first.
  waits: Map<SessionId, List<Wait>>,
  // For each session that's blamed, those that wait directly for it.
  waiters: Map<SessionId, List<SessionId>>,
  // Likewise for each resource's unknown blocker.
  unknown_waiters: Map<ResourceId, List<SessionId>>,
  // Each is a largest group of sessions that all wait for each other, directly or not.
  deadlocks: List<List<SessionId>>,
}

// It has each session's own requests, all of them, with the right blockers.
pub spec fn Snapshot.is_true_to(self, log: History) -> Bool {
  (every session, requests in @waits {
    every wait in requests {
      blame.is_fair(log, wait, @step) and log.locks[wait.lock].session == session
    }
  })
    and every id: LockId, lock in log.locks {
      if blame.was_waiting(lock, @step) {
        @waits.get(lock.session) is some(requests) and any wait in requests { wait.lock == id }
      }
    }
}

pub fn Snapshot.new(log: History, step: Step) -> Snapshot {
  claim result.step == step and result.is_true_to(log)

  waits = blame.waits_at(log, step).group_by(wait => log.locks[wait.lock].session)
  var waiters = Map<SessionId, List<SessionId>>()
  var unknown_waiters = Map<ResourceId, List<SessionId>>()
  for session, requests in waits {
    for resource in unknown_blockers(log, requests) {
      unknown_waiters.get_or_insert(resource, []).push(session)
    }

    for wait in requests {
      for blocker in wait.blockers {
        edit behind = waiters.get_or_insert(log.locks[blocker].session, [])
        if behind.last() != some(session) { behind.push(session) }
      }
    }
  }

  deadlocks = find_deadlocks(log, waiters)
  Snapshot { step, waits, waiters, unknown_waiters, deadlocks }
}

// The resources whose unknown blockers these requests wait for.
pub fn unknown_blockers(log: History, requests: [Wait]) -> Set<ResourceId> {
  claim every resource: ResourceId {
    result.has(resource) == any wait in requests {
      wait.is_for_unknown and log.locks.get(Int(wait.lock))?.resource == some(resource)
    }
  }

  Set.of(requests.filter(wait => wait.is_for_unknown).map(wait => log.locks[wait.lock].resource))
}

fn find_deadlocks(log: History, waiters: Map<SessionId, List<SessionId>>) -> List<List<SessionId>> {
  blocking = graph.Graph.filled_by(log.sessions.size, (edit edges, node) => {
    behind = waiters.get(SessionId.at(log.sessions, node)) else return
    for waiter in behind { edges.add(Int(waiter)) }
  })

  var members = Map<Int, List<SessionId>>()
  for node, cycle in blocking.cycles() {
    if cycle is some(label) {
      members.get_or_insert(label, []).push(SessionId.at(log.sessions, node))
    }
  }

  members.values()
}

pub fn Snapshot.directly_behind(self, party: Party) -> [SessionId] {
  match party {
    :session(session) => (@waiters.get(session) else return [])[..]
    :unknown(resource) => (@unknown_waiters.get(resource) else return [])[..]
  }
}

spec fn has_lock_among(log: History, session: SessionId, ids: [LockId]) -> Bool {
  any id in ids {
    log.locks.get(Int(id)) is some(lock) and lock.session == session
  }
}

spec fn is_blamed_by(log: History, session: SessionId, requests: [Wait]) -> Bool {
  any wait in requests { has_lock_among(log, session, wait.blockers) }
}

// The sessions that are in this one's way.
pub fn Snapshot.directly_ahead(self, log: History, session: SessionId) -> Set<SessionId> {
  claim every other: SessionId {
    result.has(other)
      == (@waits.get(session) is some(requests) and is_blamed_by(log, other, requests))
  }

  var ahead = Set<SessionId>()
  requests = @waits.get(session) else return ahead
  for done, wait in requests {
    for seen, blocker in wait.blockers {
      invariant every other: SessionId {
        ahead.has(other)
          == (is_blamed_by(log, other, requests[..done])
            or has_lock_among(log, other, wait.blockers[..seen]))
      }

      ahead.add(log.locks[blocker].session)
    }
  }

  ahead
}

// Whether anything is in the session's way, even if it's an unknown blocker.
pub fn Snapshot.is_blocked(self, session: SessionId) -> Bool {
  @waits.get(session) is some(requests)
    and requests.any(wait => wait.is_for_unknown or not wait.blockers.is_empty())
}

// How many other sessions wait for these, directly or behind another waiter.
pub fn Snapshot.count_behind(self, sessions: [SessionId]) -> Int {
  @count_from(sessions) - sessions.size
}

// The same, but counting these too.
pub fn Snapshot.count_from(self, sessions: [SessionId]) -> Int {
  graph.reachable(sessions, session => copy @directly_behind(:session(session))).size
}
