// Who waits directly for each unknown blocker, as the log is played once from start to end.
import ./clock { Instant }
import ./history { History, LockId, ResourceId, SessionId }

// A request begins (1) or ceases (-1) to wait for its resource's unknown blocker.
data Turn { at: Int, request: LockId, change: Int }

pub type UnknownWaits {
  turns: List<Turn>,  // those that are still to come, with the next one last
  by_resource: Map<ResourceId, Set<SessionId>> = Map(),
  // How many requests each session has waiting for each. A count of 0 is removed.
  by_session: SideTable<SessionId, Map<ResourceId, Int>>,
}

pub fn UnknownWaits.new(log: History) -> UnknownWaits {
  var turns = List<Turn>()
  for stall in log.spells.stalls {
    turns.push(Turn { at: stall.from, request: stall.request, change: 1 })
    turns.push(Turn { at: stall.to, request: stall.request, change: -1 })
  }

  turns.sort_by_int(turn => -turn.at)
  by_session = SideTable<SessionId, Map<ResourceId, Int>>.filled(log.sessions, Map())
  UnknownWaits { turns, by_session }
}

// Applies the next turn and returns its request, unless that comes after this instant.
pub fn UnknownWaits.advance(edit self, log: History, at: Instant) -> LockId? {
  turn = try @turns.last()
  if turn.at > at { return none }
  _ = @turns.pop()
  lock = log.locks[turn.request]
  edit counts = @by_session[lock.session]
  edit waiters = @by_resource.get_or_insert(lock.resource, Set())
  counts.get_or_insert(lock.resource, 0) += turn.change
  if counts[lock.resource] > 0 {
    waiters.add(lock.session)
  } else {
    _ = counts.swap_remove(lock.resource)
    waiters.swap_remove(lock.session)
  }

  turn.request
}

pub fn UnknownWaits.is_waiting(self, session: SessionId) -> Bool {
  not @by_session[session].is_empty()
}

pub fn UnknownWaits.directly_ahead(self, session: SessionId) -> List<ResourceId> {
  @by_session[session].keys()
}

pub fn UnknownWaits.directly_behind(self, resource: ResourceId) -> read Set<SessionId> {
  @by_resource.get(resource) else panic("it has had a waiter")
}
