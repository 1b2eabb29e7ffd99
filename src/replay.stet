// Plays the log once from start to end, and says what's charged for waiting after each instant.
//
// A session is a *head* while nothing is in its way, or while it's deadlocked. A head's transaction
// is charged for each other session that waits for it, directly or behind another waiter. An
// unknown blocker is always a head, and is charged in the same way.
import ./clock { Instant }
import ./history { History, ResourceId, SessionId, TransactionId }
import ./lock_table { LockTable }
import ./pileups { Pileups }
import ./unknown_waits { UnknownWaits }

pub data Charge { transaction: TransactionId, stuck_count: Size }

// `charges` has each of the session's transactions that has others stuck behind it, if it's a head.
pub data Standing { session: SessionId, is_deadlocked: Bool, charges: List<Charge> }

// All that an instant may have changed. Each unknown blocker has the number stuck behind it.
pub data Recount { unknown_blockers: List<(ResourceId, Size)>, sessions: List<Standing> }

pub type Replay {
  locks: LockTable,
  unknown_waits: UnknownWaits,
  // The sessions whose charges may have changed in the current instant.
  stale: Set<SessionId> = Set(),
  // This has every deadlocked session, and stale ones whose deadlock has just been broken.
  maybe_deadlocked: Set<SessionId> = Set(),
}

pub fn Replay.new(log: History) -> Replay {
  Replay { locks: LockTable(log), unknown_waits: UnknownWaits(log) }
}

// Applies the next change. If that forms a deadlock, or adds a session to one, returns its members.
//
// A change to a lock can alter the pileups of the sessions ahead of its owner, and can make or
// unmake heads of those directly behind it. Nobody else needs counting again.
pub fn Replay.advance(edit self, log: History) -> List<SessionId>? {
  if @locks.advance_if_uncontested(log) { return none }
  owner = log.locks[log.changes[@locks.step].lock].session
  circle_before = @mark_stale(log, owner)
  for waiter in @locks.advance(log) { @stale.add(log.locks[waiter].session) }
  circle = @mark_stale(log, owner)
  if circle.all(member => circle_before.has(member)) { return none }
  @maybe_deadlocked.add_all(circle)
  circle.keys().sorted()
}

// Marks the session and all that it waits for. Returns the members of its deadlock, if it's in one.
fn Replay.mark_stale(edit self, log: History, session: SessionId) -> Set<SessionId> {
  @stale.add(session)
  if not @locks.is_blocked(session) { return Set() }
  own_locks = @locks.locks_of(session)
  ahead = @locks.search(log, own_locks, :ahead)
  @stale.add_all(ahead)
  if not ahead.has(session) { return Set() }
  ahead.intersection(@locks.search(log, own_locks, :behind))
}

// This is called after the instant's last change.
pub fn Replay.end_instant(edit self, log: History, at: Instant) -> Recount {
  unknown_blockers = @recount_unknown(log, at)
  Recount { unknown_blockers, sessions: @recount_sessions(log) }
}

// An unknown blocker's pileup changes with its own waiters, and with their pileups. A session that
// begins or ceases to wait for one is left stale, since that can unmake or make a head.
fn Replay.recount_unknown(edit self, log: History, at: Instant) -> List<(ResourceId, Size)> {
  if log.spells.stalls.is_empty() { return [] }
  var resources = Set<ResourceId>()
  for session in @stale { resources.extend(@unknown_waits.directly_ahead(session)) }
  while @unknown_waits.advance(log, at) is some(request) {
    resources.add(log.locks[request].resource)
    @stale.add(log.locks[request].session)
  }

  resources.map(resource => {
    (resource, @locks.count_from(log, @unknown_waits.directly_behind(resource)))
  })
}

fn Replay.recount_sessions(edit self, log: History) -> List<Standing> {
  var standings = List<Standing>()
  if @stale.is_empty() { return standings }
  var counted = Pileups()
  for session in replace(edit @stale, Set()) {
    standings.push(@standing_of(log, session, edit counted))
  }

  standings
}

fn Replay.standing_of(
  edit self,
  log: History,
  session: SessionId,
  edit counted: Pileups,
) -> Standing {
  behind_deadlock = @behind_deadlock(log, session, edit counted)
  var standing = Standing { session, is_deadlocked: behind_deadlock is not none, charges: [] }
  is_head =
    standing.is_deadlocked or not (@unknown_waits.is_waiting(session) or @locks.is_blocked(session))
  if not is_head { return standing }

  by_transaction = @locks.locks_of(session).group_by(id => log.locks[id].transaction)
  for transaction, own_locks in by_transaction {
    stuck_count = match behind_deadlock {
      // With only one transaction in a wait, all that's behind the session is behind that. So a
      // large deadlock needs no search for each of its members.
      some(count) if by_transaction.size == 1 => count
      else => counted.behind_locks(log, @locks, session, own_locks)
    }

    if stuck_count > 0 { standing.charges.push(Charge { transaction, stuck_count }) }
  }

  standing
}

// This is none if the session isn't deadlocked.
fn Replay.behind_deadlock(
  edit self,
  log: History,
  session: SessionId,
  edit counted: Pileups,
) -> Size? {
  if not @maybe_deadlocked.has(session) { return none }
  count = counted.behind_deadlock(log, @locks, session)
  if count is none { @maybe_deadlocked.swap_remove(session) }
  count
}
