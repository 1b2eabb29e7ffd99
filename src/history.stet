// Pairs a log's requests, grants and releases into locks, each of which knows its whole life. So
// the state at any point is read from the locks, and nothing has to be played forward or undone.
import ./clock { Instant, Notation }
import ./conflicts { Conflicts, Kind }
import ./earlier
import ./input { Problem }
import ./lock_log { Entry, LockLog, Verb }
import ./spells { Spells }
import ./unended { Grant, UnendedLocks }

pub type SessionId = index of History.sessions
pub type TransactionId = index of History.transactions
pub type ResourceId = index of History.resources
pub type LockId = index of History.locks

// A point in the log: the number of changes so far. It orders changes that have the same time.
pub type Step = Size

// A session that isn't waiting is idle once it has logged nothing for this long.
pub const idle_after = clock.second

// With an earlier lock, the times begin with the log's first instant, which stands for the line
// that took that lock.
pub type Session {
  pub readonly name: Text,
  pub readonly line_times: List<Instant> = [],
  pub readonly has_earlier_lock: Bool = false,
}
  claim every j in 0..@line_times.size {
    every i in 0..j { @line_times[i] <= @line_times[j] }
  }

pub data Transaction {
  name: Text,  // as it's shown: "1 #2" for the session's second that the log calls 1
  session: SessionId,
  first_of_name: TransactionId? = none,  // if this one reuses its name
}

pub data Lock {
  session: SessionId,
  transaction: TransactionId,
  resource: ResourceId,
  kind: Kind,
  is_upgrade: Bool,  // Its session already held a lock on the resource, in any transaction.
  // It's an upgrade that was granted while an earlier request that it conflicts with still waited.
  jumps_queue: Bool = false,
  is_earlier: Bool = false,  // It's taken to be held since before the log.
  requested: Step,
  granted: Step? = none,
  ended: Step? = none,  // It was released, given up before a grant, or shown to have gone.
}

// A lock was requested, granted or ended.
pub data Change { at: Instant, lock: LockId }

pub type History {
  pub readonly kinds: Conflicts,
  pub readonly notation: Notation,
  pub readonly first: Instant,
  pub readonly last: Instant,
  pub readonly is_late: Bool,                 // The log began while transactions were open.
  pub readonly sessions: List<Session> = [],  // in order of their names
  pub readonly transactions: List<Transaction> = [],
  pub readonly resources: List<Text> = [],
  pub readonly locks: List<Lock> = [],  // in the order that they were requested
  pub readonly changes: List<Change> = [],
  // Each transaction that had a lock ended by inference, with the position in its session's
  // `line_times` of the line that began the silence in which that happened.
  pub readonly losses: Set<(TransactionId, Int)> = Set(),
  pub readonly warnings: List<Problem> = [],
  pub readonly spells: Spells = Spells(),  // There are none unless it began late.
}
  // The changes are in order of time.
  claim every j in 0..@changes.size {
    every i in 0..j { @changes[i].at <= @changes[j].at }
  }
  // Each step in a lock's life is a change to that lock, and so has a time.
  claim every id: LockId, lock in @locks {
    is_change_to(@changes, lock.requested, id)
      and (if lock.granted is some(grant) {
        is_change_to(@changes, grant, id) and lock.requested <= grant
      })
      and (if lock.ended is some(end) { is_change_to(@changes, end, id) and lock.requested < end })
  }
  // A lock is only let off its place in the queue if it's an upgrade that was granted.
  claim every lock in @locks {
    if lock.jumps_queue { lock.is_upgrade and lock.granted is not none }
  }

spec fn is_change_to(changes: [Change], step: Step, id: LockId) -> Bool {
  1 <= step <= changes.size and changes[step - 1].lock == id
}

spec fn History.has_nothing_after(self, at: Int) -> Bool {
  (every change in @changes { change.at <= at }) and every session in @sessions {
    every time in session.line_times { time <= at }
  }
}

// How many more locks have ended than there are warnings.
spec fn History.unwarned_ends(self) -> Int {
  @locks.count(lock => lock.ended is not none) - @warnings.size
}

spec fn History.has_warning_on(self, line: Int) -> Bool {
  any warning in @warnings { warning.line == line }
}

fn has_happened(event: Step?, step: Step) -> Bool { event is some(then) and then <= step }

pub fn Lock.is_held(self, step: Step) -> Bool {
  has_happened(@granted, step) and not has_happened(@ended, step)
}

pub fn Lock.is_queued(self, step: Step) -> Bool {
  @requested <= step and not has_happened(@granted, step) and not has_happened(@ended, step)
}

pub fn Lock.is_served_before(self, other: Lock) -> Bool {
  @granted is some(grant) and other.is_queued(grant)
}

// An instant includes every line that has its time.
pub fn History.step_at(self, at: Instant) -> Step {
  claim result <= @changes.size
  claim every position, change in @changes { (position < result) == (change.at <= at) }

  @changes.partition_point(change => change.at <= at)
}

pub fn History.time_of(self, step: Step) -> Instant { @changes[step - 1].at }

// How long the session has logged nothing, or none before its first line.
pub fn Session.silence(self, at: Instant) -> Int? {
  claim (result is none) == every time in @line_times { at < time }
  claim if result is some(silence) { @is_last_line(at - silence, at) }

  at - try @line_times[..@line_times.partition_point(time => time <= at)].last()
}

pub spec fn Session.is_last_line(self, line: Int, at: Int) -> Bool {
  line <= at
    and (any time in @line_times { time == line })
    and every time in @line_times { time <= line or at < time }
}

// It has logged something, but nothing in the second up to this instant.
pub spec fn Session.is_silent_for_a_second(self, at: Int) -> Bool {
  (any time in @line_times { time <= at })
    and every time in @line_times { time <= at - 1_000_000 or at < time }
}

// Whether a silence that's counted from this instant really began before the log.
pub fn Session.was_silent_before(self, since: Int) -> Bool {
  @has_earlier_lock and since < @line_times[1]
}

// How long a session that isn't waiting has been idle, or none if it's active.
pub fn Session.idle_time(self, at: Instant) -> Int? {
  claim (result is not none) == @is_silent_for_a_second(at)
  claim if result is some(idle) { @is_last_line(at - idle, at) }

  silence = try @silence(at)
  if silence >= idle_after { silence } else { none }
}

pub fn build(log: LockLog, take kinds: Conflicts, is_late: Bool) -> History {
  // No earlier lock is assumed without a warning.
  claim if is_late {
    every position in earlier.find_releases(log.entries, old kinds) {
      result.has_warning_on(log.entries[position].line)
    }
  }

  claim if log.first_fall is some(line) { result.has_warning_on(line) }

  first = log.entries[0].at
  last = log.entries[log.entries.size - 1].at
  var builder = Builder { history: History { kinds, notation: log.notation, first, last, is_late } }
  builder.add_sessions(log.entries)
  unended_grants = unended.find_grants(log.entries)
  earlier_releases = if is_late {
    earlier.find_releases(log.entries, builder.history.kinds)
  } else {
    Set<Int>()
  }

  for position in earlier_releases { builder.assume_held(log.entries[position]) }
  var owners = List<TransactionId>()
  for position, entry in log.entries {
    invariant every release in earlier_releases {
      if release < position { builder.history.has_warning_on(log.entries[release].line) }
    }

    owner = builder.add(entry, unended_grants.has(position), earlier_releases.has(position))
    if is_late { owners.push(owner) }
  }

  if log.first_fall is some(line) {
    message = "the log is newest first, and was read backwards"
    builder.history.warnings.push(Problem { line, message })
  }

  builder.history.mark_queue_jumps()
  if is_late {
    builder.history.spells = spells.find(builder.history, log.entries, owners)
  }

  builder.history
}

fn History.mark_queue_jumps(edit self) {
  var queues = SideTable<ResourceId, List<LockId>>.filled(@resources, [])
  for position in 0..@locks.size {
    id = LockId.at(@locks, position)
    lock = @locks[id]
    if not lock.is_queued(lock.requested) { continue }
    edit queue = queues[lock.resource]
    queue.retain(earlier => @locks[earlier].is_queued(lock.requested))
    @locks[id].jumps_queue = lock.is_upgrade and queue.any(earlier => {
      other = @locks[earlier]
      other.session != lock.session
        and @kinds.has(lock.kind, other.kind)
        and lock.is_served_before(other)
    })

    queue.push(id)
  }
}

data LockKey { transaction: TransactionId, resource: ResourceId, kind: Kind }

fn Lock.key(self) -> LockKey {
  LockKey { transaction: @transaction, resource: @resource, kind: @kind }
}

// A session's transactions of one name, so far.
data Namesakes {
  first: TransactionId,
  latest: TransactionId,
  count: Size = 1,
  is_finished: Bool = false,
}

type Builder {
  history: History,
  session_ids: Map<Text, SessionId> = Map(),
  namesakes: Map<(SessionId, Text), Namesakes> = Map(),
  resource_ids: Map<Text, ResourceId> = Map(),
  open_locks: Map<LockKey, LockId> = Map(),
  held_counts: Map<(SessionId, ResourceId), Int> = Map(),  // A count of 0 is removed.
  // The locks that each unfinished transaction has requested.
  requested_by: Map<TransactionId, List<LockId>> = Map(),
  // Some logs list a transaction's releases after its commit, which deserves no warning. They may
  // come after the name has been used again, so these keys are `by_name`.
  ended_by_finish: Set<LockKey> = Set(),
  unended_locks: UnendedLocks = UnendedLocks(),
}

// Shorter names come first, so that numbers are in order.
fn Builder.add_sessions(edit self, entries: [Entry]) {
  var names = Set<Text>()
  for entry in entries { names.add(entry.session) }
  for name in names.keys().sorted_by(name => (name.size, name[..])) {
    @history.sessions.push(Session { name })
    @session_ids[name] = SessionId.at(@history.sessions, @history.sessions.size - 1)
  }
}

// Once a transaction has finished, the next request or grant under its name begins another.
fn Builder.transaction_id(edit self, session: SessionId, entry: Entry) -> TransactionId {
  edit named = @namesakes.get_or_insert_by((session, copy entry.transaction), () => {
    first = @history.add_transaction(Transaction { name: entry.transaction, session })
    Namesakes { first, latest: first }
  })

  if entry.action is :finish { named.is_finished = true }
  if named.is_finished and entry.action is :on_lock(:request | :grant, _, _) {
    count = named.count + 1
    next = Transaction { name: "{entry.transaction} #{count}", session, first_of_name: named.first }
    named = Namesakes { first: named.first, latest: @history.add_transaction(next), count }
  }

  named.latest
}

fn History.add_transaction(edit self, take added: Transaction) -> TransactionId {
  @transactions.push(added)
  TransactionId.at(@transactions, @transactions.size - 1)
}

// A key that's the same for all of a session's transactions of one name.
fn Builder.by_name(self, key: LockKey) -> LockKey {
  LockKey {
    ..key,
    transaction: @history.transactions[key.transaction].first_of_name else key.transaction,
  }
}

fn Builder.resource_id(edit self, name: Str) -> ResourceId {
  @resource_ids.get_or_insert_by(name, () => {
    @history.resources.push(name)
    ResourceId.at(@history.resources, @history.resources.size - 1)
  })
}

// Grants the lock that this release shows, at the log's first instant.
fn Builder.assume_held(edit self, release: Entry) {
  proved require @history.has_nothing_after(@history.first)
  claim @history.has_nothing_after(@history.first)

  :on_lock(:release, name, kind) = release.action else panic("only a release shows an earlier lock")
  session = @session_ids.get(release.session) else panic("the sessions were added first")
  edit holder = @history.sessions[session]
  holder.has_earlier_lock = true
  holder.line_times = [@history.first]
  transaction = @transaction_id(session, release)
  resource = @resource_id(name)
  @grant(Entry { ..release, at: @history.first }, LockKey { transaction, resource, kind }, false)
  @history.locks[LockId.at(@history.locks, @history.locks.size - 1)].is_earlier = true
}

// Returns the line's transaction.
fn Builder.add(edit self, entry: Entry, is_unended: Bool, shows_earlier: Bool) -> TransactionId {
  proved require @history.has_nothing_after(entry.at)
  claim @history.has_nothing_after(entry.at)
  claim every line: Int {
    if (old @history).has_warning_on(line) { @history.has_warning_on(line) }
  }

  claim if shows_earlier and entry.action is :on_lock(_, _, _) {
    @history.has_warning_on(entry.line)
  }

  session = @session_ids.get(entry.session) else panic("the sessions were added first")
  @history.sessions[session].line_times.push(entry.at)
  transaction = @transaction_id(session, entry)
  match entry.action {
    :on_lock(verb, name, kind) => {
      key = LockKey { transaction, resource: @resource_id(name), kind }
      if shows_earlier {
        @release_earlier(entry, key)
      } else {
        @apply(entry, verb, key, is_unended)
      }
    }
    :finish => @finish(entry.at, transaction)
  }

  transaction
}

fn Builder.apply(edit self, entry: Entry, verb: Verb, key: LockKey, is_unended: Bool) {
  proved require @history.has_nothing_after(entry.at)
  claim @history.has_nothing_after(entry.at)

  // No lock is ended by inference without a warning.
  claim if verb is :request | :grant { @history.unwarned_ends() <= (old @history).unwarned_ends() }

  is_open = @open_locks.has(key)
  match verb {
    :request => if not is_open { @request(entry.at, key) }
    :grant => if not @holds(key) { @grant(entry, key, is_unended) }
    :release if is_open => @end(entry.at, key)
    :cancel if is_open and not @holds(key) => @end(entry.at, key)
    :release | :cancel if not is_open and @ended_by_finish.has(@by_name(key)) => {}
    :release => @warn(entry, "releases", key, "doesn't hold it")
    :cancel => @warn(entry, "cancels", key, "isn't waiting for it")
  }
}

// Its transaction's commit may have ended the lock already.
fn Builder.release_earlier(edit self, entry: Entry, key: LockKey) {
  proved require @history.has_nothing_after(entry.at)
  claim @history.has_nothing_after(entry.at)

  if @open_locks.has(key) { @end(entry.at, key) }
  lock = @lock_name(key)
  message =
    "session {entry.session} releases {lock}, which was taken to be held since before the log"
  @history.warnings.push(Problem { line: entry.line, message })
}

fn Builder.holds(self, key: LockKey) -> Bool {
  @open_locks.get(key) is some(id) and @history.locks[id].granted is not none
}

fn Builder.request(edit self, at: Instant, key: LockKey) {
  proved require @history.has_nothing_after(at)
  claim @history.has_nothing_after(at)

  session = @history.transactions[key.transaction].session
  @history.locks.push(Lock {
    session,
    transaction: key.transaction,
    resource: key.resource,
    kind: key.kind,
    is_upgrade: @held_counts.has((session, key.resource)),
    requested: @history.changes.size + 1,
  })

  lock = LockId.at(@history.locks, @history.locks.size - 1)
  @history.changes.push(Change { at, lock })
  @open_locks[key] = lock
  _ = @ended_by_finish.swap_remove(@by_name(key))
  @requested_by.get_or_insert(key.transaction, []).push(lock)
}

// A grant with no request is a single change, so the lock is never seen in the queue.
fn Builder.grant(edit self, entry: Entry, key: LockKey, is_unended: Bool) {
  proved require @history.has_nothing_after(entry.at)
  claim @history.has_nothing_after(entry.at)

  session = @history.transactions[key.transaction].session
  lost = @unended_locks.remove_conflicting(@history.kinds, session, key.resource, key.kind)
  for earlier in lost.sorted_by(grant => grant.step) {
    invariant @history.unwarned_ends() <= (old @history).unwarned_ends()

    @end_lost(entry, earlier)
  }

  if @open_locks.get(key) is some(queued) {
    @history.changes.push(Change { at: entry.at, lock: queued })
  } else {
    @request(entry.at, key)
  }

  lock = @open_locks.get(key) else panic("the lock has been requested")
  step = @history.changes.size
  @history.locks[lock].granted = step
  @held_counts.increment((session, key.resource))
  if is_unended {
    @unended_locks.add(key.resource, key.kind, Grant { lock, session, step, line: entry.line })
  }
}

// `entry` is the grant that shows the earlier one's lock to have gone.
fn Builder.end_lost(edit self, entry: Entry, earlier: Grant) {
  proved require @history.has_nothing_after(entry.at)
  claim @history.has_nothing_after(entry.at)
  claim @history.unwarned_ends() <= (old @history).unwarned_ends()

  key = @history.locks[earlier.lock].key()
  @end(entry.at, key)
  @history.losses.add((key.transaction, @history.sessions[earlier.session].line_times.size - 1))
  lock = "session {@history.sessions[earlier.session].name}'s {@lock_name(key)}"
  message = "the release of {lock}, granted on line {earlier.line}, is missing"
  @history.warnings.push(Problem { line: entry.line, message })
}

fn Builder.end(edit self, at: Instant, key: LockKey) {
  proved require @history.has_nothing_after(at)
  claim @history.has_nothing_after(at)
  claim @history.unwarned_ends() <= (old @history).unwarned_ends() + 1

  lock = @open_locks.swap_remove(key) else panic("only an open lock is ended")
  @history.changes.push(Change { at, lock })
  @history.locks[lock].ended = @history.changes.size
  if @history.locks[lock].granted is none { return }
  holder = (@history.locks[lock].session, key.resource)
  @held_counts[holder] -= 1
  if @held_counts[holder] == 0 { _ = @held_counts.swap_remove(holder) }
}

fn Builder.finish(edit self, at: Instant, transaction: TransactionId) {
  proved require @history.has_nothing_after(at)
  claim @history.has_nothing_after(at)

  requested = @requested_by.swap_remove(transaction) else return
  for id in requested {
    lock = @history.locks[id]
    if lock.ended is not none { continue }
    key = lock.key()
    @end(at, key)
    @ended_by_finish.add(@by_name(key))
  }
}

fn Builder.warn(edit self, entry: Entry, verb: Str, key: LockKey, reason: Str) {
  lock = @lock_name(key)
  transaction = @history.transactions[key.transaction].name
  message = "session {entry.session} {verb} {lock}, but transaction {transaction} {reason}"
  @history.warnings.push(Problem { line: entry.line, message })
}

fn Builder.lock_name(self, key: LockKey) -> Text {
  "{@history.kinds.names[key.kind]} on {@history.resources[key.resource]}"
}
