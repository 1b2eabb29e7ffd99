// Pairs a log's requests, grants and releases into locks, a line at a time.
part of history

data LockKey { transaction: TransactionId, resource: ResourceId, kind: Kind }

fn Lock.key(self) -> LockKey {
  LockKey { transaction: @transaction, resource: @resource, kind: @kind }
}

// A session's transactions of one name, so far.
data Namesakes {
  first: TransactionId,
  latest: TransactionId,
  count: Size = 1,
  is_finished: Bool = false,
}

type Builder {
  history: History,
  session_ids: Map<Text, SessionId> = Map(),
  namesakes: Map<(SessionId, Text), Namesakes> = Map(),
  resource_ids: Map<Text, ResourceId> = Map(),
  open_locks: Map<LockKey, LockId> = Map(),
  held_counts: Map<(SessionId, ResourceId), Int> = Map(),  // A count of 0 is removed.
  // The locks that each unfinished transaction has requested.
  requested_by: Map<TransactionId, List<LockId>> = Map(),
  // Some logs list a transaction's releases after its commit, which deserves no warning. They may
  // come after the name has been used again, so these keys are `by_name`.
  ended_by_finish: Set<LockKey> = Set(),
  unended_locks: UnendedLocks = UnendedLocks(),
}

// Shorter names come first, so that numbers are in order.
fn Builder.add_sessions(edit self, entries: [Entry]) {
  var names = Set<Text>()
  for entry in entries { names.add(entry.session) }
  for name in names.keys().sorted_by(name => (name.size, name[..])) {
    @history.sessions.push(Session { name })
    @session_ids[name] = SessionId.at(@history.sessions, @history.sessions.size - 1)
  }
}

// Once a transaction has finished, the next request or grant under its name begins another.
fn Builder.transaction_id(edit self, session: SessionId, entry: Entry) -> TransactionId {
  edit named = @namesakes.get_or_insert_by((session, copy entry.transaction), () => {
    first = @history.add_transaction(Transaction { name: entry.transaction, session })
    Namesakes { first, latest: first }
  })

  if entry.action is :finish { named.is_finished = true }
  if named.is_finished and entry.action is :on_lock(:request | :grant, _, _) {
    count = named.count + 1
    next = Transaction { name: "{entry.transaction} #{count}", session, first_of_name: named.first }
    named = Namesakes { first: named.first, latest: @history.add_transaction(next), count }
  }

  named.latest
}

fn History.add_transaction(edit self, take added: Transaction) -> TransactionId {
  @transactions.push(added)
  TransactionId.at(@transactions, @transactions.size - 1)
}

// A key that's the same for all of a session's transactions of one name.
fn Builder.by_name(self, key: LockKey) -> LockKey {
  LockKey {
    ..key,
    transaction: @history.transactions[key.transaction].first_of_name else key.transaction,
  }
}

fn Builder.resource_id(edit self, name: Str) -> ResourceId {
  @resource_ids.get_or_insert_by(name, () => {
    @history.resources.push(name)
    ResourceId.at(@history.resources, @history.resources.size - 1)
  })
}

// Grants the lock that this release shows, at the log's first instant.
fn Builder.assume_held(edit self, release: Entry) {
  proved require @history.has_nothing_after(@history.first)
  claim @history.has_nothing_after(@history.first)

  :on_lock(:release, name, kind) = release.action else panic("only a release shows an earlier lock")
  session = @session_ids.get(release.session) else panic("the sessions were added first")
  edit holder = @history.sessions[session]
  holder.has_earlier_lock = true
  holder.line_times = [@history.first]
  transaction = @transaction_id(session, release)
  resource = @resource_id(name)
  @grant(Entry { ..release, at: @history.first }, LockKey { transaction, resource, kind }, false)
  @history.locks[LockId.at(@history.locks, @history.locks.size - 1)].is_earlier = true
}

// Returns the line's transaction.
fn Builder.add(edit self, entry: Entry, is_unended: Bool, shows_earlier: Bool) -> TransactionId {
  proved require @history.has_nothing_after(entry.at)
  claim @history.has_nothing_after(entry.at)
  claim every line: Int {
    if (old @history).has_warning_on(line) { @history.has_warning_on(line) }
  }

  claim if shows_earlier and entry.action is :on_lock(_, _, _) {
    @history.has_warning_on(entry.line)
  }

  session = @session_ids.get(entry.session) else panic("the sessions were added first")
  @history.sessions[session].line_times.push(entry.at)
  transaction = @transaction_id(session, entry)
  match entry.action {
    :on_lock(verb, name, kind) => {
      key = LockKey { transaction, resource: @resource_id(name), kind }
      if shows_earlier {
        @release_earlier(entry, key)
      } else {
        @apply(entry, verb, key, is_unended)
      }
    }
    :finish => @finish(entry.at, transaction)
  }

  transaction
}

fn Builder.apply(edit self, entry: Entry, verb: Verb, key: LockKey, is_unended: Bool) {
  proved require @history.has_nothing_after(entry.at)
  claim @history.has_nothing_after(entry.at)

  // No lock is ended by inference without a warning.
  claim if verb is :request | :grant { @history.unwarned_ends() <= (old @history).unwarned_ends() }

  is_open = @open_locks.has(key)
  match verb {
    :request => if not is_open { @request(entry.at, key) }
    :grant => if not @holds(key) { @grant(entry, key, is_unended) }
    :release if is_open => @end(entry.at, key)
    :cancel if is_open and not @holds(key) => @end(entry.at, key)
    :release | :cancel if not is_open and @ended_by_finish.has(@by_name(key)) => {}
    :release => @warn(entry, "releases", key, "doesn't hold it")
    :cancel => @warn(entry, "cancels", key, "isn't waiting for it")
  }
}

// Its transaction's commit may have ended the lock already.
fn Builder.release_earlier(edit self, entry: Entry, key: LockKey) {
  proved require @history.has_nothing_after(entry.at)
  claim @history.has_nothing_after(entry.at)

  if @open_locks.has(key) { @end(entry.at, key) }
  lock = @lock_name(key)
  message =
    "session {entry.session} releases {lock}, which was taken to be held since before the log"
  @history.warnings.push(Problem { line: entry.line, message })
}

fn Builder.holds(self, key: LockKey) -> Bool {
  @open_locks.get(key) is some(id) and @history.locks[id].granted is not none
}

fn Builder.request(edit self, at: Instant, key: LockKey) {
  proved require @history.has_nothing_after(at)
  claim @history.has_nothing_after(at)

  session = @history.transactions[key.transaction].session
  @history.locks.push(Lock {
    session,
    transaction: key.transaction,
    resource: key.resource,
    kind: key.kind,
    is_upgrade: @held_counts.has((session, key.resource)),
    requested: @history.changes.size + 1,
  })

  lock = LockId.at(@history.locks, @history.locks.size - 1)
  @history.changes.push(Change { at, lock })
  @open_locks[key] = lock
  _ = @ended_by_finish.swap_remove(@by_name(key))
  @requested_by.get_or_insert(key.transaction, []).push(lock)
}

// A grant with no request is a single change, so the lock is never seen in the queue.
fn Builder.grant(edit self, entry: Entry, key: LockKey, is_unended: Bool) {
  proved require @history.has_nothing_after(entry.at)
  claim @history.has_nothing_after(entry.at)

  session = @history.transactions[key.transaction].session
  lost = @unended_locks.remove_conflicting(@history.kinds, session, key.resource, key.kind)
  for earlier in lost.sorted_by(grant => grant.step) {
    invariant @history.unwarned_ends() <= (old @history).unwarned_ends()

    @end_lost(entry, earlier)
  }

  if @open_locks.get(key) is some(queued) {
    @history.changes.push(Change { at: entry.at, lock: queued })
  } else {
    @request(entry.at, key)
  }

  lock = @open_locks.get(key) else panic("the lock has been requested")
  step = @history.changes.size
  @history.locks[lock].granted = step
  @held_counts.increment((session, key.resource))
  if is_unended {
    @unended_locks.add(key.resource, key.kind, Grant { lock, session, step, line: entry.line })
  }
}

// `entry` is the grant that shows the earlier one's lock to have gone.
fn Builder.end_lost(edit self, entry: Entry, earlier: Grant) {
  proved require @history.has_nothing_after(entry.at)
  claim @history.has_nothing_after(entry.at)
  claim @history.unwarned_ends() <= (old @history).unwarned_ends()

  key = @history.locks[earlier.lock].key()
  @end(entry.at, key)
  @history.losses.add((key.transaction, @history.sessions[earlier.session].line_times.size - 1))
  lock = "session {@history.sessions[earlier.session].name}'s {@lock_name(key)}"
  message = "the release of {lock}, granted on line {earlier.line}, is missing"
  @history.warnings.push(Problem { line: entry.line, message })
}

fn Builder.end(edit self, at: Instant, key: LockKey) {
  proved require @history.has_nothing_after(at)
  claim @history.has_nothing_after(at)
  claim @history.unwarned_ends() <= (old @history).unwarned_ends() + 1

  lock = @open_locks.swap_remove(key) else panic("only an open lock is ended")
  @history.changes.push(Change { at, lock })
  @history.locks[lock].ended = @history.changes.size
  if @history.locks[lock].granted is none { return }
  holder = (@history.locks[lock].session, key.resource)
  @held_counts[holder] -= 1
  if @held_counts[holder] == 0 { _ = @held_counts.swap_remove(holder) }
}

fn Builder.finish(edit self, at: Instant, transaction: TransactionId) {
  proved require @history.has_nothing_after(at)
  claim @history.has_nothing_after(at)

  requested = @requested_by.swap_remove(transaction) else return
  for id in requested {
    lock = @history.locks[id]
    if lock.ended is not none { continue }
    key = lock.key()
    @end(at, key)
    @ended_by_finish.add(@by_name(key))
  }
}

fn Builder.warn(edit self, entry: Entry, verb: Str, key: LockKey, reason: Str) {
  lock = @lock_name(key)
  transaction = @history.transactions[key.transaction].name
  message = "session {entry.session} {verb} {lock}, but transaction {transaction} {reason}"
  @history.warnings.push(Problem { line: entry.line, message })
}

fn Builder.lock_name(self, key: LockKey) -> Text {
  "{@history.kinds.names[key.kind]} on {@history.resources[key.resource]}"
}
