// Pairs a log's requests, grants and releases into locks, a line at a time.
part of history

// What a line says of a lock. Only one lock with each key is open at a time.
data LockKey { transaction: TransactionId, resource: ResourceId, kind: Kind }

fn Lock.key(self) -> LockKey {
  LockKey { transaction: @transaction, resource: @resource, kind: @kind }
}

type Builder {
  history: History,
  // These two are found by looking ahead through the whole log. They're positions of its entries.
  unended_grants: Set<Int>,
  earlier_releases: Set<Int>,
  names: Names = Names {},
  open_locks: Map<LockKey, LockId> = Map(),                // queued or held
  held_counts: Map<(SessionId, ResourceId), Int> = Map(),  // A count of 0 is removed.
  // The locks that each unfinished transaction has requested.
  requested_by: Map<TransactionId, List<LockId>> = Map(),
  // Some logs list a transaction's releases after its commit, which deserves no warning. They may
  // come after the name has been used again, so these keys are `by_name`.
  ended_by_finish: Set<LockKey> = Set(),
  unended_locks: UnendedLocks = UnendedLocks(),
}

// Adds the lock that this release shows, as held from the log's first instant.
fn Builder.add_earlier_lock(edit self, release: Entry) {
  proved require @history.has_nothing_after(@history.first)
  claim @history.has_nothing_after(@history.first)

  :on_lock(:release, name, kind) = release.action else panic("only a release shows an earlier lock")
  session = @names.session_id(release.session)
  edit holder = @history.sessions[session]
  holder.has_earlier_lock = true
  holder.line_times = [@history.first]
  transaction = @names.transaction_id(edit @history, session, release)
  key = LockKey { transaction, resource: @names.resource_id(edit @history, name), kind }
  lock = @open(@history.first, key, is_earlier: true)
  @hold(lock)
}

// Applies the entry that has this position in the log, and returns its transaction.
fn Builder.add(edit self, position: Int, entry: Entry) -> TransactionId {
  proved require @history.has_nothing_after(entry.at)
  claim @history.has_nothing_after(entry.at)
  claim every line: Int {
    if (old @history).has_warning_on(line) { @history.has_warning_on(line) }
  }

  claim if @earlier_releases.has(position) and entry.action is :on_lock(:release, _, _) {
    @history.has_warning_on(entry.line)
  }

  // No lock is ended by inference without a warning.
  claim if entry.action is :on_lock(:request | :grant, _, _) {
    @history.unwarned_ends() <= (old @history).unwarned_ends()
  }

  session = @names.session_id(entry.session)
  @history.sessions[session].line_times.push(entry.at)
  transaction = @names.transaction_id(edit @history, session, entry)
  :on_lock(verb, name, kind) = entry.action else {
    @finish(entry.at, transaction)
    return transaction
  }

  key = LockKey { transaction, resource: @names.resource_id(edit @history, name), kind }
  match verb {
    :request => if not @open_locks.has(key) { _ = @open(entry.at, key) }
    :grant => if not @holds(key) { @grant(position, entry, key) }
    :release if @earlier_releases.has(position) => @release_earlier_lock(entry, key)
    :release => @release(entry, key)
    :cancel => @cancel(entry, key)
  }

  transaction
}

// What each kind of line does

fn Builder.grant(edit self, position: Int, entry: Entry, key: LockKey) {
  proved require @history.has_nothing_after(entry.at)
  claim @history.has_nothing_after(entry.at)
  claim @history.unwarned_ends() <= (old @history).unwarned_ends()

  session = @history.transactions[key.transaction].session
  conflicting = @unended_locks.remove_conflicting(@history.kinds, session, key.resource, key.kind)
  for lost in conflicting.sorted_by(grant => grant.step) {
    invariant @history.unwarned_ends() <= (old @history).unwarned_ends()

    @end_lost_lock(entry, lost)
  }

  // A grant with no request is a single change, so the lock is never seen in the queue.
  lock = match @open_locks.get(key) {
    some(queued) => {
      @history.changes.push(Change { at: entry.at, lock: queued })
      queued
    }
    none => @open(entry.at, key)
  }

  @hold(lock)
  if @unended_grants.has(position) {
    grant = Grant { lock, session, step: @history.changes.size, line: entry.line }
    @unended_locks.add(key.resource, key.kind, grant)
  }
}

// `entry` is the grant that shows the lock to have gone.
fn Builder.end_lost_lock(edit self, entry: Entry, lost: Grant) {
  proved require @history.has_nothing_after(entry.at)
  claim @history.has_nothing_after(entry.at)
  claim @history.unwarned_ends() <= (old @history).unwarned_ends()

  key = @history.locks[lost.lock].key()
  @end(entry.at, key)
  latest_line = @history.sessions[lost.session].line_times.size - 1
  @history.losses.add(Loss { transaction: key.transaction, after_line: latest_line })
  lock = "session {@history.sessions[lost.session].name}'s {@lock_name(key)}"
  @history.warn(entry.line, "the release of {lock}, granted on line {lost.line}, is missing")
}

fn Builder.release(edit self, entry: Entry, key: LockKey) {
  proved require @history.has_nothing_after(entry.at)
  claim @history.has_nothing_after(entry.at)

  if @open_locks.has(key) {
    @end(entry.at, key)
  } else if not @ended_by_finish.has(@by_name(key)) {
    @warn_unmatched(entry, "releases", key, "doesn't hold it")
  }
}

// Its transaction's commit may have ended the lock already.
fn Builder.release_earlier_lock(edit self, entry: Entry, key: LockKey) {
  proved require @history.has_nothing_after(entry.at)
  claim @history.has_nothing_after(entry.at)

  if @open_locks.has(key) { @end(entry.at, key) }
  lock = @lock_name(key)
  message =
    "session {entry.session} releases {lock}, which was taken to be held since before the log"
  @history.warn(entry.line, message)
}

fn Builder.cancel(edit self, entry: Entry, key: LockKey) {
  proved require @history.has_nothing_after(entry.at)
  claim @history.has_nothing_after(entry.at)

  is_open = @open_locks.has(key)
  if is_open and not @holds(key) {
    @end(entry.at, key)
  } else if is_open or not @ended_by_finish.has(@by_name(key)) {
    @warn_unmatched(entry, "cancels", key, "isn't waiting for it")
  }
}

fn Builder.finish(edit self, at: Instant, transaction: TransactionId) {
  proved require @history.has_nothing_after(at)
  claim @history.has_nothing_after(at)

  requested = @requested_by.swap_remove(transaction) else return
  for id in requested {
    lock = @history.locks[id]
    if lock.ended is not none { continue }
    key = lock.key()
    @end(at, key)
    @ended_by_finish.add(@by_name(key))
  }
}

// The three steps in a lock's life

fn Builder.open(edit self, at: Instant, key: LockKey, is_earlier: Bool = false) -> LockId {
  proved require @history.has_nothing_after(at)
  claim @history.has_nothing_after(at)
  claim is_change_to(@history.changes, @history.changes.size, result)

  session = @history.transactions[key.transaction].session
  @history.locks.push(Lock {
    session,
    transaction: key.transaction,
    resource: key.resource,
    kind: key.kind,
    is_upgrade: @held_counts.has((session, key.resource)),
    is_earlier,
    requested: @history.changes.size + 1,
  })

  lock = LockId.at(@history.locks, @history.locks.size - 1)
  @history.changes.push(Change { at, lock })
  @open_locks[key] = lock
  _ = @ended_by_finish.swap_remove(@by_name(key))
  @requested_by.get_or_insert(key.transaction, []).push(lock)
  lock
}

// The latest change is the lock's grant.
fn Builder.hold(edit self, id: LockId) {
  proved require is_change_to(@history.changes, @history.changes.size, id)

  edit lock = @history.locks[id]
  lock.granted = @history.changes.size
  @held_counts.increment((lock.session, lock.resource))
}

fn Builder.end(edit self, at: Instant, key: LockKey) {
  proved require @history.has_nothing_after(at)
  claim @history.has_nothing_after(at)
  claim @history.unwarned_ends() <= (old @history).unwarned_ends() + 1

  lock = @open_locks.swap_remove(key) else panic("only an open lock is ended")
  @history.changes.push(Change { at, lock })
  @history.locks[lock].ended = @history.changes.size
  if @history.locks[lock].granted is none { return }
  holder = (@history.locks[lock].session, key.resource)
  @held_counts[holder] -= 1
  if @held_counts[holder] == 0 { _ = @held_counts.swap_remove(holder) }
}

// Helpers

fn Builder.holds(self, key: LockKey) -> Bool {
  @open_locks.get(key) is some(id) and @history.locks[id].granted is not none
}

// A key that's the same for all of a session's transactions of one name.
fn Builder.by_name(self, key: LockKey) -> LockKey {
  LockKey {
    ..key,
    transaction: @history.transactions[key.transaction].first_of_name else key.transaction,
  }
}

fn Builder.warn_unmatched(edit self, entry: Entry, verb: Str, key: LockKey, reason: Str) {
  lock = @lock_name(key)
  transaction = @history.transactions[key.transaction].name
  message = "session {entry.session} {verb} {lock}, but transaction {transaction} {reason}"
  @history.warn(entry.line, message)
}

fn Builder.lock_name(self, key: LockKey) -> Text {
  "{@history.kinds.names[key.kind]} on {@history.resources[key.resource]}"
}

fn History.warn(edit self, line: Size, take message: Text) {
  @warnings.push(Problem { line, message })
}
