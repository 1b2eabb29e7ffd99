// The passes that make a History from a log.
part of history

pub fn build(log: LockLog, take kinds: Conflicts, is_late: Bool) -> History {
  // No earlier lock is assumed without a warning.
  claim if is_late {
    every position in earlier.find_releases(log.entries, old kinds) {
      result.has_warning_on(log.entries[position].line)
    }
  }

  claim if log.first_fall is some(line) { result.has_warning_on(line) }

  first = log.entries[0].at
  last = log.entries[log.entries.size - 1].at
  var builder = Builder { history: History { kinds, notation: log.notation, first, last, is_late } }
  builder.add_sessions(log.entries)
  unended_grants = unended.find_grants(log.entries)
  earlier_releases = if is_late {
    earlier.find_releases(log.entries, builder.history.kinds)
  } else {
    Set<Int>()
  }

  for position in earlier_releases { builder.assume_held(log.entries[position]) }
  var owners = List<TransactionId>()
  for position, entry in log.entries {
    invariant every release in earlier_releases {
      if release < position { builder.history.has_warning_on(log.entries[release].line) }
    }

    owner = builder.add(entry, unended_grants.has(position), earlier_releases.has(position))
    if is_late { owners.push(owner) }
  }

  if log.first_fall is some(line) {
    message = "the log is newest first, and was read backwards"
    builder.history.warnings.push(Problem { line, message })
  }

  builder.history.mark_queue_jumps()
  if is_late {
    builder.history.spells = spells.find(builder.history, log.entries, owners)
  }

  builder.history
}

fn History.mark_queue_jumps(edit self) {
  var queues = SideTable<ResourceId, List<LockId>>.filled(@resources, [])
  for position in 0..@locks.size {
    id = LockId.at(@locks, position)
    lock = @locks[id]
    if not lock.is_queued(lock.requested) { continue }
    edit queue = queues[lock.resource]
    queue.retain(earlier => @locks[earlier].is_queued(lock.requested))
    @locks[id].jumps_queue = lock.is_upgrade and queue.any(earlier => {
      other = @locks[earlier]
      other.session != lock.session
        and @kinds.has(lock.kind, other.kind)
        and lock.is_served_before(other)
    })

    queue.push(id)
  }
}
