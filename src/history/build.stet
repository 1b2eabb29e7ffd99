// The passes that make a History from a log.
part of history

pub fn build(log: LockLog, take kinds: Conflicts, is_late: Bool) -> History {
  // No earlier lock is assumed without a warning.
  claim if is_late {
    every position in earlier.find_releases(log.entries, old kinds) {
      result.has_warning_on(log.entries[position].line)
    }
  }

  claim if log.first_fall is some(line) { result.has_warning_on(line) }

  first = log.entries[0].at
  last = log.entries[log.entries.size - 1].at
  var builder = Builder {
    unended_grants: unended.find_grants(log.entries),
    earlier_releases: if is_late { earlier.find_releases(log.entries, kinds) } else { Set() },
    history: History { kinds, notation: log.notation, first, last, is_late },
  }

  builder.names.add_sessions(edit builder.history, log.entries)
  for position in builder.earlier_releases.keys() {
    builder.add_earlier_lock(log.entries[position])
  }

  var owners = List<TransactionId>()
  for position, entry in log.entries {
    invariant every release in builder.earlier_releases {
      if release < position { builder.history.has_warning_on(log.entries[release].line) }
    }

    owner = builder.add(position, entry)
    if is_late { owners.push(owner) }
  }

  if log.first_fall is some(line) {
    builder.history.warn(line, "the log is newest first, and was read backwards")
  }

  builder.history.mark_queue_jumps()
  if is_late {
    builder.history.spells = spells.find(builder.history, log.entries, owners)
  }

  builder.history
}

// Whether an upgrade jumped its queue only shows at its grant, so this comes after the last line.
fn History.mark_queue_jumps(edit self) {
  var queues = SideTable<ResourceId, List<LockId>>.filled(@resources, [])
  for position in 0..@locks.size {
    id = LockId.at(@locks, position)
    lock = @locks[id]
    if not lock.is_queued(lock.requested) { continue }
    edit queue = queues[lock.resource]
    queue.retain(waiter => @locks[waiter].is_queued(lock.requested))
    @locks[id].jumps_queue = lock.is_upgrade and queue.any(waiter => {
      other = @locks[waiter]
      other.session != lock.session
        and @kinds.has(lock.kind, other.kind)
        and lock.is_served_before(other)
    })

    queue.push(id)
  }
}
