// Locks that were taken before the log began, and that only their releases show.
part proofs/earlier

import ./clock { Instant }
import ./conflicts { Conflicts, Kind }
import ./lock_log { Entry }

// The first session to take a lock, and when another did. That's enough to find anyone's rival.
data Takers { first: Str, first_at: Instant, other_at: Instant? = none }

type Takings { by_lock: Map<(Str, Kind), Takers> = Map() }

fn Takings.add(edit self, session: Str, resource: Str, kind: Kind, at: Instant) {
  from session, resource
  claim every asker: Str, name: Str, other: Kind {
    @first_rival(asker, name, other)
      == ((old self).first_rival(asker, name, other)
        else (if asker != session and (name, other) == (resource, kind) { some(at) } else { none }))
  }

  edit takers = @by_lock.get_or_insert((resource, kind), Takers { first: session, first_at: at })
  if takers.first != session and takers.other_at is none { takers.other_at = at }
}

// When the lock was first taken by any session but this one.
fn Takings.first_rival(self, session: Str, resource: Str, kind: Kind) -> Instant? {
  takers = try @by_lock.get((resource, kind))
  if takers.first == session { takers.other_at } else { takers.first_at }
}

// Whether the session's lock would conflict with one that another took before this time.
fn Takings.has_rival(
  self,
  kinds: Conflicts,
  session: Str,
  resource: Str,
  kind: Kind,
  end: Int,
) -> Bool {
  claim result == any other: Kind, _ in kinds.names {
    is_conflict(kinds, kind, other)
      and @first_rival(session, resource, other) is some(at)
      and at < end
  }

  for other: Kind, _ in kinds.names {
    if not kinds.has(kind, other) and not kinds.has(other, kind) { continue }
    if @first_rival(session, resource, other) is some(at) and at < end { return true }
  }

  false
}

// The positions of the releases that show such a lock, in order.
pub fn find_releases(entries: [Entry], kinds: Conflicts) -> Set<Int> {
  proved require every j in 0..entries.size {
    every i in 0..j { entries[i].at <= entries[j].at }
  }

  claim every position: Int {
    result.has(position) == shows_earlier_lock(entries, kinds, result, position)
  }

  var found = Set<Int>(), mentioned = Set<(Str, Str, Kind)>()
  var finished_at = Map<(Str, Str), Instant>(), reused = Set<(Str, Str)>()
  var granted = Takings {}, shown = Takings {}
  for position, entry in entries {
    invariant every other: Int {
      found.has(other) == (other < position and shows_earlier_lock(entries, kinds, found, other))
    }

    invariant every key: (Str, Str, Kind) {
      mentioned.has(key) == is_mentioned(entries, position, key)
    }

    invariant every key: (Str, Str) { reused.has(key) == is_reused(entries, position, key) }
    invariant every key: (Str, Str) {
      is_first_finish(entries, position, key, finished_at.get(key))
    }

    invariant every session: Str, resource: Str, kind: Kind {
      is_first_grant(
        entries,
        position,
        (session, resource, kind),
        granted.first_rival(session, resource, kind),
      )
    }

    invariant every session: Str, resource: Str, kind: Kind {
      (shown.first_rival(session, resource, kind) is not none)
        == is_shown(entries, found, position, (session, resource, kind))
    }

    invariant every session: Str, resource: Str, kind: Kind {
      if shown.first_rival(session, resource, kind) is some(at) { at == entries[0].at }
    }

    (session, name) = (entry.session[..], entry.transaction[..])
    :on_lock(verb, resource, kind) = entry.action else {
      _ = finished_at.get_or_insert((session, name), entry.at)
      continue
    }

    is_first_mention = not mentioned.has((session, resource, kind))
    mentioned.add((session, resource, kind))
    if verb is :request | :grant and finished_at.has((session, name)) {
      reused.add((session, name))
    }

    if verb is :grant { granted.add(session, resource, kind, entry.at) }
    if verb is not :release or not is_first_mention or reused.has((session, name)) { continue }
    end = finished_at.get((session, name)) else entry.at
    if granted.has_rival(kinds, session, resource, kind, end) { continue }

    // Two earlier locks always overlap, even if one ends in the log's first instant.
    if shown.has_rival(kinds, session, resource, kind, entries[0].at + 1) { continue }
    found.add(position)
    shown.add(session, resource, kind, entries[0].at)
  }

  found
}
