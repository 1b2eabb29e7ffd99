// Locks that were taken before the log began, and that only their releases show.
import ./clock { Instant }
import ./conflicts { Conflicts, Kind }
import ./lock_log { Entry }

// The first session to take a lock, and when another did. That's enough to find anyone's rival.
data Takers { first: Str, first_at: Instant, other_at: Instant? = none }

type Takings { by_lock: Map<(Str, Kind), Takers> = Map() }

fn Takings.add(edit self, session: Str, resource: Str, kind: Kind, at: Instant) {
  from session, resource

  edit takers = @by_lock.get_or_insert((resource, kind), Takers { first: session, first_at: at })
  if takers.first != session and takers.other_at is none { takers.other_at = at }
}

// When the lock was first taken by any session but this one.
fn Takings.first_rival(self, session: Str, resource: Str, kind: Kind) -> Instant? {
  takers = try @by_lock.get((resource, kind))
  if takers.first == session { takers.other_at } else { takers.first_at }
}

// The positions of the releases that show such a lock, in order.
pub fn find_releases(entries: [Entry], kinds: Conflicts) -> Set<Int> {
  var found = Set<Int>(), mentioned = Set<(Str, Str, Kind)>()
  var finished_at = Map<(Str, Str), Instant>(), reused = Set<(Str, Str)>()
  var granted = Takings {}, shown = Takings {}
  for position, entry in entries {
    (session, name) = (entry.session[..], entry.transaction[..])
    :on_lock(verb, resource, kind) = entry.action else {
      _ = finished_at.get_or_insert((session, name), entry.at)
      continue
    }

    is_first_mention = not mentioned.has((session, resource, kind))
    mentioned.add((session, resource, kind))
    if verb is :request | :grant and finished_at.has((session, name)) {
      reused.add((session, name))
    }

    if verb is :grant { granted.add(session, resource, kind, entry.at) }
    if verb is not :release or not is_first_mention or reused.has((session, name)) { continue }

    end = finished_at.get((session, name)) else entry.at
    var has_rival = false
    for other: Kind, _ in kinds.names {
      if not kinds.has(kind, other) and not kinds.has(other, kind) { continue }
      if granted.first_rival(session, resource, other) is some(at) and at < end { has_rival = true }
      if shown.first_rival(session, resource, other) is not none { has_rival = true }
    }

    if has_rival { continue }
    found.add(position)
    shown.add(session, resource, kind, entry.at)
  }

  found
}
