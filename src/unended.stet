// Locks that the log grants and never ends, as when a session is killed. Each is taken to be held
// until a grant to another session shows that it has gone.
import ./conflicts { Conflicts, Kind }
import ./history { LockId, ResourceId, SessionId, Step }
import ./lock_log { Entry }

spec fn is_finish(entry: Entry, key: (Str, Str)) -> Bool {
  entry.action is :finish and key == (entry.session[..], entry.transaction[..])
}

spec fn is_release(entry: Entry, key: (Str, Str, Str, Kind)) -> Bool {
  entry.action is :on_lock(:release, resource, kind)
    and key == (entry.session[..], entry.transaction[..], resource[..], kind)
}

spec fn is_unended_grant(entries: [Entry], position: Int) -> Bool {
  grant = entries.get(position) else return false
  grant.action is :on_lock(:grant, resource, kind) and every later in position + 1..entries.size {
    not is_finish(entries[later], (grant.session, grant.transaction))
      and not is_release(entries[later], (grant.session, grant.transaction, resource, kind))
  }
}

// The positions of the grants that no later line ends.
pub fn find_grants(entries: [Entry]) -> Set<Int> {
  claim every position: Int { result.has(position) == is_unended_grant(entries, position) }

  var found = Set<Int>(), finished = Set<(Str, Str)>(), released = Set<(Str, Str, Str, Kind)>()
  for position, entry in reverse entries {
    invariant every other: Int {
      found.has(other) == (position <= other and is_unended_grant(entries, other))
    }

    invariant every key: (Str, Str) {
      finished.has(key) == any later in position..entries.size { is_finish(entries[later], key) }
    }

    invariant every key: (Str, Str, Str, Kind) {
      released.has(key) == any later in position..entries.size { is_release(entries[later], key) }
    }

    (session, transaction) = (entry.session[..], entry.transaction[..])
    match entry.action {
      :finish => finished.add((session, transaction))
      :on_lock(:release, resource, kind) => released.add((session, transaction, resource, kind))
      :on_lock(:grant, resource, kind) => if not finished.has((session, transaction))
          and not released.has((session, transaction, resource, kind)) {
        found.add(position)
      }
      :on_lock(:request | :cancel, _, _) => {}
    }
  }

  found
}

pub data Grant { lock: LockId, session: SessionId, step: Step, line: Size }

// The first `kept` are all one session's. It may have very many, which its own grants skip.
type Holders { grants: List<Grant> = [], kept: Size = 0 }

// Those that are still taken to be held, as the log is read.
pub type UnendedLocks { holders: Map<(ResourceId, Kind), Holders> }

pub fn UnendedLocks.new() -> UnendedLocks { UnendedLocks { holders: Map() } }

pub fn UnendedLocks.add(edit self, resource: ResourceId, kind: Kind, grant: Grant) {
  @holders.get_or_insert((resource, kind), Holders {}).grants.push(grant)
}

// Removes and returns those that the session's lock would have had to wait for.
pub fn UnendedLocks.remove_conflicting(
  edit self,
  kinds: Conflicts,
  session: SessionId,
  resource: ResourceId,
  wanted: Kind,
) -> List<Grant> {
  var removed = List<Grant>()
  for kind: Kind, _ in kinds.names {
    if not kinds.has(wanted, kind) { continue }
    edit holders = @holders.get((resource, kind)) else continue
    skipped = if holders.grants.first()?.session == some(session) { holders.kept } else { 0 }
    for grant in holders.grants.split_off(skipped) {
      if grant.session == session { holders.grants.push(grant) } else { removed.push(grant) }
    }

    holders.kept = holders.grants.size
  }

  removed
}
