// The stretches of time in which a resource had waiters that nothing in the log explains. If one is
// long, they're taken to wait for a lock that the log doesn't show: the unknown blocker.
import ./clock { Instant }
import ./history { History, ResourceId, TransactionId }
import ./lock_log { Entry }
import ./stalls { Stall }

// It covers `from..to`. One that's still going on takes in the log's last instant.
type Spell { from: Instant, to: Int, suspect: TransactionId? = none }

// Only the spells that last a second or more.
pub type Spells {
  by_resource: Map<ResourceId, List<Spell>>,  // in order of time
  pub readonly stalls: List<Stall>,           // those that make up the spells
  pub readonly has_suspects: Bool = false,
}

pub fn Spells.new() -> Spells { Spells { by_resource: Map(), stalls: [] } }

// `owners` has the transaction of each of the entries.
pub fn find(log: History, entries: [Entry], owners: [TransactionId]) -> Spells {
  var found = stalls.find(log), spells = Spells()
  for stall in found {
    edit known = spells.by_resource.get_or_insert(log.locks[stall.request].resource, [])
    if edit known.last() is some(latest) and stall.from <= latest.to {
      latest.to = max(latest.to, stall.to)
    } else {
      known.push(Spell { from: stall.from, to: stall.to })
    }
  }

  for _, edit known in spells.by_resource {
    known.retain(spell => min(spell.to, log.last) - spell.from >= clock.second)
  }

  found.retain(stall => spells.has(log.locks[stall.request].resource, stall.from))
  spells.stalls = found
  if not spells.stalls.is_empty() { spells.find_suspects(log, entries, owners) }
  spells
}

// A transaction that was open before the log, and ended just as the waiting did, may have been what
// was in the way.
fn Spells.find_suspects(edit self, log: History, entries: [Entry], owners: [TransactionId]) {
  var has_asked = SideTable<TransactionId, Bool>.filled(log.transactions, false)
  var ends = Set<Int>(), grants = Set<(Int, Str)>()
  for _, known in @by_resource { ends.extend(known.map(spell => spell.to)) }
  for position, entry in entries {
    :on_lock(verb, resource, _) = entry.action else continue
    if verb is :request | :grant { has_asked[owners[position]] = true }
    if verb is :grant and ends.has(entry.at) { grants.add((entry.at, resource)) }
  }

  var candidates = List<(Instant, TransactionId)>()
  for position, owner in owners {
    if not has_asked[owner] { candidates.push((entries[position].at, owner)) }
  }

  for resource, edit known in @by_resource {
    for edit spell in known {
      if not grants.has((spell.to, log.resources[resource])) { continue }
      (at, owner) =
        candidates[..candidates.partition_point(line => line.0 <= spell.to)].last() else continue
      if spell.to - at >= clock.second { continue }
      spell.suspect = owner
      @has_suspects = true
    }
  }
}

// The resource's spells that overlap `from..to`.
fn Spells.within(self, resource: ResourceId, from: Int, to: Int) -> [Spell] {
  known = @by_resource.get(resource) else return []
  begun = known[..known.partition_point(spell => spell.from < to)]
  begun[begun.partition_point(spell => spell.to <= from)..]
}

// Whether the resource has an unknown blocker at this instant.
pub fn Spells.has(self, resource: ResourceId, at: Instant) -> Bool {
  not @within(resource, at, at + 1).is_empty()
}

// That of the resource's latest spell in `from..to` that has one. It's only a guess, so
// package.stet lets nothing but the wording use it.
pub fn Spells.suspect(self, resource: ResourceId, from: Int, to: Int) -> TransactionId? {
  (try @within(resource, from, to).last_where(spell => spell.suspect is not none)).suspect
}
