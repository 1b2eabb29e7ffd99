// The stretches of time in which a resource had waiters that nothing in the log explains. If one is
// long, they're taken to wait for a lock that the log doesn't show: the unknown blocker.
import ./clock { Instant }
import ./history { History, ResourceId }
import ./lock_table { Stall }

// It covers `from..to`. One that's still going on takes in the log's last instant.
pub type Spell { pub readonly from: Instant, pub readonly to: Int }

// Only the spells that last a second or more.
pub type Spells {
  by_resource: Map<ResourceId, List<Spell>>,  // in order of time
  pub readonly stalls: List<Stall>,           // those that make up the spells
}

pub fn Spells.new() -> Spells { Spells { by_resource: Map(), stalls: [] } }

pub fn find(log: History) -> Spells {
  var stalls = lock_table.find_stalls(log), spells = Spells()
  for stall in stalls {
    edit known = spells.by_resource.get_or_insert(log.locks[stall.request].resource, [])
    if edit known.last() is some(latest) and stall.from <= latest.to {
      latest.to = max(latest.to, stall.to)
    } else {
      known.push(Spell { from: stall.from, to: stall.to })
    }
  }

  for _, edit known in spells.by_resource {
    known.retain(spell => min(spell.to, log.last) - spell.from >= clock.second)
  }

  stalls.retain(stall => spells.has(log.locks[stall.request].resource, stall.from))
  spells.stalls = stalls
  spells
}

// The resource's spells that overlap `from..to`.
fn Spells.within(self, resource: ResourceId, from: Int, to: Int) -> [Spell] {
  known = @by_resource.get(resource) else return []
  earlier = known[..known.partition_point(spell => spell.from < to)]
  earlier[earlier.partition_point(spell => spell.to <= from)..]
}

// Whether the resource has an unknown blocker at this instant.
pub fn Spells.has(self, resource: ResourceId, at: Instant) -> Bool {
  not @within(resource, at, at + 1).is_empty()
}
