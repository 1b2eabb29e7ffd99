// Finds the requests that wait with nothing in their way, of which the spells are made.
import ./clock { Instant }
import ./history { History, LockId }
import ./lock_table { LockTable }

// A request was waiting with nothing in its way at each instant of `from..to`.
pub data Stall { request: LockId, from: Instant, to: Int }

// They're in order of their starts.
pub fn find(log: History) -> List<Stall> {
  var locks = LockTable(log)
  var stalls = List<Stall>(), open_stalls = Map<LockId, Size>(), touched = List<LockId>()
  for position, change in log.changes {
    step = position + 1
    touched.push(change.lock)

    // A change puts one lock in a request's way, or takes one away. So a request that's left with
    // two or more had one before, and neither begins nor ends a stall.
    for id in locks.advance(log) {
      if locks.blocker_count(id) <= 1 { touched.push(id) }
    }

    // Stalls go by the state after all of an instant's changes.
    if log.changes.get(step)?.at == some(change.at) { continue }
    while touched.pop() is some(id) {
      if not log.locks[id].is_queued(step) or locks.blocker_count(id) > 0 {
        if open_stalls.swap_remove(id) is some(ended) { stalls[ended].to = change.at }
      } else if not open_stalls.has(id) {
        open_stalls[id] = stalls.size
        stalls.push(Stall { request: id, from: change.at, to: log.last + 1 })
      }
    }
  }

  stalls
}
