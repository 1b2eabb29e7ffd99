import ./model { World }
import ./samples

fn sorted_names(log: History, sessions: Set<SessionId>) -> List<Text> {
  sessions.map(session => log.sessions[session].name).sorted()
}

test "a table of the contested locks finds the same waits as the model" (seed: u64) {
  world = model.each_world(seed)
  log = samples.from_world(world)
  is_contested = find_contested(log)
  var locks = LockTable(log)
  for at in 0..=world.end() {
    for position in log.step_at(at - 1)..log.step_at(at) {
      if is_contested[log.changes[position].lock] { locks.advance(log, position + 1) }
    }

    pairs = world.waiting_pairs(world.tickets_at(at))
    for id: SessionId, session in log.sessions {
      ahead = pairs.keys().filter(pair => "s{pair.0}" == session.name).map(pair => "s{pair.1}")
      behind = pairs.keys().filter(pair => "s{pair.1}" == session.name).map(pair => "s{pair.0}")
      expect sorted_names(log, locks.search(log, locks.locks_of(id), :ahead)) == ahead.sorted()
      expect sorted_names(log, locks.search(log, locks.locks_of(id), :behind)) == behind.sorted()
      expect locks.is_blocked(log, id) == not ahead.is_empty()
    }
  }
}

test "a lock that's never in a wait isn't contested" {
  log = samples.history_of(["0 a grant r S", "1 b grant r S", "2 b commit", "3 c request r X"])
  is_contested = find_contested(log)
  for id: LockId, lock in log.locks {
    expect is_contested[id] == (log.sessions[lock.session].name != "b")
  }
}
