import ./model
import ./samples

fn sorted_names(log: History, sessions: Set<SessionId>) -> List<Text> {
  sessions.map(session => log.sessions[session].name).sorted()
}

test "the table finds the same waits as the model" (seed: u64) {
  world = model.each_world(seed)
  log = samples.from_world(world)
  var locks = LockTable(log)
  for at in 0..=world.end() {
    while locks.step < log.step_at(at) {
      if not locks.advance_if_uncontested(log) { _ = locks.advance(log) }
    }

    pairs = world.waiting_pairs(world.tickets_at(at))
    for id: SessionId, session in log.sessions {
      ahead = pairs.keys().filter(pair => "s{pair.0}" == session.name).map(pair => "s{pair.1}")
      behind = pairs.keys().filter(pair => "s{pair.1}" == session.name).map(pair => "s{pair.0}")
      expect sorted_names(log, locks.search(log, locks.locks_of(id), :ahead)) == ahead.sorted()
      expect sorted_names(log, locks.search(log, locks.locks_of(id), :behind)) == behind.sorted()
      expect locks.is_blocked(id) == not ahead.is_empty()
    }
  }
}

test "a lock that's in no wait isn't contested, or listed" {
  log = samples.from_rows("""
    0,a,ta,grant,r,S 0,a,ta,grant,q,S 1,b,tb,grant,r,S 2,b,tb,commit,, 3,c,tc,request,r,X
    4,c,tc,abort,,
    """)
  var locks = LockTable(log), steps = List<(Bool, Int)>()
  for _ in log.changes {
    is_contested = not locks.advance_if_uncontested(log)
    if is_contested { _ = locks.advance(log) }
    steps.push((is_contested, locks.locks_of(log.locks[0].session).size))
  }

  expect steps == [(false, 0), (false, 0), (false, 0), (false, 0), (true, 1), (true, 0)]
}
