import ./clock
import ./model { World }
import ./samples { from_rows, session_names }

fn deadlocks_at(log: History, at: clock.Instant) -> List<Text> {
  Snapshot(log, log.step_at(at)).deadlocks.map(members => session_names(log, members))
}

test "a deadlock lasts while the wait is circular, and leaves out those behind it" {
  log = from_rows(samples.deadlock)
  expect deadlocks_at(log, 4 * clock.second) == ["a b"]
  expect deadlocks_at(log, each(3, 5) * clock.second).is_empty()
}

test "a circle can pass through a request that's only queued" {
  log = from_rows("""
    0,a,ta,grant,r,S 0,c,tc,grant,q,X 0,b,tb,request,r,X 0,c,tc,request,r,S 0,a,ta,request,q,S
    """)
  expect deadlocks_at(log, 0) == ["a b c"]
}

test "two readers that both upgrade are deadlocked, but one alone isn't" {
  start = "0,a,ta,grant,r,S 0,b,tb,grant,r,S 0,a,ta,request,r,X"
  expect deadlocks_at(from_rows(start), 0).is_empty()
  expect deadlocks_at(from_rows("{start} 0,b,tb,request,r,X"), 0) == ["a b"]
}

test "the deadlocks and pileups at every instant are those of the model" (seed: u64) {
  world = model.each_world(seed)
  log = samples.from_world(world)
  for at in 0..=world.end() {
    expect deadlocks_at(log, at) == world.deadlocks(world.lines_until(at))
    now = Snapshot(log, log.step_at(at))
    pairs = world.waiting_pairs(world.tickets_at(at))
    for id: SessionId, session in log.sessions {
      expect now.count_behind([id])
        == pairs.count(((from, to)) => from != to and "s{to}" == session.name)
    }
  }
}
