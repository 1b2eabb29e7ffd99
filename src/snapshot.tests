import ./clock
import ./model { World }
import ./samples { history_of, session_names }

fn deadlocks_at(log: History, at: clock.Instant) -> List<Text> {
  Snapshot(log, log.step_at(at)).deadlocks.map(members => session_names(log, members))
}

test "a deadlock lasts while the wait is circular, and leaves out those behind it" {
  log = history_of(samples.deadlock)
  expect deadlocks_at(log, 4 * clock.second) == ["a b"]
  expect deadlocks_at(log, each(3, 5) * clock.second).is_empty()
}

test "a circle can pass through a request that's only queued" {
  log = history_of([
    "0 a grant r S", "0 c grant q X", "0 b request r X", "0 c request r S", "0 a request q S",
  ])
  expect deadlocks_at(log, 0) == ["a b c"]
}

test "two readers that both upgrade are deadlocked, but one alone isn't" {
  start: List<Str> = ["0 a grant r S", "0 b grant r S", "0 a request r X"]
  expect deadlocks_at(history_of(start), 0).is_empty()
  expect deadlocks_at(history_of(start + ["0 b request r X"]), 0) == ["a b"]
}

test "the deadlocks and pileups at every instant are those of the model" (seed: u64) {
  world = model.each_world(seed)
  log = samples.from_world(world)
  for at in 0..=world.end() {
    expect deadlocks_at(log, at) == world.deadlocks(world.lines_until(at))
    now = Snapshot(log, log.step_at(at))
    pairs = world.waiting_pairs(world.tickets_at(at))
    for id: SessionId, session in log.sessions {
      expect now.count_behind([id])
        == pairs.count(((from, to)) => from != to and "s{to}" == session.name)
    }
  }
}
