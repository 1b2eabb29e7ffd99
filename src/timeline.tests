import ./model { World }
import ./samples { from_rows, session_names }

test "a deadlock is recorded even if it's broken in the same instant" {
  log = from_rows("""
    0,a,ta,grant,r,X 0,b,tb,grant,q,X 1,a,ta,request,q,X 2,b,tb,request,r,X 2,b,tb,abort,,
    """)
  expect Timeline(log).deadlocks.map(found => (found.at, session_names(log, found.members)))
    == [(2_000_000, "a b")]
}

test "a grant can break one circle by ending a lost lock, and close another" {
  log = from_rows("""
    0,a,ta,grant,r,X 0,b,tb,grant,q,X 1,c,tc,request,q,X 2,a,ta,request,q,X 3,b,tb,request,r,X
    4,c,tc,grant,r,X
    """)
  expect Timeline(log).deadlocks.map(found => (found.at, session_names(log, found.members)))
    == [(3_000_000, "a b c"), (4_000_000, "b c")]
}

test "the lanes and charges at every instant are those of the model" (seed: u64) {
  world = model.each_world(seed, model.idle_tick(seed))
  log = samples.from_world(world)
  timeline = Timeline(log)
  for at in 0..=world.end() {
    (charges, time) = (world.charges(at), at * world.tick)
    levels = timeline.charges.map(
      (cause, charge) => (samples.cause_name(log, cause), Int(charge.level_at(time)))
    )
    expect Map.of_pairs(levels.filter(level => level.1 > 0)) == charges

    tickets = world.tickets_at(at)
    deadlocked = world.deadlocks(world.lines_until(at)).join(" ")
    for id: SessionId, session in log.sessions {
      lane = timeline.lanes[id]
      own = tickets.filter(ticket => "s{ticket.line.session}" == session.name)
      expect (lane.has_locks.level_at(time) == 1) == not own.is_empty()
      expect (lane.is_waiting.level_at(time) == 1) == own.any(ticket => not ticket.is_held)
      expect (lane.is_blocking.level_at(time) == 1)
        == charges.any((name, _) => name.starts_with(session.name))
      expect (lane.is_deadlocked.level_at(time) == 1) == deadlocked.contains(session.name)
    }

    waiting = tickets.filter(ticket => not ticket.is_held).map(ticket => ticket.line.session)
    expect timeline.waiting_count.level_at(time) == Set.of(waiting).size
  }
}

test "a deadlock is recorded whenever a line of the model closes a circle" (seed: u64) {
  world = model.each_world(seed)
  log = samples.from_world(world)
  expect Timeline(log).deadlocks.map(found => (Int(found.at), session_names(log, found.members)))
    == world.new_deadlocks()
}

test "a head that waits for an unknown blocker passes its pileup on, as that grows and shrinks" {
  log = from_rows(
    """
      0,a,1,grant,q,X 0,b,2,request,q,X 2,a,1,request,r,X 3,c,3,request,q,X 4,c,3,abort,,
      5,a,1,cancel,r,X 6,b,2,abort,,
      """,
    is_late: true,
  )
  levels = Timeline(log).charges.map((cause, charge) => {
    (samples.cause_name(log, cause), List.filled_by(7, n => Int(charge.level_at(n * clock.second))))
  })

  expect levels == [("a 1", [1, 1, 0, 0, 0, 1, 0]), ("unknown r", [0, 0, 2, 3, 2, 0, 0])]
}

// Only X waits, and only for S. j's upgrade passes a, but not b, and k is stuck behind j.
test "waiting heads with as many waiters have different pileups where an upgrade jumps the queue" {
  rows = """
    0,j,1,grant,r,N 0,j,1,grant,q,S 0,k,1,request,q,X 1,a,1,request,r,S 1,x,1,request,r,X
    1,b,1,request,r,S 1,j,1,request,r,X 2,b,1,grant,r,S 2,b,1,commit,, 2,j,1,grant,r,X
    """
  log = samples.from_csv(rows.replace(" ", "\n"), ",S,X,N\nS,-,-,-\nX,X,-,-\nN,-,-,-")
  levels = Timeline(log).charges
    .map((cause, charge) => (samples.cause_name(log, cause), Int(charge.level_at(clock.second))))
  expect levels.sorted() == [("a 1", 1), ("b 1", 2), ("j 1", 0)]
}
