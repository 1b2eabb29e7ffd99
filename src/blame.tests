import ./clock
import ./database { Policy }
import ./model { World }
import ./samples { from_rows, lock_name }

fn session_of(log: History, lock: LockId) -> Text { log.sessions[log.locks[lock].session].name }

// Each waiter at that second, and whom it blames.
fn blamed(rows: Str, seconds: Int) -> Text {
  log = from_rows(rows)
  waits = waits_at(log, log.step_at(seconds * clock.second))
  waits
    .map(
      wait => "{session_of(log, wait.lock)}:{wait.blockers.map(id => session_of(log, id)).join("")}"
    )
    .join(" ")
}

test "a reader blames the writer that's queued ahead, and not the other readers" {
  expect blamed(samples.pileup, 30) == "b:a c:b d:b"
  expect blamed(samples.pileup, 60) == "c:b d:b"
  expect blamed(samples.pileup, 70) == ""
}

test "requests with the same time queue in the file's order" {
  expect blamed("1,a,ta,grant,r,X 1,c,tc,request,r,X 1,b,tb,request,r,X", 1) == "c:a b:ac"
}

test "a wait that the log doesn't explain blames nobody" {
  expect blamed("1,a,ta,grant,r,S 1,b,tb,grant,q,X 2,c,tc,request,r,S", 2) == "c:"
}

test "an upgrade is behind an earlier request unless the log shows it going first" {
  start = "1,a,ta,grant,r,S 2,b,tb,request,r,X 3,a,ta,request,r,X"
  expect blamed("{start} 4,a,ta,grant,r,X", 3) == "b:aa a:"  // for its lock and its request
  expect blamed("{start} 4,b,tb,rollback,, 4,a,ta,grant,r,X", 3) == "b:a a:b"
}

test "the waits at every instant are those of the model" (seed: u64) {
  world = model.each_world(seed)
  log = samples.from_world(world)
  for at in 0..=world.end() {
    tickets = world.tickets_at(at)
    expected = tickets
      .filter(ticket => not ticket.is_held)
      .map(
        waiter => (
          waiter.lock_name(),
          tickets.filter(other => world.blocks(other, waiter)).map(other => other.lock_name()),
        )
      )
    found = waits_at(log, log.step_at(at)).map(
      wait => (
        lock_name(log, log.locks[wait.lock]),
        wait.blockers.map(id => lock_name(log, log.locks[id])),
      )
    )
    expect found == expected
  }
}

// The program numbers its locks as the database numbers its requests.
test "the waits are those that a database really had, as far as its log shows" (seed: u64) {
  real = database.run(seed, each(Policy.all), name_count: each(1, 2))
  log = samples.from_world(real.world)
  for at in 0..database.run_time {
    truth = real.waits.filter(wait => wait.at == at).map(wait => (wait.waiter, wait.blocker))
    found = waits_at(log, log.step_at(at))
      .flat_map(wait => wait.blockers.map(blocker => (Int(wait.lock), Int(blocker))))
    for (waiter, blocker) in found {
      expect truth.has((waiter, blocker)) or real.is_unseen_jump(waiter)
    }

    // Once either has jumped, only a grant shows which of two requests was ahead.
    for (waiter, blocker) in truth {
      is_in_order = blocker < waiter and real.requests[waiter].passed.is_empty()
      if is_in_order or real.is_seen_ahead(blocker, waiter) { expect found.has((waiter, blocker)) }
    }
  }
}

test "if a database's log begins late, only those who were really in the way are blamed" (
  seed: u64,
  cut: u8,
) {
  real = database.run(seed, :back)
  log = samples.from_world(
    real.late_log(Int(cut) % 20, has_releases: each(false, true)) else return
  )
  for at in 0..database.run_time {
    truth = real.waits
      .filter(wait => wait.at == at)
      .map(wait => (real.requests[wait.waiter].name(), real.requests[wait.blocker].name()))
    for wait in waits_at(log, log.step_at(at * clock.second)) {
      waiter = samples.request_name(log, log.locks[wait.lock])
      for id in wait.blockers {
        expect truth.has((waiter, samples.request_name(log, log.locks[id])))
      }
    }
  }
}
