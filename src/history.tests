import ./database { Policy }
import ./model { World }
import ./samples { from_rows }

// Who holds and who wants a lock at that second.
fn state(log: History, seconds: Int) -> Text {
  step = log.step_at(seconds * clock.second)
  live = log.locks.filter(lock => lock.is_held(step) or lock.is_queued(step))
  live
    .map(
      lock => "{log.sessions[lock.session].name} {if lock.is_held(step) { "holds" } else { "wants" }}"
    )
    .join(", ")
}

test "a lock is queued from its request, and held from its grant until its release" {
  log = from_rows(samples.pileup)
  expect state(log, 9) == "a holds"
  expect state(log, 10) == "a holds, b wants"
  expect state(log, 60) == "b holds, c wants, d wants"
  expect state(log, 80) == ""
  expect log.warnings.is_empty()
}

test "an instant takes in the lines up to its own microsecond, wherever they are in the file" {
  log = from_rows("0.000007,a,ta,commit,, 0.000005,a,ta,grant,r,X 0.000005,b,tb,request,r,X")
  expect [4, 5, 6, 7, 1 << 58].map(at => log.step_at(at)) == [0, 2, 2, 3, 3]
}

test "a lock that's taken in a leap second is ended by the commit just after it" {
  log = from_rows("2016-12-31T23:59:60.8Z,a,ta,grant,r,X 2017-01-01T00:00:00.2Z,a,ta,commit,,")
  expect not log.locks[0].is_held(log.step_at(log.last))
}

test "a request can be given up" {
  log = from_rows("1,a,ta,request,r,X 2,a,ta,{each("cancel,r,X", "release,r,X", "rollback,,")}")
  expect state(log, 2) == "" and log.warnings.is_empty()
}

test "one release frees a lock that was taken twice" {
  log = from_rows("1,a,ta,grant,r,X 2,a,ta,request,r,X 3,a,ta,grant,r,X 4,a,ta,release,r,X")
  expect state(log, 2) == "a holds" and state(log, 4) == ""
}

test "a line that matches no lock gets a warning, and changes nothing" {
  log = from_rows("1,a,ta,release,r,X 2,a,ta,grant,r,S 3,a,ta,cancel,r,S")
  expect state(log, 3) == "a holds"
  expect log.warnings.map(warning => "{warning}") == [
    "line 2: session a releases X on r, but transaction ta doesn't hold it",
    "line 4: session a cancels S on r, but transaction ta isn't waiting for it",
  ]
}

test "a lock can't be released under another transaction's name" {
  log = from_rows("1,a,1,grant,r,S 2,a,9,release,r,S")
  expect state(log, 2) == "a holds" and log.warnings.map(warning => warning.line) == [3]
}

test "releases may follow the commit" {
  expect from_rows("1,a,ta,grant,r,X 2,a,ta,commit,, 2,a,ta,release,r,X").warnings.is_empty()
}

test "a commit only excuses the locks that it ended, until they're taken again" {
  log = from_rows("""
    1,a,ta,grant,r,X 2,a,ta,commit,, 2,a,ta,release,q,X 3,a,ta,grant,r,X 4,a,ta,release,r,X
    5,a,ta,release,r,X
    """)
  expect log.warnings.map(warning => warning.line) == [4, 7]
}

test "a release may trail its commit even after the name has been used again" {
  log = from_rows("1,a,ta,grant,r,X 2,a,ta,commit,, 3,a,ta,grant,q,X 4,a,ta,release,r,X")
  expect state(log, 4) == "a holds" and log.warnings.is_empty()
}

test "only a request or a grant begins another transaction of the same name" {
  log = from_rows("""
    1,a,ta,commit,, 2,a,ta,request,r,X 3,a,ta,rollback,, 4,a,ta,cancel,r,X 5,a,ta,commit,,
    6,a,ta,release,q,X 7,a,ta,abort,, 8,a,ta,grant,r,X
    """)
  expect log.transactions.map(transaction => transaction.name) == ["ta", "ta #2", "ta #3"]
  expect log.warnings.map(warning => "{warning}")
    == ["line 7: session a releases X on q, but transaction ta #2 doesn't hold it"]
}

test "a lost lock's transaction keeps its requests, and can ask for that lock anew" {
  log = from_rows("1,a,ta,grant,r,X 2,a,ta,request,q,X 3,b,tb,grant,r,X 4,a,ta,request,r,X")
  expect state(log, 3) == "a wants, b holds" and state(log, 4) == "a wants, b holds, a wants"
  expect log.warnings.map(warning => warning.line) == [4]
}

test "a lock isn't lost if it's asked for again and then released" {
  log = from_rows("""
    1,a,ta,grant,r,X 2,b,tb,grant,r,X 3,b,tb,commit,, 4,a,ta,grant,r,X 5,a,ta,release,r,X
    """)
  expect state(log, 3) == "a holds" and log.warnings.is_empty()
}

test "the warnings are those of the model" (seed: u64) {
  world = model.each_world(seed)
  log = samples.from_world(world)
  expect log.warnings.map(warning => "{warning}") == world.warnings()
}

// Its times are written as timestamps, whose offset changes from each second to the next.
fn with_timestamps(world: World) -> History {
  rows = world.log_rows().lines().map(row => {
    (seconds, some(rest)) = row.cut(',') else panic("a row has cells")
    hour = Int(seconds[seconds.size - 8] - '0')
    "2027-01-07T0{hour}:00:{seconds.pad_start(9, '0')}+0{hour},{rest}"
  })

  samples.from_csv(rows.join("\n"), world.conflict_table(), world.is_late)
}

// All that's shown comes from the history.
test "a log that's newest first has the same history, but for its warnings" (seed: u64) {
  world = model.each_world(seed, model.idle_tick(seed))
  if world.lines[0].at == world.end() { return }  // Its time never falls.
  backwards = World { ..world, is_written_backwards: true }
  (forward, backward) = (with_timestamps(world), with_timestamps(backwards))
  expect History { ..backward, warnings: [] } == History { ..forward, warnings: [] }
  expect backward.warnings.map(warning => "{warning}") == backwards.warnings()
}

test "sessions are in numerical order, and know how long they've been silent" {
  log = from_rows("1,10,t10,grant,r,S 2,9,t9,grant,r,S 5,9,t9,grant,r,S")
  expect log.sessions.map(session => session.name) == ["9", "10"]
  expect [1, 4, 5].map(n => log.sessions[0].silence(n * clock.second)) == [none, 2_000_000, 0]
}

test "the locks at every instant are those of the model" (seed: u64) {
  world = model.each_world(seed)
  log = samples.from_world(world)
  for at in 0..=world.end() {
    step = log.step_at(at)
    live = log.locks.filter(lock => lock.is_held(step) or lock.is_queued(step))
    expect live.map(lock => (samples.lock_name(log, lock), lock.is_held(step), lock.is_upgrade))
      == world.tickets_at(at).map(ticket => (ticket.lock_name(), ticket.is_held, ticket.is_upgrade))
  }
}

// The program numbers its locks as the database numbers its requests.
test "when sessions are killed, no lock ends early or unannounced, or outlasts a rival's grant" (
  seed: u64,
) {
  real = database.run(seed, each(Policy.all), has_kills: true)
  log = samples.from_world(real.world)
  for position, lock in log.locks {
    request = real.requests[position]
    end = lock.ended.map(step => Int(log.time_of(step)))
    if request.is_killed {
      expect end is none or (end is some(shown) and request.ended_at is some(at) and at <= shown)
    } else {
      expect end == request.ended_at
    }
  }

  positions = List.filled_by(log.locks.size, position => position)
  killed = positions.filter(position => real.requests[position].is_killed)
  expect log.warnings.size == killed.count(position => log.locks[position].ended is not none)
  for step in 0..=log.changes.size {
    held = positions.filter(position => log.locks[position].is_held(step))
    expect not held.any(one => held.any(other => real.clash(one, other)))
  }
}
