import ./samples { from_rows }
import ./database
import ./model

// Each spell's resource, and its start and end in milliseconds.
fn spells_in(rows: Str) -> List<Text> {
  log = from_rows(rows, is_late: true)
  log.spells.by_resource.keys().flat_map(resource => {
    log.spells.within(resource, log.first, log.last + 1)
      .map(spell => "{log.resources[resource]} {spell.from / 1000}-{spell.to / 1000}")
  })
}

test "a spell counts if it lasts a second, by its end or by the log's" {
  ending = each("b,2,grant,r,X", "b,2,cancel,r,X", "e,5,commit,,")
  expect spells_in("0,b,2,request,r,X 1,{ending}") == ["r 0-1000"]
  expect spells_in("0,b,2,request,r,X 0.999999,{ending}").is_empty()
  expect from_rows("0,b,2,request,r,X 1,{ending}").spells.stalls.is_empty()
}

test "a spell passes from one request to the next, unless there's a gap" {
  start = "0,b,2,request,r,X 0.6,b,2,abort,,"
  expect spells_in("{start} 0.6,c,3,request,r,X 1.2,c,3,abort,,") == ["r 0-1200"]
  expect spells_in("{start} 0.600001,c,3,request,r,X 1.2,c,3,abort,,").is_empty()
  expect spells_in("{start} 0.6,c,3,request,q,X 1.2,c,3,abort,,").is_empty()
}

test "a lock in the way breaks a spell, unless it's gone in the same instant" {
  start = "0,b,2,request,r,X 2,a,1,grant,r,S"
  expect spells_in("{start} 3,a,1,commit,, 5,b,2,abort,,") == ["r 0-2000", "r 3000-5000"]
  expect spells_in("{start} 2,a,1,commit,, 5,b,2,abort,,") == ["r 0-5000"]
}

test "a wait behind an earlier lock is no spell" {
  expect spells_in("0,b,2,request,r,X 5,a,1,release,r,S 7,b,2,grant,r,X") == ["r 5000-7000"]
}

test "the spells and their requests at every instant are those of the model" (seed: u64) {
  world = model.each_world(seed, model.idle_tick(seed))
  log = samples.from_world(world)
  for at in 0..=world.end() {
    time = at * world.tick
    expected = world.unknown_waits(world.tickets_at(at), at)
    found = log.spells.stalls.filter(stall => stall.from <= time < stall.to)
    expect found.map(stall => samples.lock_name(log, log.locks[stall.request])).sorted()
      == expected.map(ticket => ticket.lock_name()).sorted()
    for id: ResourceId, name in log.resources {
      expect log.spells.has(id, time) == expected.any(ticket => "r{ticket.line.resource}" == name)
    }
  }
}

// b waits for r from 0s, and these rows follow.
fn suspect_in(rows: Str) -> Text? {
  log = from_rows("0,b,2,request,r,X {rows}", is_late: true)
  r = ResourceId.at(log.resources, log.resources.find("r") else panic("b asks for it"))
  samples.transaction_name(log, try log.spells.suspect(r, 0, 1))
}

test "the suspect is the last to log in the second up to the grant that ends a spell" {
  expect suspect_in("8.000001,a,1,commit,, 9,b,2,grant,r,X") == "a 1"
  expect suspect_in("{each("8", "9.000001")},a,1,commit,, 9,b,2,grant,r,X") is none
  expect suspect_in("9,a,1,commit,, 9,b,2,grant,r,X 9,f,6,cancel,q,S") == "f 6"
}

test "a spell has no suspect unless it ends at a grant on its resource" {
  expect suspect_in("9,a,1,commit,, 9,b,2,cancel,r,X") is none
  expect suspect_in("9,a,1,commit,, 9,b,2,cancel,r,X 9,c,3,grant,q,S 9,c,3,grant,r,S") == "a 1"
  expect suspect_in("9,a,1,commit,, 9,b,2,cancel,r,X 9,c,3,grant,q,S 10,c,3,grant,r,S") is none
  expect suspect_in("9,a,1,commit,, 9,b,2,grant,r,S") is none  // Its X is still waiting.
}

test "a transaction that ever asks for a lock is no suspect, but its namesake can be" {
  expect suspect_in("9,a,1,release,q,S 9,b,2,grant,r,X 20,a,1,request,r,S") is none
  expect suspect_in("9,a,1,commit,, 9,b,2,grant,r,X 20,a,1,request,r,S") == "a 1"
}

// This database ends one transaction at a time, so the guess can't be wrong.
test "a suspect had asked a database for that resource before its log began" (seed: u64, cut: u8) {
  (real, start) = (database.run(seed, each(database.Policy.all)), Int(cut) % 20)
  log = samples.from_world(real.late_log(start, has_releases: false) else return)
  for resource, known in log.spells.by_resource {
    for spell in known {
      suspect = log.sessions[log.transactions[spell.suspect else continue].session].name
      expect real.requests.any(request => {
        request.name().starts_with("{suspect} {log.resources[resource]} ")
          and request.line.at < start
          and request.ended_at == some(spell.to / clock.second)
      })
    }
  }
}

// In this run, an upgrade jumps a queue and is never granted, so the log has nothing in the way of
// a request that it passed. Few runs do that, and in the others the next test has nothing to check.
const seed_with_unseen_jump: u64 = 98784247842

// The program numbers its locks as the database numbers its requests.
test "a whole log has an unknown blocker only where a jump in a queue left no trace" (seed: u64) {
  real = database.run(each(seed, seed_with_unseen_jump), each(database.Policy.all))
  log = samples.from_world(real.late_log(0, has_releases: false) else return)
  for stall in log.spells.stalls {
    truth = real.waits.filter(
      wait => wait.waiter == Int(stall.request) and stall.from <= wait.at * clock.second < stall.to
    )
    expect not truth.is_empty()
    for wait in truth {
      expect [wait.waiter, wait.blocker].any(id => not real.requests[id].passed.is_empty())
      expect not real.is_seen_ahead(wait.blocker, wait.waiter)
    }
  }
}
