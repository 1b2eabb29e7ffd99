import ./clock { second }
import ./model { Ticket, World }
import ./samples { from_rows, pileup }

fn page_of(log: History, name: Str, at: Instant) -> List<Text> {
  position = log.sessions.find_where(session => session.name == name) else panic("no such session")
  session_locks(log, SessionId.at(log.sessions, position), at).lines
}

test "a lock is wanted until its grant, held from then, and gone at its release" {
  log = from_rows(pileup)
  expect page_of(log, "b", 60 * second - 1) == [
    "has wanted X on orders for 49.9s, in transaction tb",
    "  a has held S on orders for 59.9s, in transaction ta",
  ]
  expect page_of(log, "b", 60 * second) == ["has held X on orders for 0s, in transaction tb"]
  expect page_of(log, "b", each(10 * second - 1, 70 * second)) == ["It has no locks or requests."]
}

test "a session's page leaves out those who wait for it" {
  expect page_of(from_rows(pileup), "a", 30 * second)
    == ["has held S on orders for 30.0s, in transaction ta"]
}

fn described(world: World, ticket: Ticket, at: Int) -> Text {
  (line, verb) = (ticket.line, if ticket.is_held { "held" } else { "wanted" })
  mark = if ticket.number < 0 { "≥" } else { "" }
  "has {verb} k{line.kind} on r{line.resource} for {mark}{clock.duration((at - ticket.since) * world.tick)}, in transaction {ticket.transaction}"
}

fn model_page(world: World, session: Int, at: Int) -> List<Text> {
  tickets = world.tickets_at(at)
  own = tickets.filter(ticket => ticket.line.session == session)
  if own.is_empty() { return ["It has no locks or requests."] }
  var lines = List<Text>()
  for request in own.filter(ticket => not ticket.is_held) {
    lines.push(described(world, request, at))
    blockers = tickets.filter(other => world.blocks(other, request))
    if world.unknown_waits(tickets, at).has(request) {
      lines.push("  The unknown blocker of r{request.line.resource} is in its way.")
    } else if blockers.is_empty() {
      lines.push("  The log has nothing in its way.")
    }

    lines += blockers.map(other => "  s{other.line.session} {described(world, other, at)}")
  }

  lines + own.filter(ticket => ticket.is_held).map(ticket => described(world, ticket, at))
}

test "every session's page at every instant is the model's" (seed: u64) {
  world = model.each_world(seed, each(1, model.idle_tick(seed)))
  log = samples.from_world(world)
  for session in Set.of(world.lines.map(line => line.session)) {
    for at in 0..=world.end() {
      expect page_of(log, "s{session}", at * world.tick) == model_page(world, session, at)
    }
  }
}

test "an unknown blocker's page has the requests that wait directly for it in the model" (
  seed: u64,
) {
  world = World(seed, model.idle_tick(seed)).late()
  log = samples.from_world(world)
  for at in 0..=world.end() {
    requests = world.unknown_waits(world.tickets_at(at), at)
    for id: ResourceId, name in log.resources {
      var expected = requests
        .filter(request => "r{request.line.resource}" == name)
        .map(request => "s{request.line.session} {described(world, request, at)}")
      if expected.is_empty() { expected.push("Nobody is waiting for it.") }
      expect unknown_waiters(log, id, at * world.tick).lines == expected
    }
  }
}
