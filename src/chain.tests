import ./model { World }
import ./samples { from_rows }

fn drawn(rows: Str, seconds: Int) -> List<Text> {
  log = from_rows(rows)
  at = seconds * clock.second
  samples.drawn(log, unfold(log, Snapshot(log, log.step_at(at)), at), at)
}

test "the chain leads from the idle holder to those stuck behind a waiter" {
  expect drawn(samples.pileup, 45) == [
    "        a has been idle in transaction for 45.0s, with 3 stuck behind it",
    "  35.0s └ b wants X on orders, a holds S",
    "  25.0s   ├ c wants S on orders, queued behind b",
    "  15.0s   └ d wants S on orders, queued behind b",
  ]
  expect drawn(samples.pileup, 60)[0] == "        b is active, with 2 stuck behind it"
}

test "a holder is idle once it has logged nothing for a whole second" {
  start = "0,a,ta,grant,r,X 0,b,tb,request,r,X"
  expect drawn("{start} {each("0.000001,a,ta,grant,q,X", "0.999999,a,ta,grant,r,X")}", 1)[0]
    == "        a is active, with 1 stuck behind it"
  expect drawn("{start} 1.000001,a,ta,grant,q,X", 1)[0]
    == "        a has been idle in transaction for 1.0s, with 1 stuck behind it"
}

test "a deadlock lists its members, and those behind them" {
  expect drawn(samples.deadlock, 4) == [
    "        DEADLOCK of a, b, with 1 stuck behind it",
    "   1.0s ├ a wants X on right, b holds X",
    "   2.0s │ └ c wants S on spare, a holds X",
    "     0s └ b wants X on left, a holds X",
  ]
}

test "a deadlock's circle comes before those who only queued inside it" {
  rows = """
    0,y,ty,grant,r,X 0,z,tz,grant,q,X 0,a,ta,request,r,X 0,z,tz,request,r,X 0,y,ty,request,q,X
    """
  expect drawn(rows, 0) == [
    "        DEADLOCK of y, z, a",
    "     0s ├ y wants X on q, z holds X",
    "     0s ├ z wants X on r, y holds X (+1 more)",
    "     0s └ a wants X on r, y holds X",
  ]
}

test "of two holders the idler comes first, and an unexplained wait comes last" {
  rows = "0,b,tb,grant,r,S 1,a,ta,grant,r,S 2,c,tc,request,r,X 3,d,td,request,q,S"
  expect drawn(rows, 4) == [
    "        b has been idle in transaction for 4.0s, with 1 stuck behind it",
    "   2.0s └ c wants X on r, b holds S (+1 more)",
    "        a has been idle in transaction for 3.0s, with 1 stuck behind it",
    "        └ c (shown above)",
    "   1.0s d wants S on q, no blocker in the log (try --late)",
  ]
}

test "+N more counts each other session in the way once, over all of a waiter's requests" {
  rows = """
    0,a,ta,grant,r,S 0,b,tb,grant,r,S 0,b,tb,grant,q,S 0,c,tc,grant,r,S 0,d,td,grant,q,S
    0,e,te,request,r,X 0,e,te,request,q,X
    """
  expect drawn(rows, 0)[1] == "     0s └ e wants X on r, a holds S (+3 more)"
}

test "the largest pileup comes first, even if its head isn't the idlest" {
  rows = """
    0,a,ta,grant,r,X 0,b,tb,request,r,X 5,c,tc,grant,q,X 5,d,td,request,q,S 5,e,te,request,q,S
    """
  expect drawn(rows, 5)[0] == "        c is active, with 2 stuck behind it"
}

test "readers that an upgrade overtook are still in the idle holder's pileup" {
  rows = """
    0,idler,tidler,grant,r,S 0,a,ta,grant,r,S 1,b,tb,request,r,X 2,c,tc,request,r,S
    3,a,ta,request,r,X 4,b,tb,abort,, 20,idler,tidler,commit,, 20,a,ta,grant,r,X 21,a,ta,commit,,
    21,c,tc,grant,r,S
    """
  expect drawn(rows, 10) == [
    "        idler has been idle in transaction for 10.0s, with 2 stuck behind it",
    "   7.0s └ a wants X on r, idler holds S",
    "   8.0s   └ c wants S on r, queued behind a",
  ]
}

test "an upgrade that overtook the front of a queue isn't deadlocked with the back of it" {
  rows = """
    0,idler,tidler,grant,r,S 0,a,ta,grant,r,S 1,b,tb,request,r,X 2,c,tc,request,r,X
    3,a,ta,request,r,X 15,c,tc,abort,, 20,idler,tidler,commit,, 20,a,ta,grant,r,X 21,a,ta,commit,,
    21,b,tb,grant,r,X
    """
  expect drawn(rows, 10) == [
    "        idler has been idle in transaction for 10.0s, with 3 stuck behind it",
    "   9.0s ├ b wants X on r, idler holds S (+1 more)",
    "   8.0s ├ c wants X on r, idler holds S (+2 more)",
    "   7.0s └ a wants X on r, idler holds S",
  ]
}

test "a long chain is drawn to its end, without running off the screen" {
  links = List.filled_by(300, n => "0,{n},t{n},grant,r{n},X 1,{n + 1},t{n + 1},request,r{n},X")
  rows = drawn(links.join(" "), 1)
  expect rows.size == 301 and rows.all(row => row.char_count() < 80)
}

test "every waiter has one row, and blames only what the model does" (seed: u64) {
  world = model.each_world(seed)
  log = samples.from_world(world)
  for at in 0..=world.end() {
    tickets = world.tickets_at(at)
    by_name = Map.of(tickets, ticket => (ticket.lock_name(), ticket))
    var shown = List<Text>()
    for row in unfold(log, Snapshot(log, log.step_at(at)), at) {
      if row.role is :waiter(_) | :deadlocked(_) | :unexplained(_, _) {
        shown.push(log.sessions[samples.session_of(row)].name)
      }

      if row.role is :waiter(reason) | :deadlocked(reason) {
        waiter = by_name.get(samples.lock_name(log, log.locks[reason.request]))
          else panic("no such request")
        other =
          by_name.get(samples.lock_name(log, log.locks[reason.blocker])) else panic("no such lock")
        expect world.blocks(other, waiter) and reason.is_held == other.is_held
      }
    }

    waiting = tickets.filter(ticket => not ticket.is_held).map(ticket => "s{ticket.line.session}")
    expect shown.sorted() == Set.of(waiting).keys().sorted()
  }
}
