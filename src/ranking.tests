import ./clock { second }
import ./database { Policy }
import ./model { World }
import ./samples { cause_name, from_rows }

fn ranked(rows: Str, from_second: Int, to_second: Int) -> List<Text> {
  traced = Timeline(from_rows(rows))
  view = Period { from: from_second * second, to: to_second * second }
  rank(traced, view).map(culprit => {
    :transaction(id) = culprit.cause else panic("it isn't read with --late")
    name = traced.log.transactions[id].name
    idle = if culprit.longest_idle(traced, view) is some(silence) {
      ", idle {silence.length / second}"
    } else {
      ""
    }

    "{name} caused {culprit.caused / second}, peak {culprit.peak(traced, view).level}{idle}"
  })
}

test "the idle holder is charged for everyone in its pileup, and the waiter only once it holds" {
  expect ranked(samples.pileup, 0, 80)
    == ["ta caused 120, peak 3, idle 60", "tb caused 20, peak 2, idle 10"]
}

test "only the waiting in view counts" {
  expect ranked(samples.pileup, 15, 25) == ["ta caused 15, peak 2, idle 60"]
  expect ranked(samples.pileup, 59, 80)
    == ["tb caused 20, peak 2, idle 10", "ta caused 3, peak 3, idle 60"]
  expect ranked(samples.pileup, each(0, 10), 10).is_empty()
}

test "a wait that's still going on counts until the log ends" {
  expect ranked("0,a,ta,grant,r,X 1,b,tb,request,r,X 9,c,tc,commit,,", 0, 9)
    == ["ta caused 8, peak 1, idle 9"]
}

test "a holder that keeps taking locks isn't idle, and nor is a deadlocked one" {
  expect ranked("0,a,ta,grant,r,X 0,b,tb,request,r,X 0.5,a,ta,grant,q,X 1,a,ta,commit,,", 0, 1)
    == ["ta caused 1, peak 1"]
  expect ranked(samples.deadlock, 4, 5) == ["ta caused 2, peak 2", "tb caused 2, peak 2"]
}

test "of several silences, it's the longest that kept someone waiting in view" {
  rows = """
    0,a,ta,grant,r,X 20,a,ta,grant,o,X 20,b,tb,request,r,X 22,a,ta,grant,p,X 29,a,ta,grant,q,X
    32,a,ta,commit,,
    """
  expect ranked(rows, 0, 32) == ["ta caused 12, peak 1, idle 7"]
  expect ranked(rows, 0, 22) == ["ta caused 2, peak 1, idle 2"]
  expect ranked(rows, 29, 32) == ["ta caused 3, peak 1, idle 3"]
}

test "what's left of a silence in which a lock was lost has to last a second" {
  (granted, idle) = each(("1", ", idle 1"), ("0.999999", ""))
  rows = "0,a,ta,grant,r,X 0,b,tb,request,r,X {granted},b,tb,grant,r,X 9,b,tb,commit,,"
  expect ranked(rows, 0, 9)[0].ends_with("peak 1{idle}")
}

test "a lost lock shortens only the silence whose lines the grant is between" {
  start = "0,a,ta,grant,r,X 0,a,ta,grant,q,X 1,c,tc,request,q,X 3,c,tc,abort,,"
  later = "6,c,tc,request,q,X 7,c,tc,abort,, 30,c,tc,commit,,"
  (shown, own) = ("5,b,tb,grant,r,X", "5,a,ta,grant,p,X")
  expect ranked("{start} {shown}", 0, 5) == ["ta caused 2, peak 1, idle 3"]
  expect ranked("{start} {shown} {own} {later}", 0, 5) == ["ta caused 2, peak 1, idle 3"]
  expect ranked("{start} {shown} {own} {later}", 5, 30) == ["ta caused 1, peak 1, idle 25"]
  expect ranked("{start} {own} {shown} {later}", 0, 5) == ["ta caused 2, peak 1, idle 5"]
  expect ranked("{start} {own} {shown} {later}", 5, 30) == ["ta caused 1, peak 1, idle 2"]
}

test "the longest silences are those of the model" (seed: u64, a: u8, b: u8) {
  tick = each(model.idle_ticks)
  world = model.each_world(seed, tick)
  traced = Timeline(samples.from_world(world))
  from = Int(a) % (world.end() + 1)
  to = world.end() - Int(b) % (world.end() - from + 1)
  view = Period { from: from * tick, to: to * tick }
  for culprit in rank(traced, view) {
    expect culprit.longest_idle(traced, view)?.length
      == world.longest_idle(cause_name(traced.log, culprit.cause), from, to)?.length
  }
}

// A session that's killed here is silent until it comes back under a new transaction.
test "when a database kills sessions, the silences are those of the model" (seed: u64) {
  real = database.run(seed, Policy.all[Int(seed % 3)], has_kills: true)
  world = World { ..real.world, tick: model.idle_tick(seed) }
  traced = Timeline(samples.from_world(world))
  view = Period { from: 0, to: traced.log.last }
  for culprit in rank(traced, view) {
    expect culprit.longest_idle(traced, view)?.length
      == world.longest_idle(cause_name(traced.log, culprit.cause), 0, world.end())?.length
  }
}

test "the ranking adds up the model's charges in each microsecond" (seed: u64, a: u8, b: u8) {
  world = model.each_world(seed)
  traced = Timeline(samples.from_world(world))
  from = Int(a) % (world.end() + 1)
  to = world.end() - Int(b) % (world.end() - from + 1)
  var expected = Map<Text, Int>()
  for at in from..to {
    for owner, count in world.charges(at) { expected.get_or_insert(owner, 0) += count }
  }

  culprits = rank(traced, Period { from, to })
  expect Map.of(culprits, culprit => (cause_name(traced.log, culprit.cause), Int(culprit.caused)))
    == expected
  expect culprits.map(culprit => -culprit.caused).is_sorted()
}

test "no transaction is ranked on both sides of a commit under its name" (seed: u64) {
  world = model.each_world(seed)
  traced = Timeline(samples.from_world(world))
  for commit in world.lines.filter(line => line.event == "commit") {
    before = rank(traced, Period { from: 0, to: commit.at }).map(culprit => culprit.cause)
    for culprit in rank(traced, Period { from: commit.at, to: world.end() }) {
      name = cause_name(traced.log, culprit.cause)
      is_named = name.starts_with("s{commit.session} t{commit.transaction}")
      expect not (is_named and before.has(culprit.cause))
    }
  }
}
