// Deadlocks, and the keys that go to them.
import /src/model { Line, World }
import /src/samples { from_rows, pileup }
import ./viewer { Screen, Viewer, home, large, tall }

fn marked_deadlocks(screen: Screen) -> List<Text> {
  screen.marked_rows().filter(row => row.contains("DEADLOCK"))
}

test "a deadlock that took no time is in the lanes and in the chain" {
  screen = Viewer(from_rows(samples.brief_deadlock)).press("d")
  expect screen.shows("DEADLOCK of a, b, broken in this same instant")
  expect screen.shows("░X─") and screen.shows("█X")
}

test "asking for one's own lock under another transaction's name isn't a deadlock" {
  log = from_rows("""
    0,a,1,grant,r,S 1,b,2,request,r,X 2,a,9,request,r,S 2,a,9,grant,r,S
    5,a,1,commit,, 5,a,9,commit,, 5,b,2,grant,r,X
    """)
  screen = Viewer(log, tall).press("g2\r")
  expect screen.header() == " 2.000s  1 waiting  5.0s in view"
  expect screen.shows("b wants X on r, a holds S") and not screen.shows("DEADLOCK")
}

test "two readers that both upgrade are deadlocked, under whatever names" {
  log = from_rows("""
    0,a,1,grant,r,S 0,b,2,grant,r,S 1,b,2,request,r,X 2,a,9,request,r,X
    5,b,2,abort,, 5,a,9,grant,r,X
    """)
  expect Viewer(log, tall).press("").shows("d: 1 deadlock")
  expect ["1.999999", "2", "4.999999", "5"].map(
    time => Viewer(log, tall).press("g{time}\r").shows("DEADLOCK of a, b")
  ) == [false, true, true, false]
}

test "d and D go round the deadlocks" {
  twice = from_rows("""
    {samples.deadlock} 9,a,ta,grant,r,S 9,b,tb,grant,r,S 9,a,ta,request,r,X 9,b,tb,request,r,X
    """)
  expect ["d", "dd", "ddd", "D", "DD"].map(typed => Viewer(twice).press(home + typed).cursor())
    == ["4.000s", "9.000s", "4.000s", "9.000s", "4.000s"]
  expect Viewer(twice).press("").shows("d: 2 deadlocks")
  expect Viewer(from_rows(pileup)).press("dD") == Viewer(from_rows(pileup)).press("")
}

test "d and D select and show the deadlock that they go to, when two overlap" {
  var viewer = Viewer(from_rows("""
    0,a,1,grant,r,X 0,b,2,grant,q,X 0,c,3,grant,t,X 0,d,4,grant,u,X 1,a,1,request,q,X
    1,b,2,request,r,X 2,e,5,request,r,S 2,f,6,request,r,S 2,g,7,request,r,S 2,h,8,request,r,S
    3,c,3,request,u,X 3,d,4,request,t,X 9,a,1,abort,,
    """))
  second = viewer.press("{each("", "f")}{home}dd")
  expect second.header().starts_with(" 3.000s") and marked_deadlocks(second) == ["DEADLOCK of c, d"]
  expect viewer.press("\r").shows("Session c at 3.000s")
  first = viewer.press("\rD")
  expect first.header().starts_with(" 1.000s") and marked_deadlocks(first) == ["DEADLOCK of a, b"]
  expect viewer.press("D") == second
}

// Six random logs are merged, each with its own sessions and resources, so deadlocks overlap.
test "d and D show and select the first deadlock that the model says is new" (seed: u64) {
  conflicts = World(seed).conflicts
  var lines = List<Line>(), formed = List<(Int, Text)>()
  for group in 1..=6 {
    world = World { ..World(seed +% u64(group)), conflicts }
    formed += world.new_deadlocks().map(((at, names)) => (at, names.replace("s", "s{group}")))
    lines += world.lines.map(line => Line {
      ..line,
      session: 10 * group + line.session,
      resource: 10 * group + line.resource,
    })
  }

  var viewer = Viewer(samples.from_world(World { lines, conflicts }))
  _ = viewer.press(each("", "f"))
  key = each("d", "D")
  var stops = Set<Int>()
  for _ in Set.of(formed.map(found => found.0)) {
    screen = viewer.press(key)
    state = viewer.state
    stops.add(state.cursor())
    first_new = state.scene.shown_rows.value.find_where(shown => {
      state.scene.rows.value[shown.members[0]].role is :deadlock(members, _)
          | :broken_deadlock(members)
        and formed.has((state.cursor(), samples.session_names(state.log(), members.sorted())))
    })

    expect first_new is not none and state.selected_place(:chain) == first_new
    expect marked_deadlocks(screen).size == 1
  }

  expect stops == Set.of(formed.map(found => found.0))
}

test "two deadlocks that form in one instant are one stop" {
  log = from_rows("""
    0,a,1,grant,r,S 0,b,2,grant,r,S 0,c,3,grant,q,S 0,d,4,grant,q,S 3,c,3,request,q,X
    3,d,4,request,q,X 3,a,1,request,r,X 3,b,2,request,r,X 9,a,1,abort,,
    """)
  var viewer = Viewer(log, large)
  expect viewer.press(home).header().ends_with("d: 2 deadlocks")
  for key in ["d", "d", "D"] {
    screen = viewer.press(key)
    expect screen.cursor() == "3.000s" and marked_deadlocks(screen) == ["DEADLOCK of a, b"]
  }
}
