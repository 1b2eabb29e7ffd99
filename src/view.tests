import ./history { History }
import ./model { Line, World }
import ./samples { from_rows, pileup }
import ./screen/viewer { Screen, Viewer, end, home, keys_from, page_down, page_up, tall }

test "it opens on the worst pileup" {
  screen = Viewer(from_rows(pileup)).press("")
  expect screen.header() == " 30.000s  3 waiting  1m20s in view"
  expect screen.shows("a has been idle in transaction for 30.0s, with 3 stuck behind it")
}

test "keys move the cursor" {
  log = from_rows(pileup)
  expect Viewer(log).press(each("l", "\x1b[C")).cursor().starts_with("31.")
  expect Viewer(log).press(each("lh", "\x1b[D\x1b[C", "{end}w")).cursor() == "30.000s"
  expect Viewer(log).press(each("L", "\x1b[1;2C", "..")).cursor() == "70.000s"
  expect Viewer(log).press(each("+H", ",,", "l,,,")).cursor() == "10.000s"
  expect Viewer(log).press(each(home, ",,,,,")).cursor() == "0.000s"
  expect Viewer(log).press(each(end, ".....")).cursor() == "80.000s"
  expect Viewer(log).press(home).shows("Nobody is waiting.")
}

test "keys zoom" {
  log = from_rows(pileup)
  expect Viewer(log).press(each("+", "=", "++-")).shows("40.0s in view")
  expect Viewer(log).press("+++0") == Viewer(log).press("")
}

test "zooming out brings more of the waiting into the ranking" {
  log = from_rows(pileup)
  close = Viewer(log).press("++")
  expect close.shows("50.0s      3  a · ta  idle 1m00s") and not close.shows("b · tb")
  far = Viewer(log, each((80, 24), (150, 24))).press("++--")
  expect far.shows("2m00s      3  a · ta  idle 1m00s") and far.shows("20.0s      2  b · tb")
}

// a's pileup and its silences are larger both before and after 40s to 60s.
const lull = """
  0,a,ta,grant,r,X 0,b,tb,request,r,S 0,c,tc,request,r,S 0,d,td,request,r,S 35,b,tb,abort,,
  35,c,tc,abort,, 40,a,ta,grant,p,S 45,a,ta,grant,q,S 52,a,ta,grant,s,S 55,b,tb,request,r,S
  60,a,ta,grant,t,S 65,c,tc,request,r,S 65,e,te,request,r,S 80,a,ta,commit,,
  """

const view_of_lull = "g50\r++"

test "the ranking's stuck and idle columns are for the range in view" {
  // c asks at the view's end.
  expect Viewer(from_rows(pileup)).press("g15\r+++").shows("10.0s      2  a · ta")
  expect Viewer(from_rows(lull)).press(view_of_lull).shows("25.0s      2  a · ta  idle 8.0s")
}

test "the worst moment is the worst in view, and its head is selected" {
  log = from_rows(pileup)
  expect Viewer(from_rows(lull)).press(view_of_lull + each("w", "\t\t\r")).cursor() == "55.000s"
  expect Viewer(log).press("g20\r++w").cursor() == "30.000s"  // at the view's very edge
  expect Viewer(log).press("jjjw").marked_names() == ["a", "a", "a"]
  expect Viewer(from_rows(samples.deadlock)).press("jjd").marked_names()[0] == "a"
}

test "after any scrolling and zooming, the header and the ranking are the model's" (
  seed: u64,
  choices: [u8; 5],
) {
  world = model.each_world(seed, model.idle_tick(seed))
  var viewer = Viewer(samples.from_world(world), (80, 90))
  screen = viewer.press(keys_from("hlHL,.dw+++-", choices))
  view = viewer.state.scene.view
  waiting =
    world.tickets(world.lines_until(view.cursor / world.tick)).filter(ticket => not ticket.is_held)
  waiting_count = Set.of(waiting.map(ticket => ticket.line.session)).size
  expect screen.shows("s  {waiting_count} waiting  {clock.duration(view.to - view.from)} in view")
  expect screen.ranking() == world.ranking(view.from, view.to).map(row => {
    idle = if row.idle is some(spell) {
      " idle {spell.mark}{clock.duration(spell.length)}"
    } else {
      ""
    }

    name = row.owner.replace(" t", " · t").replace(" r", " · r")
    note = world.suspect_note(row.owner, view.from / world.tick, view.to.ceil_div(world.tick))
    "{clock.duration(row.caused)} {row.stuck} {name}{idle}{note}"
  })
}

test "the panes share one selected session" {
  log = from_rows(pileup)
  expect Viewer(log).press(each("", "k", "jj{page_up}")).marked_names() == ["a", "a", "a"]
  expect Viewer(log).press(each("j", "\tj", "\t\tjj", "\x1b[Zjj")).marked_names() == ["b", "b", "b"]
  expect Viewer(log).press("\t{page_down}").marked_names() == ["d", "d"]
}

test "Enter goes to a ranked transaction's worst moment" {
  expect Viewer(from_rows(pileup)).press("\t\tj\r").cursor() == "60.000s"
}

test "wherever the view ends, Enter goes to the model's worst moment" (seed: u64) {
  world = model.each_world(seed)
  var viewer = Viewer(samples.from_world(world))
  _ = viewer.press("{home}++\t\t")
  edit state = viewer.state
  for at in state.scene.view.to..=world.end() {
    view = state.scene.view.moved_by(at - state.cursor())
    state.scene.look(view)
    standings = world.ranking(view.from, view.to)
    state.apply(:page_up, 1)
    for standing in standings {
      state.apply(:open, 1)
      expect state.scene.view == view.jumped_to(standing.worst)
      state.apply(:down, 1)
    }
  }
}

test "long lists scroll to the selection" {
  rows = List.filled_by(100, n => "0,s{n},t,{if n == 0 { "grant" } else { "request" }},r,X")
  screen = Viewer(from_rows(rows.join(" "))).press(page_down.repeat(10))
  expect screen.marked_names() == ["s99", "s99"]
  expect screen.shows("93-100 of 100") and screen.shows("95-100 of 100")
}

test "a pane with no room for a row says that it shows none" {
  expect Viewer(from_rows(pileup), (80, 14)).press("").shows(" 0 of 2 ")
}

test "at any height, a pane's position is a range of its rows" {
  screen = Viewer(from_rows(pileup), (80, each(0..20))).press(each("", "jjj"))
  for title in screen.text.lines().filter(line => line.starts_with("─")) {
    [.., range, "of", count, "─"] = title.words().list() else continue
    (first, some(last)) = range.cut('-') else continue
    expect ["1", first, last, count]
      .map(number => number.to_int() else panic("it's a number"))
      .is_sorted()
  }
}

test "d and D go round the deadlocks" {
  twice = from_rows("""
    {samples.deadlock} 9,a,ta,grant,r,S 9,b,tb,grant,r,S 9,a,ta,request,r,X 9,b,tb,request,r,X
    """)
  expect ["d", "dd", "ddd", "D", "DD"].map(typed => Viewer(twice).press(home + typed).cursor())
    == ["4.000s", "9.000s", "4.000s", "9.000s", "4.000s"]
  expect Viewer(twice).press("").shows("d: 2 deadlocks")
  expect Viewer(from_rows(pileup)).press("dD") == Viewer(from_rows(pileup)).press("")
}

fn marked_deadlocks(screen: Screen) -> List<Text> {
  screen.marked_rows().filter(row => row.contains("DEADLOCK"))
}

test "d and D select and show the deadlock that they go to, when two overlap" {
  var viewer = Viewer(from_rows("""
    0,a,1,grant,r,X 0,b,2,grant,q,X 0,c,3,grant,t,X 0,d,4,grant,u,X 1,a,1,request,q,X
    1,b,2,request,r,X 2,e,5,request,r,S 2,f,6,request,r,S 2,g,7,request,r,S 2,h,8,request,r,S
    3,c,3,request,u,X 3,d,4,request,t,X 9,a,1,abort,,
    """))
  second = viewer.press("{each("", "f")}{home}dd")
  expect second.header().starts_with(" 3.000s") and marked_deadlocks(second) == ["DEADLOCK of c, d"]
  expect viewer.press("\r").shows("Session c at 3.000s")
  first = viewer.press("\rD")
  expect first.header().starts_with(" 1.000s") and marked_deadlocks(first) == ["DEADLOCK of a, b"]
  expect viewer.press("D") == second
}

// Six random logs are merged, each with its own sessions and resources, so deadlocks overlap.
test "d and D show and select the first deadlock that the model says is new" (seed: u64) {
  conflicts = World(seed).conflicts
  var lines = List<Line>(), formed = List<(Int, Text)>()
  for group in 1..=6 {
    world = World { ..World(seed +% u64(group)), conflicts }
    formed += world.new_deadlocks().map(((at, names)) => (at, names.replace("s", "s{group}")))
    lines += world.lines.map(line => Line {
      ..line,
      session: 10 * group + line.session,
      resource: 10 * group + line.resource,
    })
  }

  var viewer = Viewer(samples.from_world(World { lines, conflicts }))
  _ = viewer.press(each("", "f"))
  key = each("d", "D")
  var stops = Set<Int>()
  for _ in Set.of(formed.map(found => found.0)) {
    screen = viewer.press(key)
    state = viewer.state
    stops.add(state.cursor())
    first_new = state.scene.entries.value.find_where(entry => {
      state.scene.rows.value[entry.members[0]].role is :deadlock(members, _)
          | :broken_deadlock(members)
        and formed.has((state.cursor(), samples.session_names(state.log(), members.sorted())))
    })

    expect first_new is not none and state.selected_place(:chain) == first_new
    expect marked_deadlocks(screen).size == 1
  }

  expect stops == Set.of(formed.map(found => found.0))
}

test "a deadlock that took no time is in the lanes and in the chain" {
  screen = Viewer(from_rows(samples.brief_deadlock)).press("d")
  expect screen.shows("DEADLOCK of a, b, broken in this same instant")
  expect screen.shows("░X─") and screen.shows("█X")
}

test "Enter lists a session's locks, and everyone in its way" {
  rows = "0,a,ta,grant,r,X 1,c,tc,grant,q,S 2,b,tb,request,r,X 3,c,tc,request,r,S"
  screen = Viewer(from_rows(rows)).press("jj\r")
  expect screen.shows("Session c at 3.000s")
  expect screen.shows("has wanted S on r for 0s, in transaction tc")
  expect screen.shows("  a has held X on r for 3.0s, in transaction ta")
  expect screen.shows("  b has wanted X on r for 1.0s, in transaction tb")
  expect screen.shows("has held S on q for 2.0s, in transaction tc")
}

test "a page takes every key until it's closed" {
  log = from_rows(pileup)
  expect Viewer(log).press("?").shows("go to the next deadlock")
  expect Viewer(log).press("?{end}").shows("list the keys")
  expect Viewer(log).press("?l+{each("\x1b", "q", "\r")}") == Viewer(log).press("")
}

test "warnings are counted in the header, and listed by !" {
  screen = Viewer(samples.from_csv("1,a,t,release,r,S", ",S,X\nS,-,X\nX,-,X")).press("!")
  expect screen.shows("!: 2 warnings")
  expect screen.shows("conflict table: S waits for X, but not the reverse")
  expect screen.shows("line 2: session a releases S on r")
}

test "a killed session is blamed only until another is granted its lock" {
  log = from_rows("""
    0,a,1,grant,r,X 10,b,2,request,r,X 20,b,2,grant,r,X 21,b,2,commit,, 30,c,3,grant,r,X
    40,d,4,request,r,X 90,c,3,commit,, 90,d,4,grant,r,X 91,d,4,commit,,
    """)
  expect Viewer(log, tall).press("g15\r").shows("b wants X on r, a holds X")
  later = Viewer(log, tall).press("g50\r")
  expect later.shows("d wants X on r, c holds X") and not later.shows("more")
  page = Viewer(log, tall).press("g50\rkkk\r")
  expect page.shows("Session a at 50.000s") and page.shows("It has no locks or requests.")
  expect later.ranking() == ["50.0s 1 c · 3 idle 1m00s", "10.0s 1 a · 1 idle 20.0s"]
  expect later.shows("!: 1 warning")
  expect pages.warnings(log).lines
    == ["line 4: the release of session a's X on r, granted on line 2, is missing"]
}

test "a lock that the log ends later outlasts a conflicting grant" {
  log = from_rows("""
    0,a,1,grant,r,X 10,b,2,request,r,X 20,b,2,grant,r,X 21,c,3,request,r,X
    22,a,1,{each("commit,,", "rollback,,", "abort,,", "release,r,X")}
    25,b,2,commit,, 25,c,3,grant,r,X
    """)
  screen = Viewer(log, tall).press("g21\r")
  expect screen.shows("c wants X on r, a holds X (+1 more)")
  expect screen.ranking() == ["11.0s 1 a · 1 idle 22.0s", "4.0s 1 b · 2 idle 5.0s"]
  expect log.warnings.is_empty()
}

test "a grant ends each lost lock that it conflicts with, and no other" {
  log = from_rows("""
    0,a,1,grant,r,S 0,a,1,grant,q,X 1,e,5,grant,r,S 10,b,2,request,r,X 20,b,2,grant,r,X
    21,b,2,commit,, 30,c,3,request,q,S 40,c,3,cancel,q,S
    """)
  expect log.warnings.map(warning => "{warning}") == [
    "line 6: the release of session a's S on r, granted on line 2, is missing",
    "line 6: the release of session e's S on r, granted on line 4, is missing",
  ]
  screen = Viewer(log, tall).press("g35\r")
  expect screen.shows("c wants S on q, a holds X")
  expect screen.ranking() == ["20.0s 1 a · 1 idle 40.0s", "10.0s 1 e · 5 idle 19.0s"]
}

test "a killed session is idle only until it last ceased to be charged" {
  (later_wait, row) = each(
    ("", "10.0s 1 a · 1 idle 20.0s"),
    ("30,c,3,request,q,S 40,c,3,cancel,q,S", "20.0s 1 a · 1 idle 40.0s"),
  )
  log = from_rows("""
    0,a,1,grant,r,X 0,a,1,grant,q,X 10,b,2,request,r,X 20,b,2,grant,r,X {later_wait} 91,b,2,commit,,
    """)
  expect Viewer(log, tall).press("").ranking() == [row]
  expect Viewer(log, tall).press("{home}+++").ranking()[0].ends_with(row.last_bytes(10))
}

test "the chain counts all of a killed session's silence" {
  log = from_rows("0,a,1,grant,r,X 0,a,1,grant,q,X 20,b,2,grant,r,X 91,c,3,request,q,S")
  expect Viewer(log, tall).press("").shows("a has been idle in transaction for 1m31s")
}

test "a session that loses no lock is idle for all of its silence" {
  log = from_rows("0,a,1,grant,r,X 10,b,2,request,r,X 20,b,2,cancel,r,X 91,a,1,commit,,")
  expect Viewer(log, tall).press("").ranking() == ["10.0s 1 a · 1 idle 1m31s"]
}

test "a name that's used again after a commit is another transaction" {
  log = from_rows("""
    0,a,1,grant,r,X 0,b,4,request,r,X 20,b,4,abort,, 20,a,1,commit,, 21,a,1,release,r,X
    30,a,1,grant,r,X 30,b,5,request,r,X 45,b,5,abort,, 45,a,1,commit,,
    50,c,7,grant,r,X 50,b,6,request,r,X 80,b,6,abort,,
    """)
  expect Viewer(log, tall).press("").ranking()
    == ["30.0s 1 c · 7 idle 30.0s", "20.0s 1 a · 1 idle 20.0s", "15.0s 1 a · 1 #2 idle 15.0s"]
  expect log.warnings.is_empty()
  expect Viewer(log, tall).press("g40\r++").ranking() == ["15.0s 1 a · 1 #2 idle 15.0s"]
  expect Viewer(log, tall).press("g40\r\r").shows("has held X on r for 10.0s, in transaction 1 #2")
}

test "asking for one's own lock under another transaction's name isn't a deadlock" {
  log = from_rows("""
    0,a,1,grant,r,S 1,b,2,request,r,X 2,a,9,request,r,S 2,a,9,grant,r,S
    5,a,1,commit,, 5,a,9,commit,, 5,b,2,grant,r,X
    """)
  screen = Viewer(log, tall).press("g2\r")
  expect screen.header() == " 2.000s  1 waiting  5.0s in view"
  expect screen.shows("b wants X on r, a holds S") and not screen.shows("DEADLOCK")
}

test "two readers that both upgrade are deadlocked, under whatever names" {
  log = from_rows("""
    0,a,1,grant,r,S 0,b,2,grant,r,S 1,b,2,request,r,X 2,a,9,request,r,X
    5,b,2,abort,, 5,a,9,grant,r,X
    """)
  expect Viewer(log, tall).press("").shows("d: 1 deadlock")
  expect ["1.999999", "2", "4.999999", "5"].map(
    time => Viewer(log, tall).press("g{time}\r").shows("DEADLOCK of a, b")
  ) == [false, true, true, false]
}

test "g goes to a time, or says why it can't" {
  log = from_rows(pileup)
  expect Viewer(log).press("g{each("12.5", " 12.500s ", "-17.5s", "0\rg+12500ms")}\r").cursor()
    == "12.500s"
  expect Viewer(log).press("g{each("", "q", "+", "14:00")}\r").shows("That isn't a time.")
  expect Viewer(log).press("g{each("81", "-1m")}\r").shows("That's outside the log.")
  expect Viewer(log).press("g80\r").cursor() == "80.000s"
  expect Viewer(log).press("g5\x1b") == Viewer(log).press("")
}

test "a typed time is on the log's clock, and may be across midnight" {
  log = from_rows("2027-01-07T23:58:00+02,a,ta,grant,r,X 2027-01-08T00:05:00+02,a,ta,commit,,")
  typed = each("00:01", "00:01:00.0", "2027-01-08 00:01:00", "2027-01-07T22:01:00Z", "+3m")
  expect Viewer(log).press("g{typed}\r").header().starts_with(" 2027-01-08 00:01:00.000")
  expect Viewer(log).press("{end}g23:59\r").header().starts_with(" 2027-01-07 23:59:00.000")
}

test "an instant looks the same going forward, going backward and jumping" (seed: u64, pick: u8) {
  world = model.each_world(seed)
  times = Set.of(world.lines.map(line => line.at)).keys()
  at = times[Int(pick) % times.size]
  opened = Viewer(samples.from_world(world), tall)

  // These logs are so short that a column is a microsecond.
  routes: List<Text> = [
    home + "l".repeat(at - times[0]),
    end + "h".repeat(world.end() - at),
    "g0.{at.zero_pad(6)}\r",
  ]
  screens = routes.map(typed => {
    var viewer = copy opened
    viewer.press(typed)
  })

  expect screens[0] == screens[2] and screens[1] == screens[2]
}

test "any keys work on a screen of any size" (seed: u64, choices: [u8; 20], columns: u8, rows: u8) {
  typed = keys_from("hlHL,.gdDw+++-0f\tjk\r\r!?", choices)
  world = model.each_world(seed, each(1, model.idle_ticks[0]))
  var viewer = Viewer(samples.from_world(world), (Int(columns), Int(rows) % 50))
  _ = viewer.press(typed)
  expect viewer.state.log().first <= viewer.state.cursor() <= viewer.state.log().last
}

test "a log can be a single commit, or span ten thousand years" {
  expect Viewer(from_rows("5,a,ta,commit,,")).press("l+-,.wd\t\tj\r").shows("Nobody is waiting.")
  ages = from_rows("""
    0000-01-01T00:00:00-23:00,a,ta,grant,r,X 0000-01-01T00:00:00Z,b,tb,request,r,X
    9999-12-31T23:59:59Z,c,tc,request,r,X
    """)
  expect Viewer(ages).press("+{home}L{end}0").shows("c wants X on r, a holds X (+1 more)")
  _ = Viewer(ages, each((1, 9), (11, 9))).press("+hL-")
}

const late_release = """
  0,e,5,grant,q,S 10,b,2,request,r,X 20,c,3,request,r,S 60,a,1,release,r,S 60,b,2,grant,r,X
  62,b,2,commit,, 62,c,3,grant,r,S
  """

const release_after_commit = """
  0,e,5,grant,q,S 10,b,2,request,r,X 20,c,3,request,r,S 60,a,1,commit,, 60,e,5,commit,,
  60,b,2,grant,r,X 61,a,1,release,r,S 62,b,2,commit,, 62,c,3,grant,r,S
  """

test "with --late, the holder of an earlier lock is blamed from the log's first instant" {
  (rows, line) = each((late_release, 5), (release_after_commit, 8))
  log = from_rows(rows, is_late: true)
  screen = Viewer(log, tall).press("g30\r")
  expect screen.chain() == [
    "a has been idle in transaction for ≥30.0s, with 2 stuck behind it",
    "-b wants X on r, a holds S",
    "--c wants S on r, queued behind b",
  ]
  expect Viewer(log, tall).press("g30\r\r").shows("has held S on r for ≥30.0s")
  expect screen.ranking() == ["1m30s 2 a · 1 idle ≥1m00s", "2.0s 1 b · 2 idle 2.0s"]
  expect log.warnings.map(warning => warning.line) == [line]
}

test "without --late, the first waiter is ranked in its place" {
  expect Viewer(from_rows(late_release), tall).press("").ranking() == ["42.0s 1 b · 2 idle 2.0s"]
}

test "without --late, a wait with no blocker suggests it after a second" {
  log = from_rows(late_release)
  expect Viewer(log, tall).press("g{each("10.5", "10.999999")}\r").chain()
    == ["b wants X on r, no blocker in the log"]
  expect Viewer(log, tall).press("g11\r").chain()
    == ["b wants X on r, no blocker in the log (try --late)"]
}

test "a row that's too long is cut short before its note" {
  log = from_rows(late_release)
  expect Viewer(log, (83, 24)).press("").shows("with 1 stuck behind it (try --late)")
  expect Viewer(log, (82, 24)).press("").shows("with 1 stuck behind … (try --late)")
  expect Viewer(log, (20, 24)).press("").shows("10.0s … (try --l…")
}

test "a silence is exact from the holder's first line, though its holding time isn't" {
  (first_line, idle) = each((0, "9.0s"), (4, "5.0s"))
  log = from_rows(
    "0,b,2,request,r,X {first_line},a,1,grant,q,S 9,b,2,request,r,X 10,a,1,release,r,S",
    is_late: true,
  )
  expect Viewer(log, tall).press("g9\r").shows("a has been idle in transaction for {idle}")
  expect Viewer(log, tall).press("g9\r\r").shows("has held S on r for ≥9.0s")
  expect Viewer(log, tall).press("").ranking() == ["10.0s 1 a · 1 idle {10 - first_line}.0s"]
}

test "of two silences that are as long, the ranking has the one that began before the log" {
  log = from_rows("0,b,2,request,r,X 5,a,1,grant,q,S 10,a,1,release,r,S", is_late: true)
  expect Viewer(log, tall).press("").ranking() == ["10.0s 1 a · 1 idle ≥5.0s"]
}

test "an earlier lock can close a deadlock" {
  rows = """
    0,b,2,grant,q,X 2,b,2,request,r,X 5,a,1,request,q,S 8,b,2,abort,, 8,a,1,grant,q,S
    9,a,1,release,r,S
    """
  log = from_rows(rows, is_late: true)
  expect Viewer(log, tall).press("").shows("d: 1 deadlock")
  expect ["4.999999", "5", "7.999999", "8"].map(
    time => Viewer(log, tall).press("g{time}\r").shows("DEADLOCK of a, b")
  ) == [false, true, true, false]
  expect Viewer(log, tall).press("").ranking() == ["6.0s 1 a · 1 idle ≥5.0s", "3.0s 1 b · 2"]
  expect not Viewer(from_rows(rows), tall).press("").shows("d: 1 deadlock")
}

// Whoever holds r only logs a commit.
const unnamed_holder = """
  0,e,5,grant,q,S 10,b,2,request,r,X 20,c,3,request,r,S 59.5,f,6,commit,, 60,a,1,commit,,
  60,e,5,commit,, 60,b,2,grant,r,X 62,b,2,commit,, 62,c,3,grant,r,S
  """

test "an unknown blocker is a head from the start of its spell" {
  log = from_rows(unnamed_holder, is_late: true)
  expect Viewer(log, tall).press("g30\r").chain() == [
    "unknown blocker of r, with 2 stuck behind it (suspect: a · 1)",
    "-b wants X on r, behind the unknown blocker",
    "--c wants S on r, queued behind b",
  ]
  expect Viewer(log, tall).press("g10\r").chain()[0]
    == "unknown blocker of r, with 1 stuck behind it (suspect: a · 1)"
}

test "Enter on an unknown blocker lists its own waiters, whose pages name it" {
  log = from_rows(unnamed_holder, is_late: true)
  page = Viewer(log, tall).press("g30\r\t\r")
  expect page.shows("The unknown blocker of r at 30.000s")
  expect page.shows("b has wanted X on r for 20.0s") and not page.shows("c has wanted")
  expect Viewer(log, tall).press("g30\r\tj\r").shows("The unknown blocker of r is in its way.")
}

test "each resource's unknown blocker counts once in +N more, and comes after a session" {
  log = from_rows(
    """
      0,a,1,grant,p,X 0,b,2,request,r,S 0,b,2,request,r,X 0,b,2,request,q,S 0,b,2,request,p,S
      5,b,2,abort,,
      """,
    is_late: true,
  )
  expect Viewer(log, tall).press("").chain() == [
    "a is active, with 1 stuck behind it",
    "-b wants S on p, a holds X (+2 more)",
    "unknown blocker of r, with 1 stuck behind it",
    "-b (shown above)",
    "unknown blocker of q, with 1 stuck behind it",
    "-b (shown above)",
  ]
}

test "an unknown blocker is ranked in place of its first waiter, and has no lane" {
  log = from_rows(unnamed_holder, is_late: true)
  screen = Viewer(log, tall).press("")
  expect screen.ranking() == ["1m30s 2 unknown · r (suspect: a · 1)", "2.0s 1 b · 2 idle 2.0s"]
  lanes = screen.pane(:sessions)[3..]  // below the title, the axis and the chart
  expect lanes.map(line => (line[1..2], line.count("█")))
    == [("a", 0), ("b", 2), ("c", 0), ("e", 0), ("f", 0)]
}

test "Enter on a ranked unknown blocker goes to its worst moment" {
  log = from_rows(unnamed_holder, is_late: true)
  screen = Viewer(log, tall).press("{end}\t\tk\r")
  expect screen.header().starts_with(" 20.000s") and screen.marked_names() == ["unknown", "unknown"]
}

test "readers wait directly for an unknown blocker if a writer queued before the log" {
  log = from_rows(
    """
      0,c,3,request,r,S 10,d,4,request,r,S 40,a,1,release,r,S 40,b,2,grant,r,X 42,b,2,commit,,
      42,c,3,grant,r,S 42,d,4,grant,r,S
      """,
    is_late: true,
  )
  screen = Viewer(log, tall).press("g15\r")
  expect screen.chain() == [
    "unknown blocker of r, with 2 stuck behind it (suspect: a · 1)",
    "-c wants S on r, behind the unknown blocker",
    "-d wants S on r, behind the unknown blocker",
  ]
  expect screen.ranking() == ["1m10s 2 unknown · r (suspect: a · 1)", "4.0s 2 b · 2 idle 2.0s"]
}

test "where a grant rules out an earlier lock, the blocker is unknown" {
  log = from_rows(
    "0,b,2,grant,r,X 1,b,2,commit,, 5,c,3,request,r,X 19,a,1,release,r,S 20,c,3,grant,r,X",
    is_late: true,
  )
  expect pages.warnings(log).lines
    == ["line 5: session a releases S on r, but transaction 1 doesn't hold it"]
  screen = Viewer(log, tall).press("")
  expect screen.ranking() == ["15.0s 1 unknown · r"]
  expect screen.chain()[0] == "unknown blocker of r, with 1 stuck behind it"
}

test "a short spell has no unknown blocker, and a resource's long ones share a row" {
  log = from_rows(
    """
      0,b,2,request,r,X 0.5,c,3,request,r,X 0.9,b,2,grant,r,X 2,b,2,commit,, 2,c,3,grant,r,X
      10,d,4,request,q,X 11,a,1,commit,, 11,d,4,cancel,q,X 20,d,4,request,q,X 25,c,3,commit,,
      """,
    is_late: true,
  )
  expect Viewer(log, tall).press("g0.5\r").chain()[0]
    == "b wants X on r, no blocker in the log, with 1 stuck behind it"
  expect Viewer(log, tall).press("g{each("10", "10.999999", "20", "25")}\r").chain()[0]
    == "unknown blocker of q, with 1 stuck behind it"
  expect Viewer(log, tall).press("").ranking() == ["6.0s 1 unknown · q", "1.5s 1 b · 2 idle 1.1s"]
}

test "with --late, a long wait whose blocker left a moment ago has no hint" {
  log = from_rows(
    "0,a,1,grant,r,X 0,b,2,request,r,X 5,a,1,commit,, 5.5,b,2,grant,r,X",
    is_late: true,
  )
  expect Viewer(log, tall).press("g5\r").chain() == ["b wants X on r, no blocker in the log"]
}

// The first two spells end at a grant just after a stranger's commit, and the third doesn't.
const three_spells = """
  0,b,2,request,r,X 10,a,1,commit,, 10,b,2,grant,r,X 11,b,2,commit,,
  30,c,3,request,r,X 39.000001,f,6,commit,, 40,c,3,grant,r,X 41,c,3,commit,,
  60,d,4,request,r,X 70,d,4,grant,r,X 80,d,4,commit,,
  """

test "the ranking has the latest suspect in view, and the chain its own spell's" {
  log = from_rows(three_spells, is_late: true)
  whole = Viewer(log, tall).press("g5\r")
  expect whole.chain()[0].ends_with("(suspect: a · 1)")
  expect whole.ranking() == ["30.0s 1 unknown · r (suspect: f · 6)"]
  expect Viewer(log, tall).press("{home}++").ranking() == ["10.0s 1 unknown · r (suspect: a · 1)"]
  expect Viewer(log, tall).press("{end}+").ranking() == ["10.0s 1 unknown · r"]
  expect Viewer(log, tall).press("g5\r{each("+", "++++++++")}").chain() == whole.chain()
}

const example_log: [u8] = embed "../examples/freeze.csv"
const example_table: [u8] = embed "../examples/postgres-conflicts.csv"

// The example's lines from this time of day.
fn example(start: Str, is_late: Bool) -> History {
  csv = example_log.utf8_lossy()
  rows = csv.lines()[1..].filter(line => line >= "2027-01-07 {start}").join("\n")
  samples.from_csv(rows, example_table.utf8_lossy(), is_late)
}

test "the example's culprit is the suspect if its log begins in the freeze" {
  screen = Viewer(example("14:01:00", true), (100, 50)).press("")
  expect screen.header().starts_with(" 2027-01-07 14:04:27.345")
  expect screen.chain()[0]
    == "unknown blocker of orders, with 13 stuck behind it (suspect: 4103 · 88210)"
  expect screen.ranking()[..2]
    == ["39m57s 13 unknown · orders (suspect: 4103 · 88210)", "1m16s 12 4106 · 88214 idle 6.4s"]
  without_late = Viewer(example("14:01:00", false), tall).press("")
  expect without_late.ranking()[0].starts_with("37m14s 12 4106")
}

test "the example's suspect shows in both panes at any usual width" {
  screen = Viewer(example("14:01:00", true), (each(80, 139, 140, 163, 164, 250), 24)).press("")
  expect screen.shows("unknown · orders (suspect: 4103 · 88210)")
  expect screen.shows("unknown blocker of orders, with 13 stuck behind it (suspect: 4103 · 88210)")
}

test "--late changes nothing in the whole example" (choices: [u8; 8]) {
  typed = keys_from("hlHL,.dw++-\tjk\r!", choices)
  expect Viewer(example("14:00:00", true), tall).press(typed)
    == Viewer(example("14:00:00", false), tall).press(typed)
}

// The places of the chain's rows that have the selection's mark.
fn chain_marks(screen: Screen) -> List<Int> {
  rows = screen.pane(:chain)[1..]
  List.filled_by(rows.size, n => n).filter(n => rows[n].starts_with(palette.selection_mark))
}

test "f folds the example's chain, and stays on while the cursor moves" {
  log = example("14:00:00", false)
  unfolded = Viewer(log, tall).press("g14:02:00\r").pane(:chain)
  expect unfolded[0].starts_with("─ Chain of waits at the cursor ─") and unfolded[1..].size == 9
  screen = Viewer(log, tall).press(each("g14:02:00\rf", "f{home}g14:02:00\r"))
  expect screen.shows("  8 waiting")
  expect screen.pane(:chain)[0].starts_with("─ Chain of waits at the cursor, folded ─")
  expect screen.pane(:chain)[1..] == [
    "›        4103 has been idle in transaction for 1m18s, with 8 stuck behind it",
    "   47.5s └ 4106 wants AccessExclusive on orders, 4103 holds AccessShare",
    "   33.5s   ├ 4112 and 5 others want RowExclusive on orders, queued behind 4106",
    "   25.7s   └ 4102 wants AccessShare on orders, queued behind 4106",
  ]
}

test "? lists f" {
  page = Viewer(from_rows(pileup)).press("?")
  expect page.shows("f          fold or unfold the chain's rows that say the same thing")
}

test "a folded row has the mark for any of its sessions, and moving onto it selects the first" {
  log = from_rows(samples.three_readers)
  on_b = "g5\r\tjjjjf"
  expect Viewer(log, tall).press(on_b).marked_names() == ["b", "d"]
  expect Viewer(log, tall).press("{on_b}\r").shows("Session b at 5.000s")
  expect Viewer(log, tall).press("{on_b}\r\rj").marked_names() == ["e", "e"]
  expect Viewer(log, tall).press("{on_b}\r\rjk").marked_names() == ["d", "d"]
  expect Viewer(log, tall).press("{on_b}f").marked_names() == ["b", "b"]
}

test "a key that stays on a folded row keeps the selected session" {
  rows = "0,a,ta,grant,r,X 0,b,tb,request,r,S 0,c,tc,request,r,S 0,d,td,request,r,S"
  expect Viewer(from_rows(rows)).press("fjj\t{each("", "j", page_down)}").marked_names()
    == ["c", "b"]
}

// x, y and z each wait for a and for b, so x also has a row that says "(shown above)".
const shared_waiters = """
  0,a,1,grant,r,X 0,b,2,grant,q,X 0,x,3,request,r,S 0,y,4,request,r,S 0,z,5,request,r,S
  0,x,3,request,q,S 0,y,4,request,q,S 0,z,5,request,q,S 0,w,6,request,p,S
  """

test "the selection can pass a folded session's other row, where both have the mark" {
  log = from_rows(shared_waiters)
  expect List.filled_by(6, n => chain_marks(Viewer(log, tall).press("f\t{"j".repeat(n)}")))
    == [[0], [1], [2], [1, 3], [4], [4]]
  expect chain_marks(Viewer(log, tall).press("f\tjjjk")) == [2]
}

test "f keeps the choice among a session's rows" {
  log = from_rows(shared_waiters)
  expect chain_marks(Viewer(log, tall).press(each("\tjjjjj", "\tjjjjjff", "f\tjjjf"))) == [5]
  expect chain_marks(Viewer(log, tall).press("\tjjjjjfj")) == [4]
}

test "the chain's position and its paging go by the rows as they're shown" {
  rows = List.filled_by(39, n => "0,a,1,grant,r{n / 3},X 0,s{n},1,request,r{n / 3},S")
  var viewer = Viewer(from_rows(rows.join(" ")))
  expect viewer.press("f").pane(:chain)[0].ends_with(" 1-6 of 14 ─")
  paged = viewer.press("\t{page_down}")
  expect paged.pane(:chain)[0].ends_with(" 8-13 of 14 ─") and paged.marked_names() == ["s27", "s27"]
  expect viewer.press("f").pane(:chain)[0].ends_with(" 26-31 of 40 ─")
}

// This has room for the whole of a crowd's chain.
const crowd_size = (90, 90)

test "f changes only the chain's pane, and twice changes nothing" (seed: u64, choices: [u8; 12]) {
  var viewer = Viewer(samples.crowd(seed), crowd_size)
  before = viewer.press("\t" + keys_from("jjjjjkf\t,.d+", choices))
  selected = viewer.state.selected
  expect viewer.press("f").outside(:chain) == before.outside(:chain)
  expect viewer.state.selected == selected
  expect viewer.press("f") == before
}

test "a folded instant looks the same going forward, going backward and jumping" (seed: u64) {
  opened = Viewer(samples.crowd(seed), crowd_size)
  times = Set.of(opened.state.log().changes.map(change => change.at)).keys()
  position = Int(seed % 16) % times.size
  routes: List<Text> = [
    "f{home}{".".repeat(position)}",
    "f....{",".repeat(times.size - 1 - position)}",
    "g{times[position] / clock.second}\rf",
  ]
  screens = routes.map(typed => {
    var viewer = copy opened
    viewer.press(typed)
  })

  expect screens[0] == screens[2] and screens[1] == screens[2]
}

const newest_first_warning = "the log is newest first, and was read backwards"

test "a log that's newest first doesn't blame a transaction that had committed" {
  log = from_rows("""
    21,a,1,commit,, 20,a,1,grant,q,S 9,c,3,grant,r,X 9,b,2,commit,, 2,c,3,request,r,X
    1,b,2,grant,r,S 0,a,1,commit,, 0,a,1,grant,r,S
    """)
  expect Viewer(log, tall).press("g5\r").chain()[1..] == ["-c wants X on r, b holds S"]
  expect Viewer(log, tall).press("").ranking() == ["7.0s 1 b · 2 idle 8.0s"]
  expect pages.warnings(log).lines == ["line 3: {newest_first_warning}"]
}

test "a log that's newest first has its queue reversed, and keeps the file's line numbers" {
  log = from_rows(
    "9,b,2,commit,, 9,b,2,grant,r,X 1,c,3,request,r,X 1,b,2,request,r,X 0,a,1,grant,r,X"
  )
  expect Viewer(log, tall).press("g5\r").chain()[1..]
    == ["-b wants X on r, a holds X", "-c wants X on r, a holds X (+1 more)"]
  expect pages.warnings(log).lines == [
    "line 3: the release of session a's X on r, granted on line 6, is missing",
    "line 4: {newest_first_warning}",
  ]
}

test "a log whose time rises anywhere is only sorted" {
  log = from_rows("1,b,2,request,r,X 1,c,3,request,r,X 0,a,1,grant,r,S 9,a,1,commit,,")
  expect Viewer(log, tall).press("g5\r").chain()[1..]
    == ["-b wants X on r, a holds S", "-c wants X on r, a holds S (+1 more)"]
  expect log.warnings.is_empty()
}

test "stuck and the worst moment take in the end of a log that's taken during the freeze" {
  rows = example_log.utf8_lossy().lines()[1..71].join("\n")
  log = samples.from_csv(rows, example_table.utf8_lossy())
  screen = Viewer(log, tall).press(each("", "{home}\t\t\r"))
  expect screen.header().starts_with(" 2027-01-07 14:04:27.345")
  expect screen.ranking() == ["30m10s 13 4103 · 88210 idle 3m46s"]
}

const worst_at_five = "1,b,2,request,r,S 5,c,3,request,r,S 5,d,4,request,r,S"

test "stuck and the worst moment take in the last instant in view" {
  (last_row, zoom, idle) = each(("", "", "5.0s"), ("10,a,1,commit,,", "+", "10.0s"))
  log = from_rows("0,a,1,grant,r,X {worst_at_five} {last_row}")
  expect Viewer(log, tall).press("{home}{zoom}").ranking() == ["4.0s 3 a · 1 idle {idle}"]
  worst = Viewer(log, tall).press("{home}{zoom}\t\t\r")
  expect worst.header().starts_with(" 5.000s  3 waiting  5.0s in view")
}

test "an unknown blocker's stuck and worst moment take in the last instant too" {
  log = from_rows(worst_at_five, is_late: true)
  expect Viewer(log, tall).press("").ranking() == ["4.0s 3 unknown · r"]
  expect Viewer(log, tall).press("{home}\t\t\r").header().starts_with(" 5.000s")
}
