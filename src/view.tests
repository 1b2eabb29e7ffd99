// A Session runs the view with no terminal.
import ./history { History }
import ./model { Line, World }
import ./samples { from_rows, pileup }

const home = "\x1b[H"
const end = "\x1b[F"

fn render(edit state: App, typed: Str, size: (Int, Int)) -> Text {
  var session = ui.Session.new(size)
  session.send_keys(typed, uses_alt: false)
  session.render((edit provider) => with ui.View = edit provider { show(edit state) }).text()
}

// Returns the text on the screen after these keys are typed.
fn screen(rows: Str, typed: Str, size: (Int, Int) = (80, 24)) -> Text {
  var state = App(from_rows(rows))
  render(edit state, typed, size)
}

fn keys_from(typeable: Str, choices: [u8]) -> Text {
  choices.map(choice => "{Char(typeable[Int(choice) % typeable.size])}").join("")
}

fn cursor_after(rows: Str, typed: Str) -> Text {
  screen(rows, typed).words().first() else panic("the header begins with the time")
}

test "it opens on the worst pileup" {
  text = screen(pileup, "")
  expect text.lines()[0].trim_end() == " 30.000s  3 waiting  1m20s in view"
  expect text.contains("a has been idle in transaction for 30.0s, with 3 stuck behind it")
}

test "keys move the cursor" {
  expect cursor_after(pileup, each("l", "\x1b[C")).starts_with("31.")
  expect cursor_after(pileup, each("lh", "\x1b[D\x1b[C", "{end}w")) == "30.000s"
  expect cursor_after(pileup, each("L", "\x1b[1;2C", "..")) == "70.000s"
  expect cursor_after(pileup, each("+H", ",,", "l,,,")) == "10.000s"
  expect cursor_after(pileup, each(home, ",,,,,")) == "0.000s"
  expect cursor_after(pileup, each(end, ".....")) == "80.000s"
  expect screen(pileup, home).contains("Nobody is waiting.")
}

test "keys zoom" {
  expect screen(pileup, each("+", "=", "++-")).contains("40.0s in view")
  expect screen(pileup, "+++0") == screen(pileup, "")
}

// The selected row of each pane, up to where its drawing or its explanation starts.
fn marked(text: Str) -> List<Text> {
  text.lines().filter(line => line.starts_with(palette.selection_mark)).map(line => {
    copy (line.trim_prefix(palette.selection_mark).words().first_where(word => word[0].is_letter())
      else "")
  })
}

test "zooming out brings more of the waiting into the ranking" {
  close = screen(pileup, "++")
  expect close.contains("50.0s      3  a · ta  idle 1m00s") and not close.contains("b · tb")
  far = screen(pileup, "++--", each((80, 24), (150, 24)))
  expect far.contains("2m00s      3  a · ta  idle 1m00s") and far.contains("20.0s      2  b · tb")
}

// a's pileup and its silences are larger both before and after 40s to 60s.
const lull = """
  0,a,ta,grant,r,X 0,b,tb,request,r,S 0,c,tc,request,r,S 0,d,td,request,r,S 35,b,tb,abort,,
  35,c,tc,abort,, 40,a,ta,grant,p,S 45,a,ta,grant,q,S 52,a,ta,grant,s,S 55,b,tb,request,r,S
  60,a,ta,grant,t,S 65,c,tc,request,r,S 65,e,te,request,r,S 80,a,ta,commit,,
  """

const view_of_lull = "g50\r++"

test "the ranking's stuck and idle columns are for the range in view" {
  expect screen(pileup, "g15\r+++").contains("10.0s      2  a · ta")  // c asks at the view's end.
  expect screen(lull, view_of_lull).contains("25.0s      2  a · ta  idle 8.0s")
}

test "the worst moment is the worst in view, and its head is selected" {
  expect cursor_after(lull, view_of_lull + each("w", "\t\t\r")) == "55.000s"
  expect cursor_after(pileup, "g20\r++w") == "30.000s"  // at the view's very edge
  expect marked(screen(pileup, "jjjw")) == ["a", "a", "a"]
  expect marked(screen(samples.deadlock, "jjd"))[0] == "a"
}

// The lines between the ranking's heading and the hints, with single spaces.
fn ranking_lines(text: Str) -> List<Text> {
  lines = text.lines()
  heading = lines.find_where(line => line.contains("session · transaction")) else return []
  lines[heading + 1..lines.size - 1]
    .filter(line => not line.is_blank())
    .map(line => line.trim_prefix(palette.selection_mark).words().list().join(" "))
}

test "after any scrolling and zooming, the header and the ranking are the model's" (
  seed: u64,
  choices: [u8; 5],
) {
  world = model.each_world(seed, model.idle_tick(seed))
  var state = App(samples.from_world(world))
  text = render(edit state, keys_from("hlHL,.dw+++-", choices), (80, 90))
  view = state.scene.view
  waiting =
    world.tickets(world.lines_until(view.cursor / world.tick)).filter(ticket => not ticket.is_held)
  waiting_count = Set.of(waiting.map(ticket => ticket.line.session)).size
  expect text.contains("s  {waiting_count} waiting  {clock.duration(view.to - view.from)} in view")
  expect ranking_lines(text) == world.ranking(view.from, view.to).map(row => {
    idle = if row.idle is some(spell) {
      " idle {spell.mark}{clock.duration(spell.length)}"
    } else {
      ""
    }

    name = row.owner.replace(" t", " · t").replace(" r", " · r")
    note = world.suspect_note(row.owner, view.from / world.tick, view.to.ceil_div(world.tick))
    "{clock.duration(row.caused)} {row.stuck} {name}{idle}{note}"
  })
}

test "the panes share one selected session" {
  expect marked(screen(pileup, each("", "k", "jj\x1b[5~"))) == ["a", "a", "a"]
  expect marked(screen(pileup, each("j", "\tj", "\t\tjj", "\x1b[Zjj"))) == ["b", "b", "b"]
  expect marked(screen(pileup, "\t\x1b[6~")) == ["d", "d"]
}

test "Enter goes to a ranked transaction's worst moment" {
  expect cursor_after(pileup, "\t\tj\r") == "60.000s"
}

test "wherever the view ends, Enter goes to the model's worst moment" (seed: u64) {
  world = model.each_world(seed)
  var state = App(samples.from_world(world))
  _ = render(edit state, "{home}++\t\t", (80, 24))
  for at in state.scene.view.to..=world.end() {
    view = state.scene.view.moved_by(at - state.cursor())
    state.scene.look(view)
    standings = world.ranking(view.from, view.to)
    state.apply(:page_up, 1)
    for standing in standings {
      state.apply(:open, 1)
      expect state.scene.view == view.jumped_to(standing.worst)
      state.apply(:down, 1)
    }
  }
}

test "long lists scroll to the selection" {
  rows = List.filled_by(100, n => "0,s{n},t,{if n == 0 { "grant" } else { "request" }},r,X")
  text = screen(rows.join(" "), "\x1b[6~".repeat(10))
  expect marked(text) == ["s99", "s99"]
  expect text.contains("93-100 of 100") and text.contains("95-100 of 100")
}

test "a pane with no room for a row says that it shows none" {
  expect screen(pileup, "", (80, 14)).contains(" 0 of 2 ")
}

test "at any height, a pane's position is a range of its rows" {
  text = screen(pileup, each("", "jjj"), (80, each(0..20)))
  for title in text.lines().filter(line => line.starts_with("─")) {
    [.., range, "of", count, "─"] = title.words().list() else continue
    (first, some(last)) = range.cut('-') else continue
    expect ["1", first, last, count]
      .map(number => number.to_int() else panic("it's a number"))
      .is_sorted()
  }
}

test "d and D go round the deadlocks" {
  twice =
    "{samples.deadlock} 9,a,ta,grant,r,S 9,b,tb,grant,r,S 9,a,ta,request,r,X 9,b,tb,request,r,X"
  expect ["d", "dd", "ddd", "D", "DD"].map(typed => cursor_after(twice, home + typed))
    == ["4.000s", "9.000s", "4.000s", "9.000s", "4.000s"]
  expect screen(twice, "").contains("d: 2 deadlocks")
  expect screen(pileup, "dD") == screen(pileup, "")
}

// The rows that have the selection's mark and say DEADLOCK, from that word on.
fn marked_deadlocks(text: Str) -> List<Text> {
  text.lines()
    .filter(line => line.starts_with(palette.selection_mark) and line.contains("DEADLOCK"))
    .map(line => copy line.trim_prefix(palette.selection_mark).trim())
}

test "d and D select and show the deadlock that they go to, when two overlap" {
  var state = App(from_rows("""
    0,a,1,grant,r,X 0,b,2,grant,q,X 0,c,3,grant,t,X 0,d,4,grant,u,X 1,a,1,request,q,X
    1,b,2,request,r,X 2,e,5,request,r,S 2,f,6,request,r,S 2,g,7,request,r,S 2,h,8,request,r,S
    3,c,3,request,u,X 3,d,4,request,t,X 9,a,1,abort,,
    """))
  second = render(edit state, "{each("", "f")}{home}dd", (80, 24))
  expect second.starts_with(" 3.000s") and marked_deadlocks(second) == ["DEADLOCK of c, d"]
  expect render(edit state, "\r", (80, 24)).contains("Session c at 3.000s")
  first = render(edit state, "\rD", (80, 24))
  expect first.starts_with(" 1.000s") and marked_deadlocks(first) == ["DEADLOCK of a, b"]
  expect render(edit state, "D", (80, 24)) == second
}

// Six random logs are merged, each with its own sessions and resources, so deadlocks overlap.
test "d and D show and select the first deadlock that the model says is new" (seed: u64) {
  conflicts = World(seed).conflicts
  var lines = List<Line>(), formed = List<(Int, Text)>()
  for group in 1..=6 {
    world = World { ..World(seed +% u64(group)), conflicts }
    formed += world.new_deadlocks().map(((at, names)) => (at, names.replace("s", "s{group}")))
    lines += world.lines.map(line => Line {
      ..line,
      session: 10 * group + line.session,
      resource: 10 * group + line.resource,
    })
  }

  var state = App(samples.from_world(World { lines, conflicts }))
  _ = render(edit state, each("", "f"), (80, 24))
  key = each("d", "D")
  var stops = Set<Int>()
  for _ in Set.of(formed.map(found => found.0)) {
    text = render(edit state, key, (80, 24))
    stops.add(state.cursor())
    first_new = state.scene.entries.value.find_where(entry => {
      state.scene.rows.value[entry.members[0]].role is :deadlock(members, _)
          | :broken_deadlock(members)
        and formed.has((state.cursor(), samples.session_names(state.log(), members.sorted())))
    })

    expect first_new is not none and state.selected_place(:chain) == first_new
    expect marked_deadlocks(text).size == 1
  }

  expect stops == Set.of(formed.map(found => found.0))
}

test "a deadlock that took no time is in the lanes and in the chain" {
  text = screen(samples.brief_deadlock, "d")
  expect text.contains("DEADLOCK of a, b, broken in this same instant")
  expect text.contains("░X─") and text.contains("█X")
}

test "Enter lists a session's locks, and everyone in its way" {
  rows = "0,a,ta,grant,r,X 1,c,tc,grant,q,S 2,b,tb,request,r,X 3,c,tc,request,r,S"
  text = screen(rows, "jj\r")
  expect text.contains("Session c at 3.000s")
  expect text.contains("has wanted S on r for 0s, in transaction tc")
  expect text.contains("  a has held X on r for 3.0s, in transaction ta")
  expect text.contains("  b has wanted X on r for 1.0s, in transaction tb")
  expect text.contains("has held S on q for 2.0s, in transaction tc")
}

test "a page takes every key until it's closed" {
  expect screen(pileup, "?").contains("go to the next deadlock")
  expect screen(pileup, "?{end}").contains("list the keys")
  expect screen(pileup, "?l+{each("\x1b", "q", "\r")}") == screen(pileup, "")
}

test "warnings are counted in the header, and listed by !" {
  var state = App(samples.from_csv("1,a,t,release,r,S", ",S,X\nS,-,X\nX,-,X"))
  text = render(edit state, "!", (80, 24))
  expect text.contains("!: 2 warnings")
  expect text.contains("conflict table: S waits for X, but not the reverse")
  expect text.contains("line 2: session a releases S on r")
}

// This is tall enough to show the whole ranking.
fn screen_of(log: History, typed: Str) -> Text {
  var state = App(log)
  render(edit state, typed, (80, 40))
}

test "a killed session is blamed only until another is granted its lock" {
  log = from_rows("""
    0,a,1,grant,r,X 10,b,2,request,r,X 20,b,2,grant,r,X 21,b,2,commit,, 30,c,3,grant,r,X
    40,d,4,request,r,X 90,c,3,commit,, 90,d,4,grant,r,X 91,d,4,commit,,
    """)
  expect screen_of(log, "g15\r").contains("b wants X on r, a holds X")
  later = screen_of(log, "g50\r")
  expect later.contains("d wants X on r, c holds X") and not later.contains("more")
  page = screen_of(log, "g50\rkkk\r")
  expect page.contains("Session a at 50.000s") and page.contains("It has no locks or requests.")
  expect ranking_lines(later) == ["50.0s 1 c · 3 idle 1m00s", "10.0s 1 a · 1 idle 20.0s"]
  expect later.contains("!: 1 warning")
  expect pages.warnings(log).lines
    == ["line 4: the release of session a's X on r, granted on line 2, is missing"]
}

test "a lock that the log ends later outlasts a conflicting grant" {
  log = from_rows("""
    0,a,1,grant,r,X 10,b,2,request,r,X 20,b,2,grant,r,X 21,c,3,request,r,X
    22,a,1,{each("commit,,", "rollback,,", "abort,,", "release,r,X")}
    25,b,2,commit,, 25,c,3,grant,r,X
    """)
  text = screen_of(log, "g21\r")
  expect text.contains("c wants X on r, a holds X (+1 more)")
  expect ranking_lines(text) == ["11.0s 1 a · 1 idle 22.0s", "4.0s 1 b · 2 idle 5.0s"]
  expect log.warnings.is_empty()
}

test "a grant ends each lost lock that it conflicts with, and no other" {
  log = from_rows("""
    0,a,1,grant,r,S 0,a,1,grant,q,X 1,e,5,grant,r,S 10,b,2,request,r,X 20,b,2,grant,r,X
    21,b,2,commit,, 30,c,3,request,q,S 40,c,3,cancel,q,S
    """)
  expect log.warnings.map(warning => "{warning}") == [
    "line 6: the release of session a's S on r, granted on line 2, is missing",
    "line 6: the release of session e's S on r, granted on line 4, is missing",
  ]
  text = screen_of(log, "g35\r")
  expect text.contains("c wants S on q, a holds X")
  expect ranking_lines(text) == ["20.0s 1 a · 1 idle 40.0s", "10.0s 1 e · 5 idle 19.0s"]
}

test "a killed session is idle only until it last ceased to be charged" {
  (later_wait, row) = each(
    ("", "10.0s 1 a · 1 idle 20.0s"),
    ("30,c,3,request,q,S 40,c,3,cancel,q,S", "20.0s 1 a · 1 idle 40.0s"),
  )
  log = from_rows("""
    0,a,1,grant,r,X 0,a,1,grant,q,X 10,b,2,request,r,X 20,b,2,grant,r,X {later_wait} 91,b,2,commit,,
    """)
  expect ranking_lines(screen_of(log, "")) == [row]
  expect ranking_lines(screen_of(log, "{home}+++"))[0].ends_with(row.last_bytes(10))
}

test "the chain counts all of a killed session's silence" {
  log = from_rows("0,a,1,grant,r,X 0,a,1,grant,q,X 20,b,2,grant,r,X 91,c,3,request,q,S")
  expect screen_of(log, "").contains("a has been idle in transaction for 1m31s")
}

test "a session that loses no lock is idle for all of its silence" {
  log = from_rows("0,a,1,grant,r,X 10,b,2,request,r,X 20,b,2,cancel,r,X 91,a,1,commit,,")
  expect ranking_lines(screen_of(log, "")) == ["10.0s 1 a · 1 idle 1m31s"]
}

test "a name that's used again after a commit is another transaction" {
  log = from_rows("""
    0,a,1,grant,r,X 0,b,4,request,r,X 20,b,4,abort,, 20,a,1,commit,, 21,a,1,release,r,X
    30,a,1,grant,r,X 30,b,5,request,r,X 45,b,5,abort,, 45,a,1,commit,,
    50,c,7,grant,r,X 50,b,6,request,r,X 80,b,6,abort,,
    """)
  expect ranking_lines(screen_of(log, ""))
    == ["30.0s 1 c · 7 idle 30.0s", "20.0s 1 a · 1 idle 20.0s", "15.0s 1 a · 1 #2 idle 15.0s"]
  expect log.warnings.is_empty()
  expect ranking_lines(screen_of(log, "g40\r++")) == ["15.0s 1 a · 1 #2 idle 15.0s"]
  expect screen_of(log, "g40\r\r").contains("has held X on r for 10.0s, in transaction 1 #2")
}

test "asking for one's own lock under another transaction's name isn't a deadlock" {
  log = from_rows("""
    0,a,1,grant,r,S 1,b,2,request,r,X 2,a,9,request,r,S 2,a,9,grant,r,S
    5,a,1,commit,, 5,a,9,commit,, 5,b,2,grant,r,X
    """)
  text = screen_of(log, "g2\r")
  expect text.lines()[0].trim_end() == " 2.000s  1 waiting  5.0s in view"
  expect text.contains("b wants X on r, a holds S") and not text.contains("DEADLOCK")
}

test "two readers that both upgrade are deadlocked, under whatever names" {
  log = from_rows("""
    0,a,1,grant,r,S 0,b,2,grant,r,S 1,b,2,request,r,X 2,a,9,request,r,X
    5,b,2,abort,, 5,a,9,grant,r,X
    """)
  expect screen_of(log, "").contains("d: 1 deadlock")
  expect ["1.999999", "2", "4.999999", "5"].map(
    time => screen_of(log, "g{time}\r").contains("DEADLOCK of a, b")
  ) == [false, true, true, false]
}

test "g goes to a time, or says why it can't" {
  expect cursor_after(pileup, "g{each("12.5", " 12.500s ", "-17.5s", "0\rg+12500ms")}\r")
    == "12.500s"
  expect screen(pileup, "g{each("", "q", "+", "14:00")}\r").contains("That isn't a time.")
  expect screen(pileup, "g{each("81", "-1m")}\r").contains("That's outside the log.")
  expect cursor_after(pileup, "g80\r") == "80.000s"
  expect screen(pileup, "g5\x1b") == screen(pileup, "")
}

test "a typed time is on the log's clock, and may be across midnight" {
  rows = "2027-01-07T23:58:00+02,a,ta,grant,r,X 2027-01-08T00:05:00+02,a,ta,commit,,"
  typed = each("00:01", "00:01:00.0", "2027-01-08 00:01:00", "2027-01-07T22:01:00Z", "+3m")
  expect screen(rows, "g{typed}\r").starts_with(" 2027-01-08 00:01:00.000")
  expect screen(rows, "{end}g23:59\r").starts_with(" 2027-01-07 23:59:00.000")
}

test "an instant looks the same going forward, going backward and jumping" (seed: u64, pick: u8) {
  world = model.each_world(seed)
  times = Set.of(world.lines.map(line => line.at)).keys()
  at = times[Int(pick) % times.size]
  opened = App(samples.from_world(world))

  // These logs are so short that a column is a microsecond.
  routes: List<Text> = [
    home + "l".repeat(at - times[0]),
    end + "h".repeat(world.end() - at),
    "g0.{at.zero_pad(6)}\r",
  ]
  screens = routes.map(typed => {
    var state = copy opened
    render(edit state, typed, (80, 40))
  })

  expect screens[0] == screens[2] and screens[1] == screens[2]
}

test "any keys work on a screen of any size" (seed: u64, choices: [u8; 20], columns: u8, rows: u8) {
  typed = keys_from("hlHL,.gdDw+++-0f\tjk\r\r!?", choices)
  world = model.each_world(seed, each(1, model.idle_ticks[0]))
  var state = App(samples.from_world(world))
  _ = render(edit state, typed, (Int(columns), Int(rows) % 50))
  expect state.log().first <= state.cursor() <= state.log().last
}

test "a log can be a single commit, or span ten thousand years" {
  expect screen("5,a,ta,commit,,", "l+-,.wd\t\tj\r").contains("Nobody is waiting.")
  ages = """
    0000-01-01T00:00:00-23:00,a,ta,grant,r,X 0000-01-01T00:00:00Z,b,tb,request,r,X
    9999-12-31T23:59:59Z,c,tc,request,r,X
    """
  expect screen(ages, "+{home}L{end}0").contains("c wants X on r, a holds X (+1 more)")
  _ = screen(ages, "+hL-", each((1, 9), (11, 9)))
}

// The rows of the chain, without their times and the lines of the tree. Each level is a dash.
fn chain_lines(text: Str) -> List<Text> {
  lines = text.lines()
  title = lines.find_where(line => line.contains("Chain of waits")) else panic("it has a chain")
  end_of_pane =
    lines.find_where(line => line.contains("Waiting caused")) else panic("it has a ranking")
  lines[title + 1..end_of_pane].filter(line => not line.is_blank()).map(line => {
    drawn = line.char_list()[9..].map(char => "{char}").join("")
    branches = drawn.char_list().find_where(char => char is not ' ' | '├' | '└' | '│') else 0
    "-".repeat(branches / 2)
      + drawn.char_list()[branches..].map(char => "{char}").join("").trim_end()
  })
}

fn warned_lines(log: History) -> List<Size> { log.warnings.map(warning => warning.line) }

const late_release = """
  0,e,5,grant,q,S 10,b,2,request,r,X 20,c,3,request,r,S 60,a,1,release,r,S 60,b,2,grant,r,X
  62,b,2,commit,, 62,c,3,grant,r,S
  """

const release_after_commit = """
  0,e,5,grant,q,S 10,b,2,request,r,X 20,c,3,request,r,S 60,a,1,commit,, 60,e,5,commit,,
  60,b,2,grant,r,X 61,a,1,release,r,S 62,b,2,commit,, 62,c,3,grant,r,S
  """

test "with --late, the holder of an earlier lock is blamed from the log's first instant" {
  (rows, line) = each((late_release, 5), (release_after_commit, 8))
  log = from_rows(rows, is_late: true)
  text = screen_of(log, "g30\r")
  expect chain_lines(text) == [
    "a has been idle in transaction for ≥30.0s, with 2 stuck behind it",
    "-b wants X on r, a holds S",
    "--c wants S on r, queued behind b",
  ]
  expect screen_of(log, "g30\r\r").contains("has held S on r for ≥30.0s")
  expect ranking_lines(text) == ["1m30s 2 a · 1 idle ≥1m00s", "2.0s 1 b · 2 idle 2.0s"]
  expect warned_lines(log) == [line]
}

test "without --late, the first waiter is ranked in its place" {
  expect ranking_lines(screen_of(from_rows(late_release), "")) == ["42.0s 1 b · 2 idle 2.0s"]
}

test "without --late, a wait with no blocker suggests it after a second" {
  log = from_rows(late_release)
  expect chain_lines(screen_of(log, "g{each("10.5", "10.999999")}\r"))
    == ["b wants X on r, no blocker in the log"]
  expect chain_lines(screen_of(log, "g11\r"))
    == ["b wants X on r, no blocker in the log (try --late)"]
}

test "a row that's too long is cut short before its note" {
  var state = App(from_rows(late_release))
  expect render(edit state, "", (83, 24)).contains("with 1 stuck behind it (try --late)")
  expect render(edit state, "", (82, 24)).contains("with 1 stuck behind … (try --late)")
  expect render(edit state, "", (20, 24)).contains("10.0s … (try --l…")
}

test "a silence is exact from the holder's first line, though its holding time isn't" {
  (first_line, idle) = each((0, "9.0s"), (4, "5.0s"))
  log = from_rows(
    "0,b,2,request,r,X {first_line},a,1,grant,q,S 9,b,2,request,r,X 10,a,1,release,r,S",
    is_late: true,
  )
  expect screen_of(log, "g9\r").contains("a has been idle in transaction for {idle}")
  expect screen_of(log, "g9\r\r").contains("has held S on r for ≥9.0s")
  expect ranking_lines(screen_of(log, "")) == ["10.0s 1 a · 1 idle {10 - first_line}.0s"]
}

test "of two silences that are as long, the ranking has the one that began before the log" {
  log = from_rows("0,b,2,request,r,X 5,a,1,grant,q,S 10,a,1,release,r,S", is_late: true)
  expect ranking_lines(screen_of(log, "")) == ["10.0s 1 a · 1 idle ≥5.0s"]
}

test "an earlier lock can close a deadlock" {
  rows = """
    0,b,2,grant,q,X 2,b,2,request,r,X 5,a,1,request,q,S 8,b,2,abort,, 8,a,1,grant,q,S
    9,a,1,release,r,S
    """
  log = from_rows(rows, is_late: true)
  expect screen_of(log, "").contains("d: 1 deadlock")
  expect ["4.999999", "5", "7.999999", "8"].map(
    time => screen_of(log, "g{time}\r").contains("DEADLOCK of a, b")
  ) == [false, true, true, false]
  expect ranking_lines(screen_of(log, "")) == ["6.0s 1 a · 1 idle ≥5.0s", "3.0s 1 b · 2"]
  expect not screen_of(from_rows(rows), "").contains("d: 1 deadlock")
}

// Whoever holds r only logs a commit.
const unnamed_holder = """
  0,e,5,grant,q,S 10,b,2,request,r,X 20,c,3,request,r,S 59.5,f,6,commit,, 60,a,1,commit,,
  60,e,5,commit,, 60,b,2,grant,r,X 62,b,2,commit,, 62,c,3,grant,r,S
  """

test "an unknown blocker is a head from the start of its spell" {
  log = from_rows(unnamed_holder, is_late: true)
  expect chain_lines(screen_of(log, "g30\r")) == [
    "unknown blocker of r, with 2 stuck behind it (suspect: a · 1)",
    "-b wants X on r, behind the unknown blocker",
    "--c wants S on r, queued behind b",
  ]
  expect chain_lines(screen_of(log, "g10\r"))[0]
    == "unknown blocker of r, with 1 stuck behind it (suspect: a · 1)"
}

test "Enter on an unknown blocker lists its own waiters, whose pages name it" {
  log = from_rows(unnamed_holder, is_late: true)
  page = screen_of(log, "g30\r\t\r")
  expect page.contains("The unknown blocker of r at 30.000s")
  expect page.contains("b has wanted X on r for 20.0s") and not page.contains("c has wanted")
  expect screen_of(log, "g30\r\tj\r").contains("The unknown blocker of r is in its way.")
}

test "each resource's unknown blocker counts once in +N more, and comes after a session" {
  log = from_rows(
    """
      0,a,1,grant,p,X 0,b,2,request,r,S 0,b,2,request,r,X 0,b,2,request,q,S 0,b,2,request,p,S
      5,b,2,abort,,
      """,
    is_late: true,
  )
  expect chain_lines(screen_of(log, "")) == [
    "a is active, with 1 stuck behind it",
    "-b wants S on p, a holds X (+2 more)",
    "unknown blocker of r, with 1 stuck behind it",
    "-b (shown above)",
    "unknown blocker of q, with 1 stuck behind it",
    "-b (shown above)",
  ]
}

test "an unknown blocker is ranked in place of its first waiter, and has no lane" {
  log = from_rows(unnamed_holder, is_late: true)
  text = screen_of(log, "")
  expect ranking_lines(text) == ["1m30s 2 unknown · r (suspect: a · 1)", "2.0s 1 b · 2 idle 2.0s"]
  lanes = text.lines()[4..].filter(line => line.contains("│") or line.contains("█"))
  expect lanes.map(line => (line[1..2], line.count("█")))
    == [("a", 0), ("b", 2), ("c", 0), ("e", 0), ("f", 0)]
}

test "Enter on a ranked unknown blocker goes to its worst moment" {
  log = from_rows(unnamed_holder, is_late: true)
  text = screen_of(log, "{end}\t\tk\r")
  expect text.starts_with(" 20.000s") and marked(text) == ["unknown", "unknown"]
}

test "readers wait directly for an unknown blocker if a writer queued before the log" {
  log = from_rows(
    """
      0,c,3,request,r,S 10,d,4,request,r,S 40,a,1,release,r,S 40,b,2,grant,r,X 42,b,2,commit,,
      42,c,3,grant,r,S 42,d,4,grant,r,S
      """,
    is_late: true,
  )
  text = screen_of(log, "g15\r")
  expect chain_lines(text) == [
    "unknown blocker of r, with 2 stuck behind it (suspect: a · 1)",
    "-c wants S on r, behind the unknown blocker",
    "-d wants S on r, behind the unknown blocker",
  ]
  expect ranking_lines(text) == ["1m10s 2 unknown · r (suspect: a · 1)", "4.0s 2 b · 2 idle 2.0s"]
}

test "where a grant rules out an earlier lock, the blocker is unknown" {
  log = from_rows(
    "0,b,2,grant,r,X 1,b,2,commit,, 5,c,3,request,r,X 19,a,1,release,r,S 20,c,3,grant,r,X",
    is_late: true,
  )
  expect pages.warnings(log).lines
    == ["line 5: session a releases S on r, but transaction 1 doesn't hold it"]
  text = screen_of(log, "")
  expect ranking_lines(text) == ["15.0s 1 unknown · r"]
  expect chain_lines(text)[0] == "unknown blocker of r, with 1 stuck behind it"
}

test "a short spell has no unknown blocker, and a resource's long ones share a row" {
  log = from_rows(
    """
      0,b,2,request,r,X 0.5,c,3,request,r,X 0.9,b,2,grant,r,X 2,b,2,commit,, 2,c,3,grant,r,X
      10,d,4,request,q,X 11,a,1,commit,, 11,d,4,cancel,q,X 20,d,4,request,q,X 25,c,3,commit,,
      """,
    is_late: true,
  )
  expect chain_lines(screen_of(log, "g0.5\r"))[0]
    == "b wants X on r, no blocker in the log, with 1 stuck behind it"
  expect chain_lines(screen_of(log, "g{each("10", "10.999999", "20", "25")}\r"))[0]
    == "unknown blocker of q, with 1 stuck behind it"
  expect ranking_lines(screen_of(log, "")) == ["6.0s 1 unknown · q", "1.5s 1 b · 2 idle 1.1s"]
}

test "with --late, a long wait whose blocker left a moment ago has no hint" {
  log = from_rows(
    "0,a,1,grant,r,X 0,b,2,request,r,X 5,a,1,commit,, 5.5,b,2,grant,r,X",
    is_late: true,
  )
  expect chain_lines(screen_of(log, "g5\r")) == ["b wants X on r, no blocker in the log"]
}

// The first two spells end at a grant just after a stranger's commit, and the third doesn't.
const three_spells = """
  0,b,2,request,r,X 10,a,1,commit,, 10,b,2,grant,r,X 11,b,2,commit,,
  30,c,3,request,r,X 39.000001,f,6,commit,, 40,c,3,grant,r,X 41,c,3,commit,,
  60,d,4,request,r,X 70,d,4,grant,r,X 80,d,4,commit,,
  """

test "the ranking has the latest suspect in view, and the chain its own spell's" {
  log = from_rows(three_spells, is_late: true)
  whole = screen_of(log, "g5\r")
  expect chain_lines(whole)[0].ends_with("(suspect: a · 1)")
  expect ranking_lines(whole) == ["30.0s 1 unknown · r (suspect: f · 6)"]
  expect ranking_lines(screen_of(log, "{home}++")) == ["10.0s 1 unknown · r (suspect: a · 1)"]
  expect ranking_lines(screen_of(log, "{end}+")) == ["10.0s 1 unknown · r"]
  expect chain_lines(screen_of(log, "g5\r{each("+", "++++++++")}")) == chain_lines(whole)
}

const example_log: [u8] = embed "../examples/freeze.csv"
const example_table: [u8] = embed "../examples/postgres-conflicts.csv"

// The example's lines from this time of day.
fn example(start: Str, is_late: Bool) -> History {
  text = example_log.utf8_lossy()
  rows = text.lines()[1..].filter(line => line >= "2027-01-07 {start}").join("\n")
  samples.from_csv(rows, example_table.utf8_lossy(), is_late)
}

test "the example's culprit is the suspect if its log begins in the freeze" {
  var state = App(example("14:01:00", true))
  text = render(edit state, "", (100, 50))
  expect text.starts_with(" 2027-01-07 14:04:27.345")
  expect chain_lines(text)[0]
    == "unknown blocker of orders, with 13 stuck behind it (suspect: 4103 · 88210)"
  expect ranking_lines(text)[..2]
    == ["39m57s 13 unknown · orders (suspect: 4103 · 88210)", "1m16s 12 4106 · 88214 idle 6.4s"]
  expect ranking_lines(screen_of(example("14:01:00", false), ""))[0].starts_with("37m14s 12 4106")
}

test "the example's suspect shows in both panes at any usual width" {
  var state = App(example("14:01:00", true))
  text = render(edit state, "", (each(80, 139, 140, 163, 164, 250), 24))
  expect text.contains("unknown · orders (suspect: 4103 · 88210)")
  expect text.contains("unknown blocker of orders, with 13 stuck behind it (suspect: 4103 · 88210)")
}

test "--late changes nothing in the whole example" (choices: [u8; 8]) {
  typed = keys_from("hlHL,.dw++-\tjk\r!", choices)
  expect screen_of(example("14:00:00", true), typed) == screen_of(example("14:00:00", false), typed)
}

// The chain's pane as it's drawn, from its title.
fn chain_pane(text: Str) -> List<Text> {
  lines = text.lines()
  title = lines.find_where(line => line.contains("Chain of waits")) else panic("it has a chain")
  lines[title..title + 1 + chain_lines(text).size].map(line => copy line.trim_end())
}

// The places of the chain's rows that have the selection's mark.
fn chain_marks(text: Str) -> List<Int> {
  rows = chain_pane(text)[1..]
  List.filled_by(rows.size, n => n).filter(n => rows[n].starts_with(palette.selection_mark))
}

test "f folds the example's chain, and stays on while the cursor moves" {
  log = example("14:00:00", false)
  unfolded = chain_pane(screen_of(log, "g14:02:00\r"))
  expect unfolded[0].starts_with("─ Chain of waits at the cursor ─") and unfolded[1..].size == 9
  text = screen_of(log, each("g14:02:00\rf", "f{home}g14:02:00\r"))
  expect text.contains("  8 waiting")
  expect chain_pane(text)[0].starts_with("─ Chain of waits at the cursor, folded ─")
  expect chain_pane(text)[1..] == [
    "›        4103 has been idle in transaction for 1m18s, with 8 stuck behind it",
    "   47.5s └ 4106 wants AccessExclusive on orders, 4103 holds AccessShare",
    "   33.5s   ├ 4112 and 5 others want RowExclusive on orders, queued behind 4106",
    "   25.7s   └ 4102 wants AccessShare on orders, queued behind 4106",
  ]
}

test "? lists f" {
  expect screen(pileup, "?")
    .contains("f          fold or unfold the chain's rows that say the same thing")
}

test "a folded row has the mark for any of its sessions, and moving onto it selects the first" {
  log = from_rows(samples.three_readers)
  on_b = "g5\r\tjjjjf"
  expect marked(screen_of(log, on_b)) == ["b", "d"]
  expect screen_of(log, "{on_b}\r").contains("Session b at 5.000s")
  expect marked(screen_of(log, "{on_b}\r\rj")) == ["e", "e"]
  expect marked(screen_of(log, "{on_b}\r\rjk")) == ["d", "d"]
  expect marked(screen_of(log, "{on_b}f")) == ["b", "b"]
}

test "a key that stays on a folded row keeps the selected session" {
  rows = "0,a,ta,grant,r,X 0,b,tb,request,r,S 0,c,tc,request,r,S 0,d,td,request,r,S"
  expect marked(screen(rows, "fjj\t{each("", "j", "\x1b[6~")}")) == ["c", "b"]
}

// x, y and z each wait for a and for b, so x also has a row that says "(shown above)".
const shared_waiters = """
  0,a,1,grant,r,X 0,b,2,grant,q,X 0,x,3,request,r,S 0,y,4,request,r,S 0,z,5,request,r,S
  0,x,3,request,q,S 0,y,4,request,q,S 0,z,5,request,q,S 0,w,6,request,p,S
  """

test "the selection can pass a folded session's other row, where both have the mark" {
  log = from_rows(shared_waiters)
  expect List.filled_by(6, n => chain_marks(screen_of(log, "f\t{"j".repeat(n)}")))
    == [[0], [1], [2], [1, 3], [4], [4]]
  expect chain_marks(screen_of(log, "f\tjjjk")) == [2]
}

test "f keeps the choice among a session's rows" {
  log = from_rows(shared_waiters)
  expect chain_marks(screen_of(log, each("\tjjjjj", "\tjjjjjff", "f\tjjjf"))) == [5]
  expect chain_marks(screen_of(log, "\tjjjjjfj")) == [4]
}

test "the chain's position and its paging go by the rows as they're shown" {
  rows = List.filled_by(39, n => "0,a,1,grant,r{n / 3},X 0,s{n},1,request,r{n / 3},S")
  var state = App(from_rows(rows.join(" ")))
  expect chain_pane(render(edit state, "f", (80, 24)))[0].ends_with(" 1-6 of 14 ─")
  paged = render(edit state, "\t\x1b[6~", (80, 24))
  expect chain_pane(paged)[0].ends_with(" 8-13 of 14 ─") and marked(paged) == ["s27", "s27"]
  expect chain_pane(render(edit state, "f", (80, 24)))[0].ends_with(" 26-31 of 40 ─")
}

// This is tall enough to show the whole of a crowd's chain.
fn crowd_screen(edit state: App, typed: Str) -> Text { render(edit state, typed, (90, 90)) }

fn outside_chain(text: Str) -> (Str, Str?) {
  (text.cut_text("Chain of waits").0, text.cut_text("Waiting caused").1)
}

test "f changes only the chain's pane, and twice changes nothing" (seed: u64, choices: [u8; 12]) {
  var state = App(samples.crowd(seed))
  before = crowd_screen(edit state, "\t" + keys_from("jjjjjkf\t,.d+", choices))
  selected = state.selected
  expect outside_chain(crowd_screen(edit state, "f")) == outside_chain(before)
  expect state.selected == selected
  expect crowd_screen(edit state, "f") == before
}

test "a folded instant looks the same going forward, going backward and jumping" (seed: u64) {
  opened = App(samples.crowd(seed))
  times = Set.of(opened.log().changes.map(change => change.at)).keys()
  position = Int(seed % 16) % times.size
  routes: List<Text> = [
    "f{home}{".".repeat(position)}",
    "f....{",".repeat(times.size - 1 - position)}",
    "g{times[position] / clock.second}\rf",
  ]
  screens = routes.map(typed => {
    var state = copy opened
    crowd_screen(edit state, typed)
  })

  expect screens[0] == screens[2] and screens[1] == screens[2]
}

const newest_first_warning = "the log is newest first, and was read backwards"

test "a log that's newest first doesn't blame a transaction that had committed" {
  log = from_rows("""
    21,a,1,commit,, 20,a,1,grant,q,S 9,c,3,grant,r,X 9,b,2,commit,, 2,c,3,request,r,X
    1,b,2,grant,r,S 0,a,1,commit,, 0,a,1,grant,r,S
    """)
  expect chain_lines(screen_of(log, "g5\r"))[1..] == ["-c wants X on r, b holds S"]
  expect ranking_lines(screen_of(log, "")) == ["7.0s 1 b · 2 idle 8.0s"]
  expect pages.warnings(log).lines == ["line 3: {newest_first_warning}"]
}

test "a log that's newest first has its queue reversed, and keeps the file's line numbers" {
  log = from_rows(
    "9,b,2,commit,, 9,b,2,grant,r,X 1,c,3,request,r,X 1,b,2,request,r,X 0,a,1,grant,r,X"
  )
  expect chain_lines(screen_of(log, "g5\r"))[1..]
    == ["-b wants X on r, a holds X", "-c wants X on r, a holds X (+1 more)"]
  expect pages.warnings(log).lines == [
    "line 3: the release of session a's X on r, granted on line 6, is missing",
    "line 4: {newest_first_warning}",
  ]
}

test "a log whose time rises anywhere is only sorted" {
  log = from_rows("1,b,2,request,r,X 1,c,3,request,r,X 0,a,1,grant,r,S 9,a,1,commit,,")
  expect chain_lines(screen_of(log, "g5\r"))[1..]
    == ["-b wants X on r, a holds S", "-c wants X on r, a holds S (+1 more)"]
  expect log.warnings.is_empty()
}

test "stuck and the worst moment take in the end of a log that's taken during the freeze" {
  rows = example_log.utf8_lossy().lines()[1..71].join("\n")
  log = samples.from_csv(rows, example_table.utf8_lossy())
  text = screen_of(log, each("", "{home}\t\t\r"))
  expect text.starts_with(" 2027-01-07 14:04:27.345")
  expect ranking_lines(text) == ["30m10s 13 4103 · 88210 idle 3m46s"]
}

const worst_at_five = "1,b,2,request,r,S 5,c,3,request,r,S 5,d,4,request,r,S"

test "stuck and the worst moment take in the last instant in view" {
  (last_row, zoom, idle) = each(("", "", "5.0s"), ("10,a,1,commit,,", "+", "10.0s"))
  log = from_rows("0,a,1,grant,r,X {worst_at_five} {last_row}")
  expect ranking_lines(screen_of(log, "{home}{zoom}")) == ["4.0s 3 a · 1 idle {idle}"]
  expect screen_of(log, "{home}{zoom}\t\t\r").starts_with(" 5.000s  3 waiting  5.0s in view")
}

test "an unknown blocker's stuck and worst moment take in the last instant too" {
  log = from_rows(worst_at_five, is_late: true)
  expect ranking_lines(screen_of(log, "")) == ["4.0s 3 unknown · r"]
  expect screen_of(log, "{home}\t\t\r").starts_with(" 5.000s")
}
