// The ranking as it's drawn, and the worst moments that Enter and w go to.
import /src/clock
import /src/model
import /src/samples { from_rows, pileup }
import ./viewer { Viewer, home, keys_from, large, tall }

// a's pileup and its silences are larger both before and after 40s to 60s.
const lull = """
  0,a,ta,grant,r,X 0,b,tb,request,r,S 0,c,tc,request,r,S 0,d,td,request,r,S 35,b,tb,abort,,
  35,c,tc,abort,, 40,a,ta,grant,p,S 45,a,ta,grant,q,S 52,a,ta,grant,s,S 55,b,tb,request,r,S
  60,a,ta,grant,t,S 65,c,tc,request,r,S 65,e,te,request,r,S 80,a,ta,commit,,
  """

const view_of_lull = "g50\r++"

const worst_at_five = "1,b,2,request,r,S 5,c,3,request,r,S 5,d,4,request,r,S"

test "zooming out brings more of the waiting into the ranking" {
  log = from_rows(pileup)
  close = Viewer(log).press("++")
  expect close.shows("50.0s      3  a · ta  idle 1m00s") and not close.shows("b · tb")
  far = Viewer(log, each((80, 24), (150, 24))).press("++--")
  expect far.shows("2m00s      3  a · ta  idle 1m00s") and far.shows("20.0s      2  b · tb")
}

test "the ranking's stuck and idle columns are for the range in view" {
  // c asks at the view's end.
  expect Viewer(from_rows(pileup)).press("g15\r+++").shows("10.0s      2  a · ta")
  expect Viewer(from_rows(lull)).press(view_of_lull).shows("25.0s      2  a · ta  idle 8.0s")
}

test "a name that's used again after a commit is another transaction" {
  log = from_rows("""
    0,a,1,grant,r,X 0,b,4,request,r,X 20,b,4,abort,, 20,a,1,commit,, 21,a,1,release,r,X
    30,a,1,grant,r,X 30,b,5,request,r,X 45,b,5,abort,, 45,a,1,commit,,
    50,c,7,grant,r,X 50,b,6,request,r,X 80,b,6,abort,,
    """)
  expect Viewer(log, tall).press("").ranking()
    == ["30.0s 1 c · 7 idle 30.0s", "20.0s 1 a · 1 idle 20.0s", "15.0s 1 a · 1 #2 idle 15.0s"]
  expect log.warnings.is_empty()
  expect Viewer(log, tall).press("g40\r++").ranking() == ["15.0s 1 a · 1 #2 idle 15.0s"]
  expect Viewer(log, tall).press("g40\r\r").shows("has held X on r for 10.0s, in transaction 1 #2")
}

test "after any scrolling and zooming, the header and the ranking are the model's" (
  seed: u64,
  choices: [u8; 5],
) {
  world = model.each_world(seed, model.idle_tick(seed))
  var viewer = Viewer(samples.from_world(world), (80, 90))
  screen = viewer.press(keys_from("hlHL,.dw+++-", choices))
  view = viewer.state.scene.view
  waiting =
    world.tickets(world.lines_until(view.cursor / world.tick)).filter(ticket => not ticket.is_held)
  waiting_count = Set.of(waiting.map(ticket => ticket.line.session)).size
  expect screen.shows("s  {waiting_count} waiting  {clock.duration(view.to - view.from)} in view")
  expect screen.ranking() == world.ranking(view.from, view.to).map(row => {
    idle = if row.idle is some(silence) {
      " idle {silence.mark}{clock.duration(silence.length)}"
    } else {
      ""
    }

    name = row.owner.replace(" t", " · t").replace(" r", " · r")
    note = world.suspect_note(row.owner, view.from / world.tick, view.to.ceil_div(world.tick))
    "{clock.duration(row.caused)} {row.stuck} {name}{idle}{note}"
  })
}

test "the worst moment is the worst in view, and its head is selected" {
  log = from_rows(pileup)
  expect Viewer(from_rows(lull)).press(view_of_lull + each("w", "\t\t\r")).cursor() == "55.000s"
  expect Viewer(log).press("g20\r++w").cursor() == "30.000s"  // at the view's very edge
  expect Viewer(log).press("jjjw").marked_names() == ["a", "a", "a"]
  expect Viewer(from_rows(samples.deadlock)).press("jjd").marked_names()[0] == "a"
}

test "Enter goes to a ranked transaction's worst moment" {
  expect Viewer(from_rows(pileup)).press("\t\tj\r").cursor() == "60.000s"
}

test "wherever the view ends, Enter goes to the model's worst moment" (seed: u64) {
  world = model.each_world(seed)
  var viewer = Viewer(samples.from_world(world))
  _ = viewer.press("{home}++\t\t")
  edit state = viewer.state
  for at in state.scene.view.to..=world.end() {
    view = state.scene.view.moved_by(at - state.cursor())
    state.scene.look(view)
    standings = world.ranking(view.from, view.to)
    state.apply(:page_up, 1)
    for standing in standings {
      state.apply(:open, 1)
      expect state.scene.view == view.jumped_to(standing.worst)
      state.apply(:down, 1)
    }
  }
}

test "stuck and the worst moment take in the last instant in view" {
  (last_row, zoom, idle) = each(("", "", "5.0s"), ("10,a,1,commit,,", "+", "10.0s"))
  log = from_rows("0,a,1,grant,r,X {worst_at_five} {last_row}")
  expect Viewer(log, tall).press("{home}{zoom}").ranking() == ["4.0s 3 a · 1 idle {idle}"]
  worst = Viewer(log, tall).press("{home}{zoom}\t\t\r")
  expect worst.header().starts_with(" 5.000s  3 waiting  5.0s in view")
}

test "an unknown blocker's stuck and worst moment take in the last instant too" {
  log = from_rows(worst_at_five, is_late: true)
  expect Viewer(log, tall).press("").ranking() == ["4.0s 3 unknown · r"]
  expect Viewer(log, tall).press("{home}\t\t\r").header().starts_with(" 5.000s")
}

test "a wait in the last instant alone is in the chain, but isn't ranked" {
  screen = Viewer(from_rows("0,a,1,grant,r,X 5,b,2,request,r,X"), large).press("")
  expect screen.chain()[0] == "a has been idle in transaction for 5.0s, with 1 stuck behind it"
  expect screen.shows("Nobody was kept waiting.")
}
