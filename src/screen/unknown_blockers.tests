// The unknown blockers and suspects of a log that's read with --late.
import /src/pages
import /src/samples { from_rows }
import ./viewer { Viewer, end, home, tall }

// Whoever holds r only logs a commit.
const unnamed_holder = """
  0,e,5,grant,q,S 10,b,2,request,r,X 20,c,3,request,r,S 59.5,f,6,commit,, 60,a,1,commit,,
  60,e,5,commit,, 60,b,2,grant,r,X 62,b,2,commit,, 62,c,3,grant,r,S
  """

// The first two spells end at a grant just after a stranger's commit, and the third doesn't.
const three_spells = """
  0,b,2,request,r,X 10,a,1,commit,, 10,b,2,grant,r,X 11,b,2,commit,,
  30,c,3,request,r,X 39.000001,f,6,commit,, 40,c,3,grant,r,X 41,c,3,commit,,
  60,d,4,request,r,X 70,d,4,grant,r,X 80,d,4,commit,,
  """

test "an unknown blocker is a head from the start of its spell" {
  log = from_rows(unnamed_holder, is_late: true)
  expect Viewer(log, tall).press("g30\r").chain() == [
    "unknown blocker of r, with 2 stuck behind it (suspect: a · 1)",
    "-b wants X on r, behind the unknown blocker",
    "--c wants S on r, queued behind b",
  ]
  expect Viewer(log, tall).press("g10\r").chain()[0]
    == "unknown blocker of r, with 1 stuck behind it (suspect: a · 1)"
}

test "Enter on an unknown blocker lists its own waiters, whose pages name it" {
  log = from_rows(unnamed_holder, is_late: true)
  page = Viewer(log, tall).press("g30\r\t\r")
  expect page.shows("The unknown blocker of r at 30.000s")
  expect page.shows("b has wanted X on r for 20.0s") and not page.shows("c has wanted")
  expect Viewer(log, tall).press("g30\r\tj\r").shows("The unknown blocker of r is in its way.")
}

test "each resource's unknown blocker counts once in +N more, and comes after a session" {
  log = from_rows(
    """
      0,a,1,grant,p,X 0,b,2,request,r,S 0,b,2,request,r,X 0,b,2,request,q,S 0,b,2,request,p,S
      5,b,2,abort,,
      """,
    is_late: true,
  )
  expect Viewer(log, tall).press("").chain() == [
    "a is active, with 1 stuck behind it",
    "-b wants S on p, a holds X (+2 more)",
    "unknown blocker of r, with 1 stuck behind it",
    "-b (shown above)",
    "unknown blocker of q, with 1 stuck behind it",
    "-b (shown above)",
  ]
}

test "an unknown blocker is ranked in place of its first waiter, and has no lane" {
  log = from_rows(unnamed_holder, is_late: true)
  screen = Viewer(log, tall).press("")
  expect screen.ranking() == ["1m30s 2 unknown · r (suspect: a · 1)", "2.0s 1 b · 2 idle 2.0s"]
  lanes = screen.pane(:sessions)[3..]  // below the title, the axis and the chart
  expect lanes.map(line => (line[1..2], line.count("█")))
    == [("a", 0), ("b", 2), ("c", 0), ("e", 0), ("f", 0)]
}

test "Enter on a ranked unknown blocker goes to its worst moment" {
  log = from_rows(unnamed_holder, is_late: true)
  screen = Viewer(log, tall).press("{end}\t\tk\r")
  expect screen.header().starts_with(" 20.000s") and screen.marked_names() == ["unknown", "unknown"]
}

test "readers wait directly for an unknown blocker if a writer queued before the log" {
  log = from_rows(
    """
      0,c,3,request,r,S 10,d,4,request,r,S 40,a,1,release,r,S 40,b,2,grant,r,X 42,b,2,commit,,
      42,c,3,grant,r,S 42,d,4,grant,r,S
      """,
    is_late: true,
  )
  screen = Viewer(log, tall).press("g15\r")
  expect screen.chain() == [
    "unknown blocker of r, with 2 stuck behind it (suspect: a · 1)",
    "-c wants S on r, behind the unknown blocker",
    "-d wants S on r, behind the unknown blocker",
  ]
  expect screen.ranking() == ["1m10s 2 unknown · r (suspect: a · 1)", "4.0s 2 b · 2 idle 2.0s"]
}

test "where a grant rules out an earlier lock, the blocker is unknown" {
  log = from_rows(
    "0,b,2,grant,r,X 1,b,2,commit,, 5,c,3,request,r,X 19,a,1,release,r,S 20,c,3,grant,r,X",
    is_late: true,
  )
  expect pages.warnings(log).lines
    == ["line 5: session a releases S on r, but transaction 1 doesn't hold it"]
  screen = Viewer(log, tall).press("")
  expect screen.ranking() == ["15.0s 1 unknown · r"]
  expect screen.chain()[0] == "unknown blocker of r, with 1 stuck behind it"
}

test "a short spell has no unknown blocker, and a resource's long ones share a row" {
  log = from_rows(
    """
      0,b,2,request,r,X 0.5,c,3,request,r,X 0.9,b,2,grant,r,X 2,b,2,commit,, 2,c,3,grant,r,X
      10,d,4,request,q,X 11,a,1,commit,, 11,d,4,cancel,q,X 20,d,4,request,q,X 25,c,3,commit,,
      """,
    is_late: true,
  )
  expect Viewer(log, tall).press("g0.5\r").chain()[0]
    == "b wants X on r, no blocker in the log, with 1 stuck behind it"
  expect Viewer(log, tall).press("g{each("10", "10.999999", "20", "25")}\r").chain()[0]
    == "unknown blocker of q, with 1 stuck behind it"
  expect Viewer(log, tall).press("").ranking() == ["6.0s 1 unknown · q", "1.5s 1 b · 2 idle 1.1s"]
}

test "with --late, a long wait whose blocker left a moment ago has no hint" {
  log = from_rows(
    "0,a,1,grant,r,X 0,b,2,request,r,X 5,a,1,commit,, 5.5,b,2,grant,r,X",
    is_late: true,
  )
  expect Viewer(log, tall).press("g5\r").chain() == ["b wants X on r, no blocker in the log"]
}

test "the ranking has the latest suspect in view, and the chain its own spell's" {
  log = from_rows(three_spells, is_late: true)
  whole = Viewer(log, tall).press("g5\r")
  expect whole.chain()[0].ends_with("(suspect: a · 1)")
  expect whole.ranking() == ["30.0s 1 unknown · r (suspect: f · 6)"]
  expect Viewer(log, tall).press("{home}++").ranking() == ["10.0s 1 unknown · r (suspect: a · 1)"]
  expect Viewer(log, tall).press("{end}+").ranking() == ["10.0s 1 unknown · r"]
  expect Viewer(log, tall).press("g5\r{each("+", "++++++++")}").chain() == whole.chain()
}
