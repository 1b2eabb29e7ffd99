// Locks from before the log, with --late and without it.
import /src/samples { from_rows }
import ./viewer { Viewer, tall }

const release_after_commit = """
  0,e,5,grant,q,S 10,b,2,request,r,X 20,c,3,request,r,S 60,a,1,commit,, 60,e,5,commit,,
  60,b,2,grant,r,X 61,a,1,release,r,S 62,b,2,commit,, 62,c,3,grant,r,S
  """

test "with --late, the holder of an earlier lock is blamed from the log's first instant" {
  (rows, line) = each((samples.late_release, 5), (release_after_commit, 8))
  log = from_rows(rows, is_late: true)
  screen = Viewer(log, tall).press("g30\r")
  expect screen.chain() == [
    "a has been idle in transaction for ≥30.0s, with 2 stuck behind it",
    "-b wants X on r, a holds S",
    "--c wants S on r, queued behind b",
  ]
  expect Viewer(log, tall).press("g30\r\r").shows("has held S on r for ≥30.0s")
  expect screen.ranking() == ["1m30s 2 a · 1 idle ≥1m00s", "2.0s 1 b · 2 idle 2.0s"]
  expect log.warnings.map(warning => warning.line) == [line]
}

test "without --late, the first waiter is ranked in its place" {
  expect Viewer(from_rows(samples.late_release), tall).press("").ranking()
    == ["42.0s 1 b · 2 idle 2.0s"]
}

test "without --late, a wait with no blocker suggests it after a second" {
  log = from_rows(samples.late_release)
  expect Viewer(log, tall).press("g{each("10.5", "10.999999")}\r").chain()
    == ["b wants X on r, no blocker in the log"]
  expect Viewer(log, tall).press("g11\r").chain()
    == ["b wants X on r, no blocker in the log (try --late)"]
}

test "a silence is exact from the holder's first line, though its holding time isn't" {
  (first_line, idle) = each((0, "9.0s"), (4, "5.0s"))
  log = from_rows(
    "0,b,2,request,r,X {first_line},a,1,grant,q,S 9,b,2,request,r,X 10,a,1,release,r,S",
    is_late: true,
  )
  expect Viewer(log, tall).press("g9\r").shows("a has been idle in transaction for {idle}")
  expect Viewer(log, tall).press("g9\r\r").shows("has held S on r for ≥9.0s")
  expect Viewer(log, tall).press("").ranking() == ["10.0s 1 a · 1 idle {10 - first_line}.0s"]
}

test "of two silences that are as long, the ranking has the one that began before the log" {
  log = from_rows("0,b,2,request,r,X 5,a,1,grant,q,S 10,a,1,release,r,S", is_late: true)
  expect Viewer(log, tall).press("").ranking() == ["10.0s 1 a · 1 idle ≥5.0s"]
}

test "an earlier lock can close a deadlock" {
  rows = """
    0,b,2,grant,q,X 2,b,2,request,r,X 5,a,1,request,q,S 8,b,2,abort,, 8,a,1,grant,q,S
    9,a,1,release,r,S
    """
  log = from_rows(rows, is_late: true)
  expect Viewer(log, tall).press("").shows("d: 1 deadlock")
  expect ["4.999999", "5", "7.999999", "8"].map(
    time => Viewer(log, tall).press("g{time}\r").shows("DEADLOCK of a, b")
  ) == [false, true, true, false]
  expect Viewer(log, tall).press("").ranking() == ["6.0s 1 a · 1 idle ≥5.0s", "3.0s 1 b · 2"]
  expect not Viewer(from_rows(rows), tall).press("").shows("d: 1 deadlock")
}
