// Logs whose lines aren't oldest first.
import /src/pages
import /src/samples { from_rows }
import ./viewer { Viewer, large, tall }

const newest_first_warning = "the log is newest first, and was read backwards"

test "a log that's newest first doesn't blame a transaction that had committed" {
  log = from_rows("""
    21,a,1,commit,, 20,a,1,grant,q,S 9,c,3,grant,r,X 9,b,2,commit,, 2,c,3,request,r,X
    1,b,2,grant,r,S 0,a,1,commit,, 0,a,1,grant,r,S
    """)
  expect Viewer(log, tall).press("g5\r").chain()[1..] == ["-c wants X on r, b holds S"]
  expect Viewer(log, tall).press("").ranking() == ["7.0s 1 b · 2 idle 8.0s"]
  expect pages.warnings(log).lines == ["line 3: {newest_first_warning}"]
}

test "a log that's newest first has its queue reversed, and keeps the file's line numbers" {
  log = from_rows(
    "9,b,2,commit,, 9,b,2,grant,r,X 1,c,3,request,r,X 1,b,2,request,r,X 0,a,1,grant,r,X"
  )
  expect Viewer(log, tall).press("g5\r").chain()[1..]
    == ["-b wants X on r, a holds X", "-c wants X on r, a holds X (+1 more)"]
  expect pages.warnings(log).lines == [
    "line 3: the release of session a's X on r, granted on line 6, is missing",
    "line 4: {newest_first_warning}",
  ]
}

test "a log whose time rises anywhere is only sorted" {
  log = from_rows("1,b,2,request,r,X 1,c,3,request,r,X 0,a,1,grant,r,S 9,a,1,commit,,")
  expect Viewer(log, tall).press("g5\r").chain()[1..]
    == ["-b wants X on r, a holds S", "-c wants X on r, a holds S (+1 more)"]
  expect log.warnings.is_empty()
}

test "a log that's newest first can have an earlier lock, whose warning comes first" {
  log = from_rows(
    """
      62,c,3,grant,r,S 62,b,2,commit,, 60,b,2,grant,r,X 60,a,1,release,r,S 20,c,3,request,r,S
      10,b,2,request,r,X
      """,
    is_late: true,
  )
  screen = Viewer(log, large).press("g30\r")
  expect screen.chain()[0] == "a has been idle in transaction for ≥20.0s, with 2 stuck behind it"
  expect screen.ranking() == ["1m30s 2 a · 1 idle ≥50.0s", "2.0s 1 b · 2 idle 2.0s"]
  expect pages.warnings(log).lines == [
    "line 5: session a releases S on r, which was taken to be held since before the log",
    "line 4: {newest_first_warning}",
  ]
}
