// Logs that can mislead, as README.md says under "Limits".
import /src/samples { from_rows }
import ./viewer { Viewer, large }

test "a lock ends at its commit, even if its release comes much later" {
  (is_late, row) = each((false, "3m56s 1 b · 2"), (true, "7m53s 2 unknown · r"))
  rows = """
    0,a,1,grant,r,X 1,a,1,commit,, 3,b,2,request,r,X 4,c,3,request,r,S 240,a,1,release,r,X
    240,b,2,grant,r,X
    """
  screen = Viewer(from_rows(rows, is_late), large).press("")
  expect screen.ranking() == [row] and not screen.shows("warning")
}

test "two conflicting holders get no warning if the log ends both locks" {
  log = from_rows("0,a,1,grant,r,X 5,b,2,grant,r,X 6,c,3,request,r,X 8,b,2,commit,, 9,a,1,commit,,")
  screen = Viewer(log, large).press("")
  expect screen.shows("c wants X on r, a holds X (+1 more)") and not screen.shows("warning")
}

// b gave up its request before it took q, but the log doesn't have that.
test "a request whose end is missing gets no warning, and can show a false deadlock" {
  log = from_rows("""
    0,a,1,grant,r,X 1,b,2,request,r,X 2,b,3,grant,q,X 3,a,1,request,q,X 5,b,3,commit,,
    5,a,1,grant,q,X 6,a,1,commit,,
    """)
  screen = Viewer(log, large).press("g4\r")
  expect screen.shows("DEADLOCK") and not screen.shows("warning")
}

test "the worst pileup has the most waiters, however briefly they wait" {
  log = from_rows("""
    0,a,1,grant,r,X 0,b,2,request,r,S 240,b,2,abort,, 300,c,3,request,r,S 300,d,4,request,r,S
    300.001,a,1,commit,, 300.001,c,3,grant,r,S 300.001,d,4,grant,r,S
    """)
  expect Viewer(log, large).press("").cursor() == "300.000s"
}

test "a busy session hides its idle transaction" {
  log = from_rows("0,a,1,grant,r,X 0,b,2,request,r,X 0.9,a,3,commit,, 1.8,a,4,commit,,")
  screen = Viewer(log, large).press("g1.5\r")
  expect screen.chain()[0] == "a is active, with 1 stuck behind it"
  expect screen.ranking() == ["1.8s 1 a · 1"]
}
