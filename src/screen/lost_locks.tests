// Locks whose releases are missing from the log.
import /src/pages
import /src/samples { from_rows }
import ./viewer { Viewer, home, large, tall }

test "a killed session is blamed only until another is granted its lock" {
  log = from_rows("""
    0,a,1,grant,r,X 10,b,2,request,r,X 20,b,2,grant,r,X 21,b,2,commit,, 30,c,3,grant,r,X
    40,d,4,request,r,X 90,c,3,commit,, 90,d,4,grant,r,X 91,d,4,commit,,
    """)
  expect Viewer(log, tall).press("g15\r").shows("b wants X on r, a holds X")
  later = Viewer(log, tall).press("g50\r")
  expect later.shows("d wants X on r, c holds X") and not later.shows("more")
  page = Viewer(log, tall).press("g50\rkkk\r")
  expect page.shows("Session a at 50.000s") and page.shows("It has no locks or requests.")
  expect later.ranking() == ["50.0s 1 c · 3 idle 1m00s", "10.0s 1 a · 1 idle 20.0s"]
  expect later.shows("!: 1 warning")
  expect pages.warnings(log).lines
    == ["line 4: the release of session a's X on r, granted on line 2, is missing"]
}

test "a lock that the log ends later outlasts a conflicting grant" {
  log = from_rows("""
    0,a,1,grant,r,X 10,b,2,request,r,X 20,b,2,grant,r,X 21,c,3,request,r,X
    22,a,1,{each("commit,,", "rollback,,", "abort,,", "release,r,X")}
    25,b,2,commit,, 25,c,3,grant,r,X
    """)
  screen = Viewer(log, tall).press("g21\r")
  expect screen.shows("c wants X on r, a holds X (+1 more)")
  expect screen.ranking() == ["11.0s 1 a · 1 idle 22.0s", "4.0s 1 b · 2 idle 5.0s"]
  expect log.warnings.is_empty()
}

test "a grant ends each lost lock that it conflicts with, and no other" {
  log = from_rows("""
    0,a,1,grant,r,S 0,a,1,grant,q,X 1,e,5,grant,r,S 10,b,2,request,r,X 20,b,2,grant,r,X
    21,b,2,commit,, 30,c,3,request,q,S 40,c,3,cancel,q,S
    """)
  expect log.warnings.map(warning => "{warning}") == [
    "line 6: the release of session a's S on r, granted on line 2, is missing",
    "line 6: the release of session e's S on r, granted on line 4, is missing",
  ]
  screen = Viewer(log, tall).press("g35\r")
  expect screen.shows("c wants S on q, a holds X")
  expect screen.ranking() == ["20.0s 1 a · 1 idle 40.0s", "10.0s 1 e · 5 idle 19.0s"]
}

test "a killed session is idle only until it last ceased to be charged" {
  (later_wait, row) = each(
    ("", "10.0s 1 a · 1 idle 20.0s"),
    ("30,c,3,request,q,S 40,c,3,cancel,q,S", "20.0s 1 a · 1 idle 40.0s"),
  )
  log = from_rows("""
    0,a,1,grant,r,X 0,a,1,grant,q,X 10,b,2,request,r,X 20,b,2,grant,r,X {later_wait} 91,b,2,commit,,
    """)
  expect Viewer(log, tall).press("").ranking() == [row]
  expect Viewer(log, tall).press("{home}+++").ranking()[0].ends_with(row.last_bytes(10))
}

test "the chain counts all of a killed session's silence" {
  log = from_rows("0,a,1,grant,r,X 0,a,1,grant,q,X 20,b,2,grant,r,X 91,c,3,request,q,S")
  expect Viewer(log, tall).press("").shows("a has been idle in transaction for 1m31s")
}

test "a session that loses no lock is idle for all of its silence" {
  log = from_rows("0,a,1,grant,r,X 10,b,2,request,r,X 20,b,2,cancel,r,X 91,a,1,commit,,")
  expect Viewer(log, tall).press("").ranking() == ["10.0s 1 a · 1 idle 1m31s"]
}

test "a lost lock shortens only its own transaction's idle" {
  log = from_rows("""
    0,a,1,grant,r,X 0,a,2,grant,q,X 10,b,3,request,r,X 20,b,3,grant,r,X 30,c,4,request,q,S
    35,c,4,cancel,q,S 90,b,3,commit,,
    """)
  expect Viewer(log, large).press("").ranking()
    == ["10.0s 1 a · 1 idle 20.0s", "5.0s 1 a · 2 idle 1m30s"]
}
