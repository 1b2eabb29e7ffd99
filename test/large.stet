// Opens a log of a million lines, in which 2,000 sessions pile up behind one idle transaction for
// four minutes while 500 others carry on with short waits of their own. Then it opens
// that log with --late, and without the idle transaction's grant.
import ./driver

fn seconds(ms: Int) -> Text { "{ms / 1000}.{(ms % 1000).zero_pad(3)}" }

fn background_rows() -> Text {
  var rows = ""
  for n in 0..200_000 {
    (holder, waiter, lock) = ("a{n % 250},{n}", "b{n % 250},{n}", "row{n % 1000},X")
    (start, end) = (seconds(n), seconds(n + 1))
    rows.add("{start},{holder},grant,{lock}\n{start},{waiter},request,{lock}\n")
    rows.add("{end},{holder},commit,,\n{end},{waiter},grant,{lock}\n{end},{waiter},commit,,\n")
  }

  rows
}

fn pileup_rows() -> Text {
  var rows = "10,alter,8,request,orders,X\n"
  rows.add("250,idler,7,rollback,,\n250,alter,8,grant,orders,X\n251,alter,8,commit,,\n")
  for n in 1..=2000 {
    rows.add("{seconds(10_000 + n * 100)},{n},{n},request,orders,S\n")
    rows.add("{seconds(251_000 + n)},{n},{n},grant,orders,S\n")
    rows.add("{seconds(252_000 + n)},{n},{n},commit,,\n")
  }

  rows
}

fn main() {
  late_rows = background_rows() + pileup_rows()
  driver.play("0,idler,7,grant,orders,S\n" + late_rows, [
    ("", "idler has been idle in transaction for 3m30s, with 2001 stuck behind it"),
    ("", "77h49m   2001  idler · 7  idle 4m10s"),
    ("g110\r", "with 1001 stuck behind it"),
    ("g250.5\r", "alter is active, with 2000 stuck behind it"),
    ("f", "1 and 1999 others want S on orders, alter holds X"),
    ("g110\r", "1 and 999 others want S on orders, queued behind alter"),
  ])

  // The two seconds that it takes to grant the readers their locks are a spell too.
  driver.play(
    late_rows,
    [
      ("", "78h22m   2001  unknown · orders (suspect: idler · 7)"),
      ("g110\r", "unknown blocker of orders, with 1001 stuck behind it"),
    ],
    is_late: true,
  )
  driver.play(
    late_rows + "250,idler,7,release,orders,S\n",
    [
      ("", "77h49m   2001  idler · 7  idle ≥4m10s"),
      ("g70\r", "idler has been idle in transaction for ≥1m10s, with 601 stuck behind it"),
    ],
    is_late: true,
  )
}
