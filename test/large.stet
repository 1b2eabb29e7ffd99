// Opens a log of a million lines, in which 2,000 sessions pile up behind one idle transaction for
// four minutes while 500 others carry on with short waits of their own. Then it opens
// that log with --late, and without the idle transaction's grant.
import ./driver { rows_for, time }

const millisecond = 1000

fn background_rows() -> Text {
  rows_for(200_000, n => {
    (holder, waiter, lock) = ("a{n % 250},{n}", "b{n % 250},{n}", "row{n % 1000},X")
    (start, end) = (time(0, n * millisecond), time(0, (n + 1) * millisecond))
    "{start},{holder},grant,{lock}\n{start},{waiter},request,{lock}\n"
      + "{end},{holder},commit,,\n{end},{waiter},grant,{lock}\n{end},{waiter},commit,,\n"
  })
}

fn pileup_rows() -> Text {
  readers = rows_for(2000, position => {
    n = position + 1
    "{time(10, n * 100 * millisecond)},{n},{n},request,orders,S\n"
      + "{time(251, n * millisecond)},{n},{n},grant,orders,S\n"
      + "{time(252, n * millisecond)},{n},{n},commit,,\n"
  })

  "10,alter,8,request,orders,X\n250,idler,7,rollback,,\n250,alter,8,grant,orders,X\n"
    + "251,alter,8,commit,,\n{readers}"
}

fn main() {
  late_rows = background_rows() + pileup_rows()
  driver.play("0,idler,7,grant,orders,S\n" + late_rows, [
    ("", "idler has been idle in transaction for 3m30s, with 2001 stuck behind it"),
    ("", "77h49m   2001  idler · 7  idle 4m10s"),
    ("g110\r", "with 1001 stuck behind it"),
    ("g250.5\r", "alter is active, with 2000 stuck behind it"),
    ("f", "1 and 1999 others want S on orders, alter holds X"),
    ("g110\r", "1 and 999 others want S on orders, queued behind alter"),
  ])

  // The two seconds that it takes to grant the readers their locks are a spell too.
  driver.play(
    late_rows,
    [
      ("", "78h22m   2001  unknown · orders (suspect: idler · 7)"),
      ("g110\r", "unknown blocker of orders, with 1001 stuck behind it"),
    ],
    is_late: true,
  )
  driver.play(
    late_rows + "250,idler,7,release,orders,S\n",
    [
      ("", "77h49m   2001  idler · 7  idle ≥4m10s"),
      ("g70\r", "idler has been idle in transaction for ≥1m10s, with 601 stuck behind it"),
    ],
    is_late: true,
  )
}
