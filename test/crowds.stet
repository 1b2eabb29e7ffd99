// Opens pileups that are short as logs, but slow for code that counts the same waits many times.
import ./driver { postgres, promptly, rows_for, time }

const crowd = 3000

// Each of the writers is on a circle: it waits for a, a for b, and b is queued behind it.
fn deadlock_across_a_queue() {
  rows = "0,a,1,grant,r,X\n0,b,1,grant,q,X\n2,b,1,request,r,X\n3,a,1,request,q,X\n"
    + rows_for(crowd / 2, n => "{time(1, n)},w{n},1,request,r,X\n{time(4, n)},v{n},1,request,r,X\n")
  driver.play(rows, [("", "and {crowd / 2 - 2} more, with {crowd / 2} stuck behind it")])
}

fn timeouts_on_many_rows() {
  rows = rows_for(60_000, n => {
    "0,a,1,grant,r{n},X\n{time(2, n)},w{n % 50},{n},request,r{n},X\n{time(2, n + 10)},w{n % 50},{n},abort,,\n"
  })

  driver.play(rows, [("", "a has been idle in transaction for 2.0s, with 10 stuck behind it")])
}

// None of the readers blocks another, and all wait directly for the unknown blocker.
fn readers_behind_an_unseen_writer() {
  rows = rows_for(crowd, n => "{time(1, n)},w{n},1,request,r,S\n{time(6, n)},w{n},1,grant,r,S\n")
    + "5,a,1,grant,r,X\n6,a,1,commit,,\n"
  driver.play(rows, [("", "unknown blocker of r, with {crowd} stuck behind it")], is_late: true)
}

fn readers_folded_into_one_row() {
  rows = "0,a,1,grant,r,S\n1,b,2,request,r,X\n" + rows_for(crowd, n => "2,s{n + 1},1,request,r,S\n")
  driver.play(rows, [
    ("", " 1-6 of {crowd + 2} "),
    ("f", "└ s1 and {crowd - 1} others want S on r, queued behind b"),
    ("", "─ Chain of waits at the cursor, folded {"─".repeat(41)}"),  // with no position
    ("f", " 1-6 of {crowd + 2} "),
  ])
}

// 5,000 requests in 200 seconds, of which none is granted.
fn queue_of(kind: fn(Int) -> Str) -> Text {
  rows_for(5000, n => "{time(0, n * 40_000)},s{n},1,request,orders,{kind(n)}\n")
    + "240,a,1,commit,,\n"
}

// Nothing in the log is in the way of the first half, so each of those is a head.
fn log_that_begins_in_a_freeze() {
  rows = queue_of(n => if n == 2500 { "AccessExclusive" } else { "AccessShare" })
  steps: [(Str, Str)] = [
    ("", " 5000 waiting"),
    ("", " 1-2 of 2500 "),
    ("", "62h30m   2500  s0 · 1"),
  ]
  driver.play(rows, steps, kinds: postgres, patience: promptly)
}

fn two_kinds_by_turns() {
  rows = "0,a,1,grant,orders,Share\n0,b,1,request,orders,AccessExclusive\n"
    + queue_of(n => if n % 2 == 0 { "AccessShare" } else { "RowExclusive" })
  driver.play(
    rows,
    [("", "194h32m   5001  a · 1  idle 4m00s")],
    kinds: postgres,
    patience: promptly,
  )
}

fn main() {
  deadlock_across_a_queue()
  timeouts_on_many_rows()
  readers_behind_an_unseen_writer()
  readers_folded_into_one_row()
  log_that_begins_in_a_freeze()
  two_kinds_by_turns()
}
