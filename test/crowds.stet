// Opens pileups that are short as logs, but slow for code that counts the same waits many times.
import ./driver

const crowd = 3000

fn rows_for(count: Size, row: fn(Int) -> Text) -> Text {
  List.filled_by(count, n => row(n)).join("")
}

fn time(second: Int, micros: Int) -> Text { "{second}.{micros.zero_pad(6)}" }

// Each of the writers is on a circle: it waits for a, a for b, and b is queued behind it.
fn deadlock_across_a_queue() {
  rows = "0,a,1,grant,r,X\n0,b,1,grant,q,X\n2,b,1,request,r,X\n3,a,1,request,q,X\n"
    + rows_for(crowd / 2, n => "{time(1, n)},w{n},1,request,r,X\n{time(4, n)},v{n},1,request,r,X\n")
  driver.play(rows, [("", "and {crowd / 2 - 2} more, with {crowd / 2} stuck behind it")])
}

fn timeouts_on_many_rows() {
  rows = rows_for(60_000, n => {
    "0,a,1,grant,r{n},X\n{time(2, n)},w{n % 50},{n},request,r{n},X\n{time(2, n + 10)},w{n % 50},{n},abort,,\n"
  })

  driver.play(rows, [("", "a has been idle in transaction for 2.0s, with 10 stuck behind it")])
}

// Whatever is at the head of a pileup holds a shared lock on r0.
type Head = idler | readers | batch | deadlock
type Shape = writers | readers_behind_a_writer | chain

fn head_rows(head: Head) -> Text {
  "0,a,1,grant,r0,S\n" + match head {
    :idler => ""
    :readers => rows_for(crowd, n => "0,a{n},1,grant,r0,S\n")
    :batch => rows_for(60_000, n => "0,a,1,grant,row{n},X\n0,b,1,request,row{n},X\n0,b,1,abort,,\n")
    :deadlock => "0,w{crowd - 1},1,grant,q,X\n0,a,1,request,q,X\n"
  }
}

// They arrive one at a time, and then give up one at a time.
fn waiter_rows(shape: Shape) -> Text {
  rows_for(crowd, n => {
    resource = if shape is :chain { n } else { 0 }
    kind = if shape is :readers_behind_a_writer and n > 0 { "S" } else { "X" }
    "0,w{n},1,grant,r{n + 1},X\n{time(1, n)},w{n},1,request,r{resource},{kind}\n{time(2, n)},w{n},1,abort,,\n"
  })
}

fn main() {
  deadlock_across_a_queue()
  timeouts_on_many_rows()
  for head in Head.all {
    waiting = if head is :deadlock { crowd + 1 } else { crowd }
    for shape in Shape.all {
      driver.play(head_rows(head) + waiter_rows(shape), [
        ("", " {waiting} waiting"),
        (",", " {waiting - 1} waiting"),
      ])
    }
  }
}
