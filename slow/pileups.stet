// Opens a crowd of each shape behind each kind of head. AGENTS.md says how to run it.
import /test/driver { rows_for, time }

const crowd = 3000

// Whatever is at the head of a pileup holds a shared lock on r0. The last two need --late.
type Head = idler | readers | batch | deadlock | earlier | unknown
type Shape = writers | readers_behind_a_writer | chain

fn head_rows(head: Head) -> Text {
  "0,a,1,grant,r0,S\n" + match head {
    :earlier => return "3,a,1,release,r0,S\n"
    :unknown => return "0,z,1,request,r0,X\n3,z,1,abort,,\n"
    :idler => ""
    :readers => rows_for(crowd, n => "0,a{n},1,grant,r0,S\n")
    :batch => rows_for(60_000, n => "0,a,1,grant,row{n},X\n0,b,1,request,row{n},X\n0,b,1,abort,,\n")
    :deadlock => "0,w{crowd - 1},1,grant,q,X\n0,a,1,request,q,X\n"
  }
}

// They arrive one at a time, and then give up in a scattered order.
fn waiter_rows(shape: Shape) -> Text {
  rows_for(crowd, n => {
    resource = if shape is :chain { n } else { 0 }
    kind = if shape is :readers_behind_a_writer and n > 0 { "S" } else { "X" }
    "0,w{n},1,grant,r{n + 1},X\n{time(1, n)},w{n},1,request,r{resource},{kind}\n{time(2, n * 1237 % crowd)},w{n},1,abort,,\n"
  })
}

fn main() {
  for head in Head.all {
    waiting = if head is :deadlock | :unknown { crowd + 1 } else { crowd }
    for shape in Shape.all {
      driver.play(
        head_rows(head) + waiter_rows(shape),
        [
          ("", " {waiting} waiting"),
          (",", " {waiting - 1} waiting"),
          ("f", ", folded"),
          (".", " {waiting} waiting"),
        ],
        is_late: head is :earlier | :unknown,
      )
    }
  }
}
