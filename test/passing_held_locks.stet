// Opens logs of each shape in which one table's locks are requested and granted, but never
// released. The locks that aren't in a request's way mustn't slow it down, whether that's for their
// kind or because they're its own session's, and even if they're in another's way later.
import ./driver { postgres, promptly, rows_for, time }

type Workload = compatible | exclusive | some_conflicts

fn Workload.kind(self, n: Int) -> Str {
  match self {
    :exclusive => "AccessExclusive"
    :some_conflicts if n % 100 == 0 => "Share"
    :compatible | :some_conflicts => ["AccessShare", "RowShare", "RowExclusive"][n % 3]
  }
}

// A lock is requested and granted every `gap` microseconds, to each session in turn.
fn rows_with(lock_count: Size, session_count: Int, gap: Int, kind: fn(Int) -> Str) -> Text {
  rows_for(lock_count, n => {
    start = "{time(0, n * gap)},s{n % session_count},{n}"
    "{start},request,orders,{kind(n)}\n{start},grant,orders,{kind(n)}\n"
  })
}

fn a_million_lines_of_readers() {
  rows = rows_with(500_000, session_count: 200, gap: 1000, _ => "AccessShare")
  steps: [(Str, Str)] = [
    ("", "Nobody was kept waiting."),
    ("!", "0 warnings"),
    ("\r", "Nobody was kept waiting."),
  ]
  driver.play(rows, steps, kinds: postgres, patience: promptly)
}

fn with_and_without_a_writer(workload: Workload, session_count: Int) {
  rows = rows_with(200_000, session_count, gap: 1, n => workload.kind(n))
  writer = "1,w,1,request,orders,AccessExclusive\n6,w,1,grant,orders,AccessExclusive\n"
  driver.play(
    rows,
    [("", "Nobody was kept waiting.")],
    is_late: true,
    kinds: postgres,
    patience: promptly,
  )
  driver.play(
    rows + writer,
    [("", "w wants AccessExclusive on orders")],
    kinds: postgres,
    patience: promptly,
  )
}

fn main() {
  a_million_lines_of_readers()
  for workload in Workload.all {
    for session_count in [1, 2, 200] { with_and_without_a_writer(workload, session_count) }
  }
}
