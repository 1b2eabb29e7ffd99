// Opens logs of each shape in which one table's locks are requested and granted, but never
// released. The locks that aren't in a request's way mustn't slow it down, whether that's for their
// kind or because they're its own session's, and even if they're in another's way later.
import ./driver { rows_for, time }

const lock_count = 200_000

type Workload = compatible | exclusive | some_conflicts

fn Workload.kind(self, n: Int) -> Str {
  match self {
    :exclusive => "AccessExclusive"
    :some_conflicts if n % 100 == 0 => "Share"
    :compatible | :some_conflicts => ["AccessShare", "RowShare", "RowExclusive"][n % 3]
  }
}

fn main() {
  for workload in Workload.all {
    for session_count in [1, 2, 200] {
      rows = rows_for(lock_count, n => {
        start = "{time(0, n)},s{n % session_count},{n}"
        lock = "orders,{workload.kind(n)}"
        "{start},request,{lock}\n{start},grant,{lock}\n"
      })

      writer = "1,w,1,request,orders,AccessExclusive\n6,w,1,grant,orders,AccessExclusive\n"
      driver.play_promptly(rows, [("", "Nobody was kept waiting.")], is_late: true)
      driver.play_promptly(rows + writer, [("", "w wants AccessExclusive on orders")])
    }
  }
}
