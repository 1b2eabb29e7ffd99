// Small logs for tests, with shared locks (S) and exclusive ones (X).
import random
import ./chain
import ./clock { Instant }
import ./conflicts
import ./history { History }
import ./lock_log
import ./model { World }
import ./outline
import ./timeline
import ./wording

const shared_and_exclusive = ",S,X\nS,-,X\nX,X,X"

pub fn from_csv(rows: Str, conflict_table: Str, is_late: Bool = false) -> History {
  kinds = conflicts.parse(conflict_table)
  history.build(
    lock_log.parse("time,session,transaction,event,resource,kind\n{rows}", kinds),
    kinds,
    is_late,
  )
}

pub fn from_world(world: World) -> History {
  from_csv(world.log_rows(), world.conflict_table(), world.is_late)
}

// The rows are CSV, with a space or a line break after each.
pub fn from_rows(rows: Str, is_late: Bool = false) -> History {
  from_csv(rows.words().list().join("\n"), shared_and_exclusive, is_late)
}

// a reads and goes idle, b queues behind it, and the readers c and d are stuck behind b.
pub const pileup = """
  0,a,ta,grant,orders,S 10,b,tb,request,orders,X 20,c,tc,request,orders,S 30,d,td,request,orders,S
  60,a,ta,commit,, 60,b,tb,grant,orders,X 70,b,tb,release,orders,X 70,c,tc,grant,orders,S
  70,d,td,grant,orders,S 80,c,tc,commit,, 80,d,td,commit,,
  """

// d, c and b all wait for r from 4s to 8s. e came among them, and waits for q.
pub const three_readers = """
  0,a,1,grant,r,X 0,a,1,grant,q,X 1,d,4,request,r,S 2,e,5,request,q,S 3,c,3,request,r,S
  4,b,2,request,r,S 8,d,4,cancel,r,S 10,a,1,commit,,
  """

// The log begins while a holds r, and has its release.
pub const late_release = """
  0,e,5,grant,q,S 10,b,2,request,r,X 20,c,3,request,r,S 60,a,1,release,r,S 60,b,2,grant,r,X
  62,b,2,commit,, 62,c,3,grant,r,S
  """

// A random log from 0s to 4s. Unlike the model's, it has many readers that wait for the same lock.
pub fn crowd(seed: u64) -> History {
  var rng = random.new(seed), rows = "0,z,1,commit,, 4,z,1,commit,,"
  (session_count, resource_count) = (6 + rng.below(18), 1 + rng.below(4))
  for _ in 0..=resource_count {
    kind = if rng.below(4) == 0 { "S" } else { "X" }
    rows.add(" 0,s{rng.below(session_count)},1,grant,r{rng.below(resource_count)},{kind}")
  }

  for _ in 0..session_count {
    kind = if rng.below(8) == 0 { "X" } else { "S" }
    lock = "r{rng.below(resource_count)},{kind}"
    rows.add(" {rng.below(4)},s{rng.below(session_count)},1,request,{lock}")
  }

  from_rows("{rows} 3,s{rng.below(session_count)},1,abort,,", is_late: rng.below(2) == 0)
}

// A lock's name, as the model writes it.
pub fn lock_name(log: History, lock: history.Lock) -> Text {
  owner = transaction_name(log, lock.transaction)
  "{owner} {log.resources[lock.resource]} {log.kinds.names[lock.kind]}"
}

// a and b wait for each other from 4s until b is rolled back at 5s. c is only stuck behind them.
pub const deadlock = """
  0,a,ta,grant,left,X 0,a,ta,grant,spare,X 1,b,tb,grant,right,X 2,c,tc,request,spare,S
  3,a,ta,request,right,X 4,b,tb,request,left,X 5,b,tb,rollback,, 5,a,ta,grant,right,X
  8,a,ta,commit,, 8,c,tc,grant,spare,S
  """

// The deadlock at 2s is broken at once.
pub const brief_deadlock = """
  0,a,ta,grant,r,X 0,b,tb,grant,q,X 1,a,ta,request,q,X 2,b,tb,request,r,X 2,b,tb,abort,,
  2,a,ta,grant,q,X 3,a,ta,commit,,
  """

pub fn session_names(log: History, sessions: [history.SessionId]) -> Text {
  sessions.map(session => log.sessions[session].name).join(" ")
}

pub fn transaction_name(log: History, id: history.TransactionId) -> Text {
  transaction = log.transactions[id]
  "{log.sessions[transaction.session].name} {transaction.name}"
}

pub fn text_of(line: wording.Line) -> Text {
  line.gutter.text + line.body().map(run => run.text).join("") + line.note
}

pub fn drawn(log: History, rows: [chain.Row], at: Instant) -> List<Text> {
  outline.lay_out(log, rows, false).map(shown => text_of(wording.chain_row(log, rows, shown, at)))
}

pub fn session_of(row: chain.Row) -> history.SessionId {
  :session(session) = row.party else panic("it's a session's row")
  session
}

// As the model writes it.
pub fn cause_name(log: History, cause: timeline.Cause) -> Text {
  match cause {
    :transaction(id) => transaction_name(log, id)
    :unknown(resource) => "unknown {log.resources[resource]}"
  }
}

// As the simulated database writes it.
pub fn request_name(log: History, lock: history.Lock) -> Text {
  "{log.sessions[lock.session].name} {log.resources[lock.resource]} {log.kinds.names[lock.kind]}"
}
