// A small database that runs random transactions and writes a log. The model works out waits from a
// log as the program does, but this has real queues, and so knows who was really waiting for whom.
import random
import ./model { Line, World, kind_count }

// Where an upgrade joins a queue. The last is just ahead of the first request that its session
// blocks.
pub type Policy = back | front | before_blocked

pub data Request {
  line: Line,
  granted_at: Int? = none,
  left_at: Int? = none,    // It was granted or given up.
  passed: List<Int> = [],  // the conflicting requests that it was put ahead of
  ended_at: Int? = none,
  is_killed: Bool = false,  // Its end isn't in the log.
}

// These are positions in `requests`.
pub data TrueWait { at: Int, waiter: Int, blocker: Int }

pub data Database {
  world: World,
  requests: List<Request> = [],
  waits: List<TrueWait> = [],
  held: List<Int> = [],
  queue: List<Int> = [],
}

pub const run_time = 40

// Each session runs up to `name_count` transactions at once.
pub fn run(seed: u64, policy: Policy, name_count: Int = 1, has_kills: Bool = false) -> Database {
  var rng = random.new(seed)

  // k0 is shared, k2 is exclusive, and k1 is somewhere between them.
  is_mixed = rng.below(2) == 0
  conflicts: List<Bool> = [
    false,
    is_mixed,
    true,
    is_mixed,
    rng.below(2) == 0,
    true,
    true,
    true,
    true,
  ]
  var database = Database { world: World { lines: [], conflicts } }
  resource_count = 1 + rng.below(2)

  // A session that's killed comes back with new names for its transactions.
  var kill_counts = List.filled(model.sessions.size, 0)
  for at in 0..run_time {
    session = rng.below(model.sessions.size)
    line = Line {
      at,
      session,
      transaction: kill_counts[session] * name_count + rng.below(name_count),
      event: "request",
      resource: rng.below(resource_count),
      kind: if at < 4 { 0 } else { rng.below(kind_count) },
    }

    if rng.below(4) == 0 {
      is_killed = has_kills and rng.below(2) == 0
      database.finish(Line { ..line, event: "commit" }, is_killed)
      if is_killed { kill_counts[session] += 1 }
    } else {
      database.request(line, policy)
    }

    database.serve(at)
  }

  database
}

pub fn Database.clash(self, a: Int, b: Int) -> Bool {
  (one, other) = (@requests[a].line, @requests[b].line)
  one.session != other.session
    and one.resource == other.resource
    and @world.conflicts[one.kind * kind_count + other.kind]
}

fn Database.finish(edit self, line: Line, is_killed: Bool) {
  if not is_killed { @world.lines.push(line) }
  for edit request in @requests {
    if not request.line.has_owner_of(line) or request.ended_at is not none { continue }
    request.left_at = request.left_at else line.at
    request.ended_at = line.at
    request.is_killed = is_killed
  }

  @held = @held.filter(id => @requests[id].ended_at is none)
  @queue = @queue.filter(id => @requests[id].ended_at is none)
}

fn Database.request(edit self, line: Line, policy: Policy) {
  own = @held.filter(
    id => @requests[id].line.session == line.session
      and @requests[id].line.resource == line.resource
  )
  if own.any(id => Line { ..@requests[id].line, at: line.at } == line) { return }
  if @queue.any(id => @requests[id].line.session == line.session) { return }
  place = match policy {
    :front if not own.is_empty() => 0
    :before_blocked => @queue.find_where(id => own.any(lock => @clash(id, lock))) else @queue.size
    else => @queue.size
  }

  added = @requests.size
  @world.lines.push(line)
  @requests.push(Request { line })
  @requests[added].passed = @queue[place..].filter(id => @clash(id, added))
  @queue.insert(place, added)
}

// Grants each request that has nothing in its way, and records what's in the way of the others.
fn Database.serve(edit self, at: Int) {
  for waiter in replace(edit @queue, []) {
    blockers = (@held + @queue).filter(id => @clash(waiter, id))
    if blockers.is_empty() {
      @world.lines.push(Line { ..@requests[waiter].line, at, event: "grant" })
      @requests[waiter].granted_at = at
      @requests[waiter].left_at = at
      @held.push(waiter)
    } else {
      @waits += blockers.map(blocker => TrueWait { at, waiter, blocker })
      @queue.push(waiter)
    }
  }
}

// Whether the log shows one request being granted while the other still waits.
pub fn Database.is_seen_ahead(self, first: Int, second: Int) -> Bool {
  @requests[first].granted_at is some(at) and at < (@requests[second].left_at else run_time)
}

// It was put ahead of others, and the log has no sign of that.
pub fn Database.is_unseen_jump(self, id: Int) -> Bool {
  passed = @requests[id].passed
  not passed.is_empty() and not passed.any(other => @is_seen_ahead(id, other))
}

// The log from this time on, with a second for each tick, to be read with --late. If it
// `has_releases`, each commit is followed by the releases of its locks.
pub fn Database.late_log(self, start: Int, has_releases: Bool) -> World? {
  var lines = List<Line>()
  for line in @world.lines.filter(line => line.at >= start) {
    lines.push(line)
    if not has_releases or line.event != "commit" { continue }
    for request in @requests {
      if request.granted_at is not none and request.ended_at == some(line.at) {
        lines.push(Line { ..request.line, at: line.at, event: "release" })
      }
    }
  }

  if lines.is_empty() { return none }
  World { ..@world, lines, tick: 1_000_000, is_late: true }
}

// Without its transaction, whose number depends on where the log begins.
pub fn Request.name(self) -> Text { "s{@line.session} r{@line.resource} k{@line.kind}" }
