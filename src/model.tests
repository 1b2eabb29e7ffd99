// Random logs, and a slow model of what they mean. The model plays a log from its first line with a
// plain list for a lock table, and calls none of the program's code.
import random

pub data Line { at: Int, session: Int, transaction: Int, event: Text, resource: Int, kind: Int }

// Each unit of the model's time is written as `tick` microseconds.
pub data World {
  lines: List<Line>,
  conflicts: List<Bool>,
  tick: Int = 1,
  is_late: Bool = false,
  is_written_backwards: Bool = false,
  earlier_releases: List<Int> = [],  // the positions of those that show an earlier lock
  spells: List<Spell> = [],          // those of a second or more
}

// `last` is the last instant that's in it.
pub data Spell { resource: Int, first: Int, last: Int }

pub const sessions: [Int] = [0, 1, 2, 3, 4, 5, 6]
pub const kind_count = 3
pub const resources: [Int] = [0, 1, 2, 3]

const events: [Str] = [
  "request", "request", "request", "grant", "grant", "release", "cancel", "commit",
]

// Times are small numbers. The lines needn't make sense, and the table needn't be symmetric.
pub fn World.new(seed: u64, tick: Int = 1) -> World {
  var rng = random.new(seed), lines = List<Line>(), at = 0
  session_count = 2 + rng.below(sessions.size - 1)
  resource_count = 1 + rng.below(resources.size)
  for _ in 0..=rng.below(45) {
    at += rng.below(3)
    event = events[rng.below(events.size)]
    if not lines.is_empty() and event != "request" and rng.below(3) > 0 {
      lines.push(Line { ..lines[rng.below(lines.size)], at, event })
      continue
    }

    lines.push(Line {
      at,
      session: rng.below(session_count),
      transaction: rng.below(5) / 4,
      event,
      resource: rng.below(resource_count),
      kind: rng.below(kind_count),
    })
  }

  World { lines, conflicts: List.filled_by(kind_count * kind_count, _ => rng.below(3) > 0), tick }
}

// The same log, as it's read with --late.
pub fn World.late(self) -> World {
  var world = World { ..self, is_late: true }
  for number in 0..@lines.size {
    if world.shows_earlier_lock(number) { world.earlier_releases.push(number) }
  }

  world.spells = world.find_spells()
  world
}

// A log as it's read without --late, and then the same log with its start cut off, read with it.
pub fn each_world(seed: u64, tick: Int = 1) -> World {
  whole = World(seed, tick)
  if each(true, false) { return whole }
  World { ..whole, lines: copy whole.lines[whole.lines.size / 4..] }.late()
}

fn World.shows_earlier_lock(self, number: Int) -> Bool {
  (release, before) = (@lines[number], @lines[..number])
  is_mentioned = before.any(
    line => line.event != "commit"
      and (line.session, line.resource, line.kind)
        == (release.session, release.resource, release.kind)
  )
  commit = before.first_where(line => line.event == "commit" and line.has_owner_of(release))
  end = commit?.at else release.at
  rivals = @lines.filter(line => line.event == "grant" and line.at < end)
    + @earlier_releases.map(shown => @lines[shown])
  release.event == "release"
    and not is_mentioned
    and not @transaction_at(number).contains("#")
    and not rivals.any(rival => @clash(rival, release) or @clash(release, rival))
}

pub fn World.end(self) -> Int { @lines[@lines.size - 1].at }

pub fn World.log_rows(self) -> Text {
  rows = @lines.map(
    line => "{seconds(line.at * @tick)},s{line.session},t{line.transaction},{line.event},r{line.resource},k{line.kind}"
  )
  (if @is_written_backwards { rows.reversed() } else { rows }).join("\n")
}

// Where the line at this position is in the file, which has a header.
fn World.file_line(self, number: Int) -> Int {
  if @is_written_backwards { @lines.size + 1 - number } else { number + 2 }
}

pub fn seconds(micros: Int) -> Text { "{micros / 1_000_000}.{(micros % 1_000_000).zero_pad(6)}" }

pub fn World.conflict_table(self) -> Text {
  var text = ",k0,k1,k2"
  for cell, is_conflict in @conflicts {
    if cell % kind_count == 0 { text.add("\nk{cell / kind_count}") }
    text.add(if is_conflict { ",X" } else { ",-" })
  }

  text
}

// `number` is the position of the line that asked for it. It has been queued, or held, `since`
// then, which is the time of the line at `since_number`. An earlier lock has negative numbers.
pub data Ticket {
  number: Int,
  line: Line,
  transaction: Text,
  is_held: Bool,
  is_upgrade: Bool,
  since: Int,
  since_number: Int,
}

pub fn Ticket.owner(self) -> Text { "s{@line.session} {@transaction}" }
pub fn Ticket.lock_name(self) -> Text { "{@owner()} r{@line.resource} k{@line.kind}" }

// A line doesn't say which of the transactions with that name it means.
fn Line.lock_name(self) -> Text { "s{@session} t{@transaction} r{@resource} k{@kind}" }

// What the transaction of the line at this position is called on the screen.
fn World.transaction_at(self, number: Int) -> Text {
  line = @lines[number]
  var count = 1, previous: Str = ""
  for earlier in @lines[..number + 1] {
    if not earlier.has_owner_of(line) or earlier.event is "release" | "cancel" { continue }
    if previous == "commit" and earlier.event != "commit" { count += 1 }
    previous = earlier.event
  }

  if count == 1 { "t{line.transaction}" } else { "t{line.transaction} #{count}" }
}

fn World.owners(self) -> List<Text> {
  List.filled_by(@lines.size, number => "s{@lines[number].session} {@transaction_at(number)}")
}

// The lock table at an instant. Nothing is known from before the log.
pub fn World.tickets_at(self, at: Int) -> List<Ticket> {
  if at < @lines[0].at { [] } else { @tickets(@lines_until(at)) }
}

pub fn World.lines_until(self, at: Int) -> Int { @lines.count(line => line.at <= at) }

// The lock table after so many lines, with the oldest request first.
pub fn World.tickets(self, line_count: Int) -> List<Ticket> {
  var tickets = List<Ticket>()
  for release in @earlier_releases {
    (line, number) = (@lines[release], release - @lines.size)
    tickets.push(Ticket {
      number,
      line,
      transaction: @transaction_at(release),
      is_held: true,
      is_upgrade: tickets.any(ticket => ticket.is_held_by_session_of(line)),
      since: @lines[0].at,
      since_number: number,
    })
  }

  for number, line in @lines[..line_count] {
    if line.event == "commit" {
      tickets.retain(ticket => not ticket.line.has_owner_of(line))
      continue
    }

    found = tickets.find_where(ticket => ticket.is_beside(line) and ticket.line.kind == line.kind)
    is_new_grant = line.event == "grant" and not (found is some(at) and tickets[at].is_held)
    if found is some(at) {
      if is_new_grant {
        tickets[at].is_held = true
        tickets[at].since = line.at
        tickets[at].since_number = number
      }

      if line.event == "release" or (line.event == "cancel" and not tickets[at].is_held) {
        tickets.remove(at)
      }
    } else if line.event is "request" | "grant" {
      is_upgrade = tickets.any(ticket => ticket.is_held_by_session_of(line))
      tickets.push(Ticket {
        number,
        line,
        transaction: @transaction_at(number),
        is_held: line.event == "grant",
        is_upgrade,
        since: line.at,
        since_number: number,
      })
    }

    if is_new_grant { tickets.retain(ticket => not @is_shown_lost(ticket, number)) }
  }

  tickets
}

// The grant at this position would have had to wait for the lock, which no later line ends.
fn World.is_shown_lost(self, ticket: Ticket, grant: Int) -> Bool {
  ticket.is_held
    and @clash(ticket.line, @lines[grant])
    and not @lines[grant..].any(later => match later.event {
      "commit" => later.has_owner_of(ticket.line)
      "release" => ticket.is_beside(later) and later.kind == ticket.line.kind
      else => false
    })
}

// There's one for each lock that a grant ends. There's also one for each release or cancel that
// ends nothing, unless a commit was the last to end that lock, and one for each earlier lock.
// The last says that the log is newest first.
pub fn World.warnings(self) -> List<Text> {
  var warnings = List<Text>(), ended_by = Map<Text, Text>()
  for number, line in @lines {
    place = "line {@file_line(number)}"
    (before, after) = (@tickets(number), @tickets(number + 1))
    ended = before.filter(ticket => not after.any(kept => kept.number == ticket.number))
    for ticket in ended.sorted_by(ticket => ticket.since_number) {
      ended_by[ticket.line.lock_name()] = line.event
      if line.event == "grant" { warnings.push("{place}: {@lost_warning(ticket)}") }
    }

    if @earlier_releases.has(number) {
      warnings.push("{place}: {line.earlier_warning()}")
      continue
    }

    if line.event is not "release" | "cancel" or not ended.is_empty() { continue }
    is_held = before.any(ticket => ticket.line.lock_name() == line.lock_name())
    if is_held or ended_by.get(line.lock_name()) != some("commit") {
      warnings.push("{place}: {line.stray_warning(@transaction_at(number))}")
    }
  }

  if @is_written_backwards and @lines.find_last_where(line => line.at < @end()) is some(fall) {
    warnings.push("line {@file_line(fall)}: the log is newest first, and was read backwards")
  }

  warnings
}

fn World.lost_warning(self, ticket: Ticket) -> Text {
  lock = "session s{ticket.line.session}'s k{ticket.line.kind} on r{ticket.line.resource}"
  "the release of {lock}, granted on line {@file_line(ticket.since_number)}, is missing"
}

fn Line.earlier_warning(self) -> Text {
  lock = "k{@kind} on r{@resource}"
  "session s{@session} releases {lock}, which was taken to be held since before the log"
}

fn Line.stray_warning(self, transaction: Str) -> Text {
  reason = if @event == "release" { "doesn't hold it" } else { "isn't waiting for it" }
  "session s{@session} {@event}s k{@kind} on r{@resource}, but transaction {transaction} {reason}"
}

pub fn Line.has_owner_of(self, other: Line) -> Bool {
  @session == other.session and @transaction == other.transaction
}

fn Ticket.is_held_by_session_of(self, line: Line) -> Bool {
  @is_held and @line.session == line.session and @line.resource == line.resource
}

fn Ticket.is_beside(self, line: Line) -> Bool {
  @line.has_owner_of(line) and @line.resource == line.resource
}

fn World.clash(self, other: Line, waiter: Line) -> Bool {
  other.session != waiter.session
    and other.resource == waiter.resource
    and @conflicts[waiter.kind * kind_count + other.kind]
}

pub fn World.blocks(self, other: Ticket, waiter: Ticket) -> Bool {
  if waiter.is_held or not @clash(other.line, waiter.line) { return false }
  if other.is_held { return true }
  later = if other.number < waiter.number { waiter } else { other }
  if not @jumps_queue(later) { return other.number < waiter.number }
  @left_waiting_by(other).any(ticket => ticket.number == waiter.number)
}

fn World.jumps_queue(self, request: Ticket) -> Bool {
  request.is_upgrade
    and @left_waiting_by(request)
      .any(other => other.number < request.number and @clash(other.line, request.line))
}

// The requests that are still queued when this one is granted, if it ever is.
fn World.left_waiting_by(self, request: Ticket) -> List<Ticket> {
  for line_count in request.number..=@lines.size {
    later = @tickets(line_count)
    if later.any(ticket => ticket.number == request.number and ticket.is_held) {
      return later.filter(ticket => not ticket.is_held)
    }
  }

  []
}

fn World.unblocked(self, tickets: [Ticket]) -> List<Ticket> {
  tickets.filter(
    request => not request.is_held and not tickets.any(other => @blocks(other, request))
  )
}

fn World.find_spells(self) -> List<Spell> {
  var spells = List<Spell>()
  for at in 0..=@end() {
    for resource in Set.of(@unblocked(@tickets_at(at)).map(request => request.line.resource)) {
      match spells.find_where(spell => spell.resource == resource and spell.last == at - 1) {
        some(going_on) => spells[going_on].last = at
        none => spells.push(Spell { resource, first: at, last: at })
      }
    }
  }

  spells.filter(spell => (min(spell.last + 1, @end()) - spell.first) * @tick >= 1_000_000)
}

// The requests that wait directly for their resource's unknown blocker.
pub fn World.unknown_waits(self, tickets: [Ticket], at: Int) -> List<Ticket> {
  if @spells.is_empty() { return [] }
  @unblocked(tickets).filter(request => {
    @spells.any(
      spell => spell.resource == request.line.resource and spell.first <= at <= spell.last
    )
  })
}

fn World.suspect_of(self, spell: Spell) -> Text? {
  end = spell.last + 1
  if not @lines.any(
    line => (line.at, line.resource) == (end, spell.resource) and line.event == "grant"
  ) {
    return none
  }

  owners = @owners()
  numbers = List.filled_by(@lines.size, number => number)
  askers = numbers.filter(n => @lines[n].event is "request" | "grant").map(n => owners[n])
  owners[
    try numbers.last_where(
      n => 0 <= (end - @lines[n].at) * @tick < 1_000_000 and not askers.has(owners[n])
    )
  ]
}

// What ends an unknown blocker's row, for the instants `from..to`.
pub fn World.suspect_note(self, name: Str, from: Int, to: Int) -> Text {
  suspects = @spells
    .filter(
      spell => name == "unknown r{spell.resource}" and spell.first < to and from <= spell.last
    )
    .filter_map(spell => @suspect_of(spell))
  " (suspect: {(suspects.last() else return "").replace(" t", " · t")})"
}

pub fn World.stuck_behind_unknown(self, resource: Int, at: Int) -> Int {
  if not @spells.any(spell => spell.resource == resource) { return 0 }
  tickets = @tickets_at(at)
  direct = @unknown_waits(tickets, at).filter(request => request.line.resource == resource)
  pairs = @waiting_pairs(tickets)
  sessions.count(
    session => direct.any(
      request => request.line.session == session or pairs.has((session, request.line.session))
    )
  )
}

// Each pair of sessions in which the first waits for the second, directly or not.
pub fn World.waiting_pairs(self, tickets: [Ticket]) -> Set<(Int, Int)> {
  var pairs = Set<(Int, Int)>()
  for waiter in tickets {
    for other in tickets {
      if @blocks(other, waiter) { pairs.add((waiter.line.session, other.line.session)) }
    }
  }

  for via in sessions {
    for from in sessions {
      for to in sessions {
        if pairs.has((from, via)) and pairs.has((via, to)) { pairs.add((from, to)) }
      }
    }
  }

  pairs
}

// The names of each deadlock's sessions after so many lines.
pub fn World.deadlocks(self, line_count: Int) -> List<Text> { @circles(@tickets(line_count)) }

fn World.circles(self, tickets: [Ticket]) -> List<Text> {
  pairs = @waiting_pairs(tickets)
  var groups = List<Text>()
  for session in sessions {
    members = sessions.filter(other => pairs.has((session, other)) and pairs.has((other, session)))
    if not members.is_empty() {
      groups.push_unique(members.map(member => "s{member}").join(" "))
    }
  }

  groups
}

// The time and the members of each deadlock that a line closes or adds a session to.
pub fn World.new_deadlocks(self) -> List<(Int, Text)> {
  var found = List<(Int, Text)>()
  for position, line in @lines {
    // The locks that a grant shows to be lost had gone before it.
    after = @tickets(position + 1).map(ticket => ticket.number)
    before = @circles(
      @tickets(position).filter(ticket => line.event != "grant" or after.has(ticket.number))
    )
    for members in @deadlocks(position + 1) {
      is_old = before.any(earlier => members.words().all(member => earlier.contains(member)))
      if not is_old { found.push((line.at, members)) }
    }
  }

  found
}

// For each transaction or unknown blocker at the head of a chain, how many other sessions are
// waiting because of it.
pub fn World.charges(self, at: Int) -> Map<Text, Int> {
  tickets = @tickets_at(at)
  pairs = @waiting_pairs(tickets)
  unknown_waits = @unknown_waits(tickets, at)
  var victims = Set<(Text, Int)>()
  for cause in tickets {
    own = cause.line.session
    is_blocked =
      pairs.any(pair => pair.0 == own) or unknown_waits.any(request => request.line.session == own)
    if is_blocked and not pairs.has((own, own)) { continue }
    for waiter in tickets.filter(ticket => @blocks(cause, ticket)) {
      for session in sessions {
        is_stuck = session == waiter.line.session or pairs.has((session, waiter.line.session))
        if is_stuck and session != own { victims.add((cause.owner(), session)) }
      }
    }
  }

  var counts = Map<Text, Int>()
  for (owner, _) in victims { counts.increment(owner) }
  for resource in Set.of(unknown_waits.map(request => request.line.resource)) {
    counts["unknown r{resource}"] = @stuck_behind_unknown(resource, at)
  }

  counts
}

// With these, a silence can last exactly a second, or a microsecond less.
pub const idle_ticks: [Int] = [333_333, 500_000]

// One of those, for a test that's too slow to try both on each log.
pub fn idle_tick(seed: u64) -> Int { idle_ticks[Int(seed % 2)] }

// When the session's latest line was. Until its first, it's the log's first instant.
pub fn World.last_heard(self, session: Int, at: Int) -> Int {
  @lines.last_where(line => line.session == session and line.at <= at)?.at else @lines[0].at
}

// "≥" if the session's silence is counted from the log's first instant, for want of a line.
pub fn World.silence_mark(self, session: Int, at: Int) -> Text {
  if @lines.any(line => line.session == session and line.at <= at) { "" } else { "≥" }
}

// Whether a grant among the lines `first..end` ends one of the transaction's locks.
fn World.loses_lock(self, owner: Text, first: Int, end: Int) -> Bool {
  for number in first..end {
    if @lines[number].event != "grant" { continue }
    kept = @tickets(number + 1).map(ticket => ticket.number)
    if @tickets(number).any(ticket => ticket.owner() == owner and not kept.has(ticket.number)) {
      return true
    }
  }

  false
}

// `length` is in microseconds.
pub data Idle { length: Int, mark: Text }

// The longest silence, of a second or more, during which the transaction kept someone waiting in
// `from..to` without waiting itself. If it lost a lock in a silence, that ends with its last
// charge.
pub fn World.longest_idle(self, owner: Text, from: Int, to: Int) -> Idle? {
  session = @lines[try @owners().find_where(name => name == owner)].session
  var longest = Idle { length: 0, mark: "" }
  for at in from..to {
    is_waiting =
      @tickets_at(at).any(ticket => ticket.line.session == session and not ticket.is_held)
    if is_waiting or not @charges(at).has(owner) { continue }
    previous = @lines.find_last_where(line => line.session == session and line.at <= at) else -1
    next = @lines.find_where(line => line.session == session and line.at > at) else @lines.size
    var end = @lines.get(next)?.at else @end()
    if @loses_lock(owner, previous + 1, next) {
      while not @charges(end - 1).has(owner) { end -= 1 }
    }

    length = (end - @last_heard(session, at)) * @tick
    if length > longest.length { longest = Idle { length, mark: @silence_mark(session, at) } }
  }

  if longest.length >= 1_000_000 { longest } else { none }
}

// `caused` and the worst moment are in microseconds.
pub data Standing {
  owner: Text,
  caused: Int = 0,
  stuck: Int = 0,
  worst: Int = 0,
  idle: Idle? = none,
}

// The ranking when the cursor can be on the microseconds `from..=to`, which needn't be whole ticks.
pub fn World.ranking(self, from: Int, to: Int) -> List<Standing> {
  (first, end) = (from / @tick, to.ceil_div(@tick))

  // A transaction with an earlier lock began first. Unknown blockers are in their resources' order.
  numbers = @earlier_releases + List.filled_by(@lines.size, number => number)
  named = numbers.map(number => @lines[number]).filter(line => line.event != "commit")
  owners = @owners()
  causes = numbers.map(number => owners[number]) + named.map(line => "unknown r{line.resource}")
  var standings = Map.of(causes, owner => (owner, Standing { owner }))
  for at in first..=to / @tick {
    time_in_view = min((at + 1) * @tick, to) - max(at * @tick, from)
    for owner, count in @charges(at) {
      edit standing = standings.get(owner) else panic("an owner has a line")
      standing.caused += count * time_in_view
      if count > standing.stuck {
        standing.stuck = count
        standing.worst = max(at * @tick, from)
      }
    }
  }

  standings.values()
    .filter(standing => standing.caused > 0)
    .map(standing => Standing { ..standing, idle: @longest_idle(standing.owner, first, end) })
    .sorted_by(standing => -standing.caused)
}
