// Puts the chain of waits and the ranking into words.
import extra/tui { Run }
import ./chain { Link, Row }
import ./clock { Instant }
import ./history { History, LockId, ResourceId, SessionId }
import ./outline { ShownRow }
import ./palette
import ./ranking { Culprit }
import ./snapshot { Party }
import ./timeline { Timeline }
import ./viewport { Viewport }

const gutter_width = 7

// A row of the chain or the ranking, from left to right.
pub data Line {
  gutter: Run,      // its figures, and in the chain its branches
  subject: Run,     // who it's about
  words: Text,      // what it says of them
  idle: Text = "",  // only in the ranking
  note: Text = "",  // A line that's too long for its pane is cut short before this.
}

// What's drawn between the gutter and the note.
pub fn Line.body(self) -> List<Run> {
  [@subject, Run { text: @words }, Run { text: @idle, style: palette.strong }]
}

// A waiter's row begins with how long it has waited.
pub fn chain_row(log: History, rows: [Row], shown: ShownRow, at: Instant) -> Line {
  // The words that folding compares are those that are shown.
  claim if wanted(log, rows[shown.members[0]]) is some(compared) {
    result.words
      == if shown.members.size == 1 {
        " wants {compared}"
      } else {
        " and {shown.members.size - 1} others want {compared}"
      }
  }

  row = rows[shown.members[0]]
  name = party_name(log, row.party)
  wants = if shown.members.size == 1 { "wants" } else { "and {shown.members.size - 1} others want" }
  (subject, style, words) = match row.role {
    :head(stuck_count) => {
      state = if row.party is :session(session) { " {activity(log, session, at)}" } else { "" }
      (name, palette.blocking, "{state}{behind(stuck_count)}")
    }
    :deadlock(members, stuck_count) =>
      (copy "DEADLOCK", palette.deadlocked, " of {names(log, members)}{behind(stuck_count)}")
    :broken_deadlock(members) => {
      (
        copy "DEADLOCK",
        palette.deadlocked,
        " of {names(log, members)}, broken in this same instant",
      )
    }
    :deadlocked(link) => (name, palette.deadlocked, " {wants} {reason(log, link)}")
    :waiter(link) => (name, palette.waiting, " {wants} {reason(log, link)}")
    :behind_unknown(request, other_count) =>
      (name, palette.waiting, " {wants} {unknown_reason(log, request, other_count)}")
    :shown_above(waiters) => (names(log, waiters), palette.waiting, copy " (shown above)")
    :unexplained(request, stuck_count) => {
      (
        name,
        palette.waiting,
        " wants {lock_name(log, request)}, no blocker in the log{behind(stuck_count)}",
      )
    }
  }

  waited = match row.role {
    :deadlocked(link) | :waiter(link) => time_waited(log, link.request, at)
    :unexplained(request, _) | :behind_unknown(request, _) => time_waited(log, request, at)
    :head(_) | :deadlock(_, _) | :broken_deadlock(_) | :shown_above(_) => ""
  }

  Line {
    gutter: Run { text: "{waited.pad_start(gutter_width)} {shown.branches}", style: palette.muted },
    subject: Run { text: subject, style },
    words,
    note: chain_note(log, row, at),
  }
}

// What a row says after "wants", if it's a waiter's that's beneath another row.
pub fn wanted(log: History, row: Row) -> Text? {
  match row.role {
    :deadlocked(link) | :waiter(link) => reason(log, link)
    :behind_unknown(request, other_count) => unknown_reason(log, request, other_count)
    :head(_) | :deadlock(_, _) | :broken_deadlock(_) | :shown_above(_) | :unexplained(_, _) => none
  }
}

fn chain_note(log: History, row: Row, at: Instant) -> Text {
  if row.party is :unknown(resource) { return suspect_note(log, resource, at, at + 1) }
  :unexplained(request, _) = row.role else return ""
  is_long = at - log.time_of(log.locks[request].requested) >= clock.second
  if is_long and not log.is_late { " (try --late)" } else { "" }
}

fn suspect_note(log: History, resource: ResourceId, from: Int, to: Int) -> Text {
  suspect = log.transactions[log.spells.suspect(resource, from, to) else return ""]
  " (suspect: {log.sessions[suspect.session].name} · {suspect.name})"
}

pub const ranking_heading = "waiting  stuck  session · transaction"

pub fn ranking_row(traced: Timeline, culprit: Culprit, view: Viewport) -> Line {
  // These columns are worked out here, so the scene's claim about the ranking doesn't cover them.
  claim before Culprit.peak(_, _, range) { range == view.period() }
  claim before Culprit.longest_idle(_, _, range) { range == view.period() }

  log = traced.log
  stuck = "{culprit.peak(traced, view.period()).level}"
  caused = clock.duration(culprit.caused)
  gutter = Run { text: "{caused.pad_start(gutter_width)} {stuck.pad_start(6)}  " }
  match culprit.cause {
    :transaction(id) => {
      transaction = log.transactions[id]
      idle = match culprit.longest_idle(traced, view.period()) {
        some(silence) =>
          "  idle {time_idle(log, transaction.session, silence.since, silence.length)}"
        none => ""
      }

      subject = Run { text: log.sessions[transaction.session].name, style: palette.blocking }
      Line { gutter, subject, words: " · {transaction.name}", idle }
    }
    :unknown(resource) => Line {
      gutter,
      subject: Run { text: "unknown", style: palette.blocking },
      words: " · {log.resources[resource]}",
      note: suspect_note(log, resource, view.from, view.to),
    }
  }
}

pub fn party_name(log: History, party: Party) -> Text {
  match party {
    :session(session) => log.sessions[session].name
    :unknown(resource) => "unknown blocker of {log.resources[resource]}"
  }
}

pub fn lock_name(log: History, id: LockId) -> Text {
  lock = log.locks[id]
  "{log.kinds.names[lock.kind]} on {log.resources[lock.resource]}"
}

pub fn time_waited(log: History, request: LockId, at: Instant) -> Text {
  clock.duration(at - log.time_of(log.locks[request].requested))
}

fn activity(log: History, session: SessionId, at: Instant) -> Text {
  claim (result == "is active") == not log.sessions[session].is_silent_for_a_second(at)

  idle = log.sessions[session].idle_time(at) else return "is active"
  "has been idle in transaction for {time_idle(log, session, at - idle, idle)}"
}

fn time_idle(log: History, session: SessionId, since: Int, length: Int) -> Text {
  duration(length, log.sessions[session].was_silent_before(since))
}

// All that's known of something that began before the log is how long it has lasted at least.
pub fn duration(micros: Int, began_earlier: Bool) -> Text {
  if began_earlier { "≥{clock.duration(micros)}" } else { clock.duration(micros) }
}

fn behind(stuck_count: Int) -> Text {
  if stuck_count == 0 { "" } else { ", with {stuck_count} stuck behind it" }
}

fn names(log: History, sessions: [SessionId]) -> Text {
  listed = sessions.first_items(4).map(session => log.sessions[session].name)
  rest = sessions.size - listed.size
  if rest == 0 { listed.join(", ") } else { "{listed.join(", ")} and {rest} more" }
}

fn reason(log: History, link: Link) -> Text {
  blocker = log.locks[link.blocker]
  owner = log.sessions[blocker.session].name
  kind = log.kinds.names[blocker.kind]
  cause = if link.is_held { "{owner} holds {kind}" } else { "queued behind {owner}" }
  "{lock_name(log, link.request)}, {cause}{more(link.other_count)}"
}

fn unknown_reason(log: History, request: LockId, other_count: Int) -> Text {
  "{lock_name(log, request)}, behind the unknown blocker{more(other_count)}"
}

fn more(other_count: Int) -> Text {
  if other_count == 0 { "" } else { " (+{other_count} more)" }
}
