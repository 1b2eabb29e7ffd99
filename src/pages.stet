// The pages of text that open over the timeline.
import ./blame
import ./clock { Instant }
import ./conflicts { Kind }
import ./history { History, LockId, ResourceId, SessionId }
import ./keys { Command }
import ./wording { lock_name, time_waited }

pub data Page { title: Text, lines: List<Text> }

pub fn help() -> Page {
  Page {
    title: "Keys",
    lines: Command.all.map(command => "{command.keys.pad_end(11)}{command.help}"),
  }
}

pub fn warning_count(log: History) -> Int { table_warnings(log).size + log.warnings.size }

pub fn warnings(log: History) -> Page {
  lines = table_warnings(log) + log.warnings.map(warning => "{warning}")
  Page { title: lines.size.with_noun("warning", "warnings"), lines }
}

// A few databases have a conflict that goes one way, but more often half of the table was left out.
fn table_warnings(log: History) -> List<Text> {
  var lines = List<Text>()
  for wanted: Kind, wanted_name in log.kinds.names {
    for other: Kind, other_name in log.kinds.names {
      if log.kinds.has(wanted, other) and not log.kinds.has(other, wanted) {
        lines.push("conflict table: {wanted_name} waits for {other_name}, but not the reverse")
      }
    }
  }

  lines
}

// All that a session wants and holds at an instant, and every lock that's in its way.
pub fn session_locks(log: History, session: SessionId, at: Instant) -> Page {
  var lines = List<Text>()
  for wait in blame.waits_of(log, session, at) {
    lines.push(describe(log, wait.lock, at))
    if wait.is_for_unknown {
      lines.push(
        "  The {wording.party_name(log, :unknown(log.locks[wait.lock].resource))} is in its way."
      )
    } else if wait.blockers.is_empty() {
      lines.push("  The log has nothing in its way.")
    }

    for blocker in wait.blockers { lines.push("  {describe_with_owner(log, blocker, at)}") }
  }

  for id in blame.held_by(log, session, at) { lines.push(describe(log, id, at)) }
  if lines.is_empty() { lines.push("It has no locks or requests.") }
  Page { title: "Session {log.sessions[session].name} at {log.notation.exact(at)}", lines }
}

// The requests that wait directly for a resource's unknown blocker at an instant.
pub fn unknown_waiters(log: History, resource: ResourceId, at: Instant) -> Page {
  var lines =
    blame.waits_for_unknown(log, resource, at).map(wait => describe_with_owner(log, wait.lock, at))
  if lines.is_empty() { lines.push("Nobody is waiting for it.") }
  Page {
    title: "The {wording.party_name(log, :unknown(resource))} at {log.notation.exact(at)}",
    lines,
  }
}

fn describe_with_owner(log: History, id: LockId, at: Instant) -> Text {
  "{log.sessions[log.locks[id].session].name} {describe(log, id, at)}"
}

fn describe(log: History, id: LockId, at: Instant) -> Text {
  claim if blame.was_holding(log.locks[id], log.step_at(at)) { result.starts_with("has held ") }
  claim if blame.was_waiting(log.locks[id], log.step_at(at)) { result.starts_with("has wanted ") }

  lock = log.locks[id]
  transaction = "transaction {log.transactions[lock.transaction].name}"
  if lock.granted is some(grant) and log.time_of(grant) <= at {
    held = wording.duration(at - log.time_of(grant), lock.is_earlier)
    return "has held {lock_name(log, id)} for {held}, in {transaction}"
  }

  "has wanted {lock_name(log, id)} for {time_waited(log, id, at)}, in {transaction}"
}
