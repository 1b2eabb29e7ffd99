// Gives an id to each session, transaction and resource that a log names, and lists it in the
// History.
part of history

// A session's transactions of one name, so far.
data Namesakes {
  first: TransactionId,
  latest: TransactionId,
  count: Size = 1,
  is_finished: Bool = false,
}

type Names {
  sessions: Map<Text, SessionId> = Map(),
  transactions: Map<(SessionId, Text), Namesakes> = Map(),
  resources: Map<Text, ResourceId> = Map(),
}

// Shorter names come first, so that numbers are in order.
fn Names.add_sessions(edit self, edit history: History, entries: [Entry]) {
  var names = Set<Text>()
  for entry in entries { names.add(entry.session) }
  for name in names.keys().sorted_by(name => (name.size, name[..])) {
    history.sessions.push(Session { name })
    @sessions[name] = SessionId.at(history.sessions, history.sessions.size - 1)
  }
}

fn Names.session_id(self, name: Str) -> SessionId {
  @sessions.get(name) else panic("the sessions were added first")
}

// Once a transaction has finished, the next request or grant under its name begins another.
fn Names.transaction_id(
  edit self,
  edit history: History,
  session: SessionId,
  entry: Entry,
) -> TransactionId {
  edit named = @transactions.get_or_insert_by((session, copy entry.transaction), () => {
    first = history.add_transaction(Transaction { name: entry.transaction, session })
    Namesakes { first, latest: first }
  })

  if entry.action is :finish { named.is_finished = true }
  if named.is_finished and entry.action is :on_lock(:request | :grant, _, _) {
    count = named.count + 1
    next = Transaction { name: "{entry.transaction} #{count}", session, first_of_name: named.first }
    named = Namesakes { first: named.first, latest: history.add_transaction(next), count }
  }

  named.latest
}

fn History.add_transaction(edit self, take added: Transaction) -> TransactionId {
  @transactions.push(added)
  TransactionId.at(@transactions, @transactions.size - 1)
}

fn Names.resource_id(edit self, edit history: History, name: Str) -> ResourceId {
  @resources.get_or_insert_by(name, () => {
    history.resources.push(name)
    ResourceId.at(history.resources, history.resources.size - 1)
  })
}
