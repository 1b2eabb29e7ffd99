// Every sentence of the chain is compared with those that are true in the model.
import ./model { Ticket, World }
import ./samples
import ./scene { Scene }

// The model's lock table after so many lines, as it's read at the time `at`.
type Truth {
  world: World,
  at: Int,
  tickets: List<Ticket>,
  pairs: Set<(Int, Int)>,
  unknown_waits: List<Ticket>,
}

// Here a blocker is a session's number, or this one for a resource's unknown blocker.
fn unknown(resource: Int) -> Int { -1 - resource }

fn Truth.new(world: World, at: Int, line_count: Int) -> Truth {
  tickets = world.tickets(line_count)
  Truth {
    world,
    at,
    tickets,
    pairs: world.waiting_pairs(tickets),
    unknown_waits: world.unknown_waits(tickets, at),
  }
}

fn Truth.since(self, then: Int) -> Text { clock.duration((@at - then) * @world.tick) }

fn Truth.requests(self, session: Int) -> List<Ticket> {
  @tickets.filter(ticket => ticket.line.session == session and not ticket.is_held)
}

fn Truth.waits_for_unknown(self, blocker: Int, waiter: Int) -> List<Ticket> {
  @unknown_waits.filter(
    request => request.line.session == waiter and unknown(request.line.resource) == blocker
  )
}

fn Truth.blocks(self, blocker: Int, waiter: Int) -> Bool {
  not @waits_for_unknown(blocker, waiter).is_empty()
    or @requests(waiter).any(
      request => @tickets.any(
        other => other.line.session == blocker and @world.blocks(other, request)
      )
    )
}

fn Truth.stuck_behind(self, group: [Int]) -> Text {
  count = model.sessions.count(
    session => not group.has(session) and group.any(member => @pairs.has((session, member)))
  )
  if count == 0 { "" } else { ", with {count} stuck behind it" }
}

fn Truth.wants(self, request: Ticket) -> Text {
  line = request.line
  "{@since(line.at)} s{line.session} wants k{line.kind} on r{line.resource}"
}

// Each true way to say that one session waits for another.
fn Truth.reasons(self, blocker: Int, waiter: Int) -> List<Text> {
  blockers = model.resources.map(resource => unknown(resource)) + model.sessions
  other_count = blockers.count(other => other != blocker and @blocks(other, waiter))
  more = if other_count == 0 { "" } else { " (+{other_count} more)" }
  var reasons = @waits_for_unknown(blocker, waiter)
    .map(request => "{@wants(request)}, behind the unknown blocker{more}")
  for request in @requests(waiter) {
    for other in @tickets {
      if other.line.session != blocker or not @world.blocks(other, request) { continue }
      cause = if other.is_held {
        "s{blocker} holds k{other.line.kind}"
      } else {
        "queued behind s{blocker}"
      }

      reasons.push("{@wants(request)}, {cause}{more}")
    }
  }

  reasons
}

// What's said of a session that has nothing in its way, if it waits or keeps another waiting.
fn Truth.head_line(self, session: Int) -> Text? {
  if @pairs.any(pair => pair.0 == session) { return none }
  if @unknown_waits.any(request => request.line.session == session) { return none }
  stuck = @stuck_behind([session])
  if @requests(session).first() is some(request) {
    has_hint = not @world.is_late and (@at - request.line.at) * @world.tick >= 1_000_000
    hint = if has_hint { " (try --late)" } else { "" }
    return "{@wants(request)}, no blocker in the log{stuck}{hint}"
  }

  if stuck.is_empty() { return none }
  heard = @world.last_heard(session, @at)
  if (@at - heard) * @world.tick < 1_000_000 { return "s{session} is active{stuck}" }
  "s{session} has been idle in transaction for {@world.silence_mark(session, @at)}{@since(heard)}{stuck}"
}

fn Truth.unknown_line(self, resource: Int) -> Text? {
  count = @world.stuck_behind_unknown(resource, @at)
  if count == 0 { return none }
  note = @world.suspect_note("unknown r{resource}", @at, @at + 1)
  "unknown blocker of r{resource}, with {count} stuck behind it{note}"
}

fn listed(sessions: [Int]) -> Text {
  rest = if sessions.size > 4 { " and {sessions.size - 4} more" } else { "" }
  sessions.first_items(4).map(session => "s{session}").join(", ") + rest
}

fn number(log: History, session: SessionId) -> Int {
  log.sessions[session].name[1..].to_int() else panic("the model's sessions are numbered")
}

fn party_number(log: History, party: Party) -> Int {
  match party {
    :session(session) => number(log, session)
    :unknown(id) => unknown(log.resources[id][1..].to_int() else panic("its resources are too"))
  }
}

// A row as it's read, without the lines of the tree. `depth` is how far those indent it.
type Sentence { role: chain.Role, session: Int, depth: Int, text: Text }

// Each tree begins with a row that isn't indented.
fn trees(scene: Scene) -> List<List<Sentence>> {
  log = scene.timeline.log
  var trees = List<List<Sentence>>()
  for shown in scene.shown_rows.value {
    row = scene.rows.value[shown.members[0]]
    line = chain_row(log, scene.rows.value, shown, scene.view.cursor)
    words = samples.text_of(line).words().list().map(word => copy word)
    text = words.filter(word => word is not "├" | "└" | "│").join(" ")
    depth = shown.branches.char_count() / 2
    if depth == 0 { trees.push([]) }
    trees[trees.size - 1].push(Sentence {
      role: row.role,
      session: party_number(log, row.party),
      depth,
      text,
    })
  }

  trees
}

fn is_true_circle(truth: Truth, tree: [Sentence], members: [Int]) -> Bool {
  circle = tree.filter(row => row.depth == 1)
  circle.map(row => row.session) == members
    and circle.all(row => members.any(blocker => truth.reasons(blocker, row.session).has(row.text)))
}

// Each waiter is drawn under the session that it's said to wait for, and no nearer one blocks it.
fn check_waiters(truth: Truth, tree: [Sentence], root_depth: Int) {
  placed = tree.filter(row => row.depth >= root_depth and row.role is not :shown_above(_))
  for position, row in placed {
    if row.depth == root_depth { continue }
    parent = placed[..position].last_where(above => above.depth == row.depth - 1)
      else panic("it has no parent")
    expect truth.reasons(parent.session, row.session).has(row.text)
    expect not placed.any(
      other => other.depth < parent.depth and truth.blocks(other.session, row.session)
    )
  }
}

fn check_head(log: History, truth: Truth, tree: [Sentence]) {
  check_waiters(truth, tree, 0)
  var named = List<Int>()
  for row in tree.filter(row => row.depth == 1) {
    if row.role is :shown_above(ids) {
      waiters = ids.map(id => number(log, id))
      expect row.text == "{listed(waiters)} (shown above)"
      named += waiters
    } else {
      named.push(row.session)
    }
  }

  expect named.sorted() == model.sessions.filter(session => truth.blocks(tree[0].session, session))
}

test "each sentence of the chain is true in the model, and no head is left out" (seed: u64) {
  world = model.each_world(seed, model.idle_tick(seed))
  log = samples.from_world(world)
  var scene = Scene(Timeline(log))
  for at in world.lines[0].at..=world.end() {
    scene.look(scene.view.jumped_to(at * world.tick))
    truth = Truth(world, at, world.lines_until(at))
    var heads = List<Text>()
    for tree in trees(scene) {
      match tree[0].role {
        :deadlock(ids, _) => {
          members = ids.map(id => number(log, id))
          expect tree[0].text == "DEADLOCK of {listed(members)}{truth.stuck_behind(members)}"
          expect is_true_circle(truth, tree, members)
          check_waiters(truth, tree, 1)
        }
        :broken_deadlock(ids) => {
          members = ids.map(id => number(log, id))
          expect tree[0].text == "DEADLOCK of {listed(members)}, broken in this same instant"
          before = world.lines_until(at - 1)
          during =
            List.filled_by(world.lines_until(at) - before, n => Truth(world, at, before + n + 1))
          expect during.any(then => is_true_circle(then, tree, members))
        }
        else => {
          heads.push(tree[0].text)
          check_head(log, truth, tree)
        }
      }
    }

    expected = model.sessions.filter_map(session => truth.head_line(session))
      + model.resources.filter_map(resource => truth.unknown_line(resource))
    expect heads.sorted() == expected.sorted()
  }
}
