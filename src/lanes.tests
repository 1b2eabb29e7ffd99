import ./model { World }
import ./samples { from_rows }

fn drawn(state: App, size: (Int, Int) = (50, 7)) -> List<Text> {
  var frame = Frame(size)
  draw(edit frame, state, 0)
  frame.text().lines()[1..].map(line => copy line.trim_end())
}

test "each session has a lane" {
  expect drawn(App(from_rows(samples.pileup))) == [
    "         ╷0s    ╷15s   ╷30s    ╷45s   ╷60s    ╷75s",
    " waiting     ▃▃▃▃▃▆▆▆▆▆▼███████████████▆▆▆▆▆",
    "›a       ─────█████████│███████████████",
    " b           ░░░░░░░░░░│░░░░░░░░░░░░░░░█████",
    " c                ░░░░░│░░░░░░░░░░░░░░░░░░░░─────",
    " d                     │░░░░░░░░░░░░░░░░░░░░─────",
  ]
}

test "a short name with many bytes doesn't cut the other names off" {
  lines = drawn(App(from_rows("0,worker-10,t,commit,, 0,worker-11,t,commit,, 1,отчёт,t,commit,,")))
  expect lines[2].contains("worker-10") and lines[3].contains("worker-11")
}

const letters: [Str] = ["a", "é", "ế", "日"]

test "each name of up to twenty columns is drawn whole" (picks: [(u8, u8); 3]) {
  names =
    picks.map(((letter, count)) => letters[Int(letter) % letters.size].repeat(1 + Int(count) % 10))
  state = App(samples.from_csv(names.map(name => "0,{name},t,commit,,").join("\n"), ",X\nX,X"))
  for row, session in state.log().sessions { expect drawn(state)[row + 2].contains(session.name) }
}

test "a column shows what took most of its time" {
  state = App(from_rows("""
    0,a,ta,grant,r,X 0,b,tb,request,r,X 1,a,ta,commit,, 1,b,tb,grant,r,X 9,b,tb,commit,,
    """))
  lane = state.timeline().lanes[SessionId.at(state.log().sessions, 1)]
  expect activity(lane, 0, 2 * second) == :waiting and activity(lane, 0, 3 * second) == :holding
}

test "a short wait that holds up another doesn't outweigh a longer time of holding" {
  state = App(from_rows("""
    0,a,ta,request,r,X 0,b,tb,request,r,X 3,b,tb,abort,, 3,a,ta,grant,r,X 8,a,ta,commit,,
    """))
  lane = state.timeline().lanes[SessionId.at(state.log().sessions, 0)]
  expect activity(lane, 0, 8 * second) == :holding
}

test "the axis of a long log has dates, apart from one that would be cut off" {
  state = App(from_rows("""
    2027-01-01T09:00:00+05:30,a,ta,grant,r,X 2027-01-04T09:00:00+05:30,a,ta,commit,,
    """))
  expect drawn(state)[0] == "                 ╷2027-01-02  ╷2027-01-03"
}

test "the axis follows a zoomed view" {
  var state = App(from_rows(samples.pileup))
  state.scene.look(state.scene.view.jumped_to(42 * second).zoomed_in().zoomed_in())
  expect (state.scene.view.from, state.scene.view.to) == (32 * second, 52 * second)
  expect drawn(state)[0] == "              ╷35s      ╷40s      ╷45s      ╷50s"
}

test "a name has the color of the cursor's own instant" {
  var state = App(from_rows(samples.pileup))
  (at, expected) = each((9, Activity.absent), (59, Activity.waiting), (60, Activity.blocking))
  state.scene.look(state.scene.view.jumped_to(at * second))
  var frame = Frame((50, 7))
  draw(edit frame, state, 0)
  expect frame.runs()[first_lane_row + 1].first_where(run => run.text.contains("b"))?.style
    == some(expected.style)
}

// What each session is doing in the model at each instant, as a lane's glyph.
fn model_glyphs(world: World) -> Map<(Text, Int), Text> {
  var glyphs = Map<(Text, Int), Text>()
  for at in 0..=world.end() {
    tickets = world.tickets_at(at)
    for ticket in tickets { glyphs[("s{ticket.line.session}", at)] = "─" }
    for ticket in tickets.filter(ticket => not ticket.is_held) {
      glyphs[("s{ticket.line.session}", at)] = "░"
    }

    for owner, _ in world.charges(at) { glyphs[(copy owner.cut(' ').0, at)] = "█" }
    for name in world.deadlocks(world.lines_until(at)).join(" ").words() {
      glyphs[(copy name, at)] = "X"
    }
  }

  for (at, members) in world.new_deadlocks() {
    for name in members.words() { glyphs[(copy name, at)] = "X" }
  }

  glyphs
}

test "a lane with a column for each instant shows what the model does" (seed: u64) {
  world = model.each_world(seed)
  (state, glyphs) = (App(samples.from_world(world)), model_glyphs(world))
  (first, last) = (world.lines[0].at, world.end())
  lines = drawn(state, (last - first + 11, 10))
  for row, session in state.log().sessions {
    var expected = ""
    for at in first..=last {
      glyph = glyphs.get((copy session.name, at)) else " "
      expected.add(if at == state.cursor() and glyph != "X" { "│" } else { glyph })
    }

    expect lines[row + 2].cut_text(session.name).1 == some("      {expected}".trim_end())
  }
}

test "a wider column shows the commonest of its instants, or any deadlock" (seed: u64, width: u8) {
  world = model.each_world(seed)
  (state, glyphs) = (App(samples.from_world(world)), model_glyphs(world))
  for id: SessionId, session in state.log().sessions {
    for from in 0..=world.end() {
      to = min(from + 2 + Int(width) % 16, world.end() + 1)
      instants = List
        .filled_by(to - from, n => from + n)
        .filter_map(at => copy glyphs.get((copy session.name, at)))
      shown = activity(state.timeline().lanes[id], from, to).glyph
      if instants.is_empty() {
        expect shown == " "
      } else if instants.has("X") {
        expect shown == "X"
      } else {
        count = instants.count(glyph => glyph == shown)
        expect instants.all(other => instants.count(glyph => glyph == other) <= count)
      }
    }
  }
}
