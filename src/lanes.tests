import ./samples { history_of }

fn drawn(state: App) -> List<Text> {
  var frame = Frame((50, 7))
  draw(edit frame, state, 0)
  frame.text().lines()[1..].map(line => copy line.trim_end())
}

test "each session has a lane" {
  expect drawn(App(history_of(samples.pileup))) == [
    "         ╷0s    ╷15s   ╷30s    ╷45s   ╷60s    ╷75s",
    " waiting     ▃▃▃▃▃▆▆▆▆▆▼███████████████▆▆▆▆▆",
    "›a       ─────█████████│███████████████",
    " b           ░░░░░░░░░░│░░░░░░░░░░░░░░░█████",
    " c                ░░░░░│░░░░░░░░░░░░░░░░░░░░─────",
    " d                     │░░░░░░░░░░░░░░░░░░░░─────",
  ]
}

test "a column shows what took most of its time" {
  state = App(history_of([
    "0 a grant r X", "0 b request r X", "1 a commit", "1 b grant r X", "9 b commit",
  ]))
  lane = state.timeline().lanes[SessionId.at(state.log().sessions, 1)]
  expect activity(lane, 0, 2 * second) == :waiting and activity(lane, 0, 3 * second) == :holding
}

test "the axis of a long log has dates, apart from one that would be cut off" {
  state =
    App(history_of(["2027-01-01T09:00:00+05:30 a grant r X", "2027-01-04T09:00:00+05:30 a commit"]))
  expect drawn(state)[0] == "                 ╷2027-01-02  ╷2027-01-03"
}
