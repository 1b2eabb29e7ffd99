const heading = "time,session,transaction,event,resource,kind\n"

fn parsed(text: Str) -> LockLog { parse(text, conflicts.parse(",X\nX,X")) }

fn refusal(text: Str) -> Text {
  _ = parsed(text) catch problem { return "{problem}" }
  "accepted"
}

test "columns are found by name, and others are ignored" {
  log = parsed(
    "\u{feff}Kind,sql,Event,Resource,Time,Transaction,Session\r\nx,\"a,b\",GRANT, orders ,2,t,s\r\n"
  )
  [entry] = log.entries else panic("there's one line")
  expect (entry.line, entry.at, entry.session, entry.transaction) == (2, 2_000_000, "s", "t")
  expect entry.action is :on_lock(:grant, "orders", _)
}

test "lines are sorted by time, and ties keep the file's order" {
  log = parsed("{heading}5,a,t,commit,,\n1,b,t,rollback,,\n5,c,t,abort,,\n1,d,t,commit,,")
  expect log.entries.map(entry => entry.line) == [3, 5, 2, 4]
}

test "only a log whose time falls, and never rises, is read backwards" {
  times = List.filled_by(4, _ => each(0..3))
  log = parsed(heading + times.map(time => "{time},a,t,commit,,\n").join(""))
  is_newest_first = times.reversed().is_sorted() and not times.is_sorted()
  lines: List<Int> = [2, 3, 4, 5]
  expect log.entries.map(entry => entry.line)
    == if is_newest_first { lines.reversed() } else { lines.sorted_by(line => times[line - 2]) }
}

test "a line that can't be read is refused by its number" {
  expect refusal(each("", heading)) == "line 1: the log has no events"
  expect refusal("time,session") == `line 1: the header has no column "transaction"`
  expect refusal("time,{heading}") == `line 1: the header has two columns "time"`
  expect refusal("{heading}1,a,t,grant") == "line 2: expected 6 cells, but found 4"
  expect refusal("{heading}1,,t,grant,r,X") == "line 2: the session is missing"
  expect refusal("{heading}1,a,t,grant,,X") == "line 2: the resource is missing"
  expect refusal("{heading}noon,a,t,grant,r,X")
    == `line 2: "noon" is neither seconds nor a timestamp`
  expect refusal("{heading}1,a,t,seize,r,X") == `line 2: unknown event "seize"`
  expect refusal("{heading}1,a,t,grant,r,S") == `line 2: the conflict table has no lock kind "S"`
  expect refusal("{heading}1,a,t,commit,,\n2027-01-07 14:00:00,a,t,commit,,")
    == "line 3: the log mixes seconds with timestamps"
}

test "any text is read, or refused at a line that exists" (cells: [Text; 6]) {
  text = "{heading}{cells.join(",")}"
  _ = parsed(text) catch problem { expect 1 <= problem.line <= text.count("\n") + 1 }
}

table Filler  | row: Str                 | is_event: Bool {
  event       | "1,a,t,grant,r,X"        | true
  two_lines   | "1,a,t,grant,\"r\nq\",X" | true
  blank       | ""                       | false
  empty_cells | " ,,,,,"                 | false
}

const bad_rows: [Str] = [
  "?", ",,,,,X", "1,a,t,grant,r", "1,a,t,grant,r,X,", ",a,t,commit,,", "1,a,,commit,,",
  "1,a,t,,r,X", "1,a,t,release,r,", "# note", "time,session,transaction,event,resource,kind",
  "1,a,t,grant,\"r,X",
]

test "no line is dropped, and a bad one is refused by its own number" (
  rows: List<Filler>,
  pick: u8,
  is_crlf: Bool,
) {
  line_end = if is_crlf { "\r\n" } else { "\n" }
  var text = "{heading}1,a,t,commit,,{line_end}", event_lines: List<Int> = [2]
  for filler in rows {
    if filler.is_event { event_lines.push(text.count("\n") + 1) }
    text += filler.row + line_end
  }

  expect parsed(text).entries.map(entry => entry.line) == event_lines
  bad_row = bad_rows[Int(pick) % bad_rows.size]
  expect refusal("{text}{bad_row}{line_end}2,a,t,commit,,")
    .starts_with("line {text.count("\n") + 1}: ")
}
