// The table of which lock kinds conflict. A row is the kind that's requested, and a column is the
// kind that another session holds or has queued.
import ./input { Problem }

pub type Kind = index of Conflicts.names

pub type Conflicts { pub readonly names: List<Text>, rows: List<List<Bool>> }

// Whether a request for `wanted` has to wait for another session's `other`.
pub fn Conflicts.has(self, wanted: Kind, other: Kind) -> Bool {
  claim result == @is_marked(wanted, other)

  @rows[Int(wanted)][Int(other)]
}

// The table has an X in the row of `wanted` and the column of `other`.
pub spec fn Conflicts.is_marked(self, wanted: Kind, other: Kind) -> Bool {
  @rows.get(Int(wanted)) is some(row) and row.get(Int(other)) is some(true)
}

pub fn Conflicts.find(self, name: Str) -> Kind? { Kind.at(@names, try position(@names, name)) }

fn position(names: [Text], name: Str) -> Size? {
  names.find_where(known => known.equals_no_case_ascii(name))
}

pub fn parse(text: Str) -> Conflicts {
  var names = List<Text>(), rows = Map<Size, List<Bool>>(), header_line: Size = 1
  input.each_row(text, (line, cells) => {
    if names.is_empty() {
      names = parse_header(line, cells)
      header_line = line
      return
    }

    input.check_width(line, cells, names.size + 1)
    kind = position(names, cells[0])
      else fail Problem { line, message: "the header has no lock kind \"{cells[0]}\"" }
    if rows.has(kind) {
      fail Problem { line, message: "{cells[0]} already has a row" }
    }

    rows[kind] = cells[1..].map(cell => parse_mark(line, cell))
  })

  if names.is_empty() { fail Problem { line: 1, message: "the table is empty" } }
  var ordered = List<List<Bool>>()
  for kind, name in names {
    ordered.push(rows.get(kind)
      else fail Problem { line: header_line, message: "{name} has no row" })
  }

  Conflicts { names, rows: ordered }
}

fn parse_header(line: Size, cells: [Str]) -> List<Text> {
  if cells.size < 2 {
    fail Problem { line, message: "the header names no lock kinds" }
  }

  var names = List<Text>()
  for name in cells[1..] {
    if name.is_empty() { fail Problem { line, message: "a lock kind has no name" } }
    if position(names, name) is not none { fail Problem { line, message: "{name} is named twice" } }
    names.push(name)
  }

  names
}

// "Yes" and "no" are refused, since many manuals use them to say what's compatible.
fn parse_mark(line: Size, cell: Str) -> Bool {
  match cell {
    "X" | "x" => true
    "-" | "" => false
    else => fail Problem {
      line,
      message: "expected X for a conflict or - for none, not \"{cell}\"",
    }
  }
}
