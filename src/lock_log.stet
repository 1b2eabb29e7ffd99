// Reads the lines of a lock log, without yet relating one to another.
import ./clock { Instant, Notation }
import ./conflicts { Conflicts, Kind }
import ./input { Problem }

pub type Verb = request | grant | release | cancel

pub type Action =
  | on_lock(verb: Verb, resource: Text, kind: Kind)
  | finish  // The transaction commits or rolls back.

pub data Entry { line: Size, at: Instant, session: Text, transaction: Text, action: Action }

pub type LockLog { pub readonly notation: Notation, pub readonly entries: List<Entry> }
  where entries.size > 0
  // The entries are in order of time. Those with the same time are in the file's order.
  claim every j in 0..@entries.size {
    every i in 0..j { @entries[i].at <= @entries[j].at }
  }

type Column = time | session | transaction | event | resource | kind

// `positions` says where each Column is in a row.
type Header { width: Size, positions: List<Size> }

pub fn parse(text: Str, kinds: Conflicts) -> LockLog {
  var header: Header? = none, first_notation: Notation? = none, entries = List<Entry>()
  input.each_row(text, (line, cells) => {
    known = header else {
      header = parse_header(line, cells)
      return
    }

    (entry, notation) = parse_entry(known, line, cells, kinds)
    first = first_notation else notation
    if (first is :seconds) != (notation is :seconds) {
      fail Problem { line, message: "the log mixes seconds with timestamps" }
    }

    first_notation = first
    entries.push(entry)
  })

  notation = first_notation else fail Problem { line: 1, message: "the log has no events" }
  entries.sort_by_int(entry => entry.at)
  LockLog { notation, entries }
}

fn parse_header(line: Size, cells: [Str]) -> Header {
  var positions = List<Size>()
  for column in Column.all {
    position = cells.find_where(cell => cell.equals_no_case_ascii(column.name))
      else fail Problem { line, message: "the header has no column \"{column.name}\"" }
    if cells[position + 1..].any(cell => cell.equals_no_case_ascii(column.name)) {
      fail Problem { line, message: "the header has two columns \"{column.name}\"" }
    }

    positions.push(position)
  }

  Header { width: cells.size, positions }
}

fn Header.cell(self, line: Size, cells: [Str], column: Column) -> Str {
  cell = cells[@positions[Int(column)]]
  if cell.is_empty() {
    fail Problem { line, message: "the {column.name} is missing" }
  }

  cell
}

fn parse_entry(header: Header, line: Size, cells: [Str], kinds: Conflicts) -> (Entry, Notation) {
  input.check_width(line, cells, header.width)
  written = header.cell(line, cells, :time)
  (at, notation) = clock.parse(written)
    else fail Problem { line, message: "\"{written}\" is neither seconds nor a timestamp" }
  entry = Entry {
    line,
    at,
    session: header.cell(line, cells, :session),
    transaction: header.cell(line, cells, :transaction),
    action: parse_action(header, line, cells, kinds),
  }

  (entry, notation)
}

fn parse_action(header: Header, line: Size, cells: [Str], kinds: Conflicts) -> Action {
  event = header.cell(line, cells, :event).lower_ascii()
  if event is "commit" | "rollback" | "abort" { return :finish }
  verb = Verb.from_name(event) else fail Problem { line, message: "unknown event \"{event}\"" }
  name = header.cell(line, cells, :kind)
  kind = kinds.find(name)
    else fail Problem { line, message: "the conflict table has no lock kind \"{name}\"" }
  :on_lock(verb, header.cell(line, cells, :resource), kind)
}
