// Reads the lines of a lock log, without yet relating one to another.
import ./clock { Instant, Notation }
import ./conflicts { Conflicts, Kind }
import ./input { Problem }

pub type Verb = request | grant | release | cancel

pub type Action =
  | on_lock(verb: Verb, resource: Text, kind: Kind)
  | finish  // The transaction commits or rolls back.

pub data Entry { line: Size, at: Instant, session: Text, transaction: Text, action: Action }

pub type LockLog {
  pub readonly notation: Notation,
  pub readonly entries: List<Entry>,
  // If the log is newest first, the number of the first line whose time falls.
  pub readonly first_fall: Size?,
} where entries.size > 0
  // The entries are in order of time. Those with the same time are in the file's order, or the
  // reverse if it's newest first.
  claim every j in 0..@entries.size {
    every i in 0..j { @entries[i].at <= @entries[j].at }
  }

type Column = time | session | transaction | event | resource | kind

// `positions` says where each Column is in a row.
type Header { width: Size, positions: List<Size> }

pub fn parse(text: Str, kinds: Conflicts) -> LockLog {
  var header: Header? = none, entries = List<Entry>()
  var notations: (Notation, Notation)? = none  // of the first line and the last
  input.each_row(text, (line, cells) => {
    known = header else {
      header = parse_header(line, cells)
      return
    }

    (entry, notation) = parse_entry(known, line, cells, kinds)
    first = notations?.0 else notation
    if (first is :seconds) != (notation is :seconds) {
      fail Problem { line, message: "the log mixes seconds with timestamps" }
    }

    notations = (first, notation)
    entries.push(entry)
  })

  (top, bottom) = notations else fail Problem { line: 1, message: "the log has no events" }
  first_fall = put_in_order(edit entries)
  LockLog { notation: if first_fall is none { top } else { bottom }, entries, first_fall }
}

spec fn is_newest_first(entries: [Entry]) -> Bool {
  (every i in 1..entries.size { entries[i].at <= entries[i - 1].at })
    and any i in 1..entries.size { entries[i].at < entries[i - 1].at }
}

// If they were newest first, returns the number of the first line whose time falls.
fn put_in_order(edit entries: List<Entry>) -> Size? {
  claim (result is not none) == is_newest_first(old entries)
  claim if result is not none { entries == (old entries).reversed() }
  claim every j in 0..entries.size {
    every i in 0..j { entries[i].at <= entries[j].at }
  }

  first_fall = find_first_fall(entries)
  if first_fall is none { entries.sort_by_int(entry => entry.at) } else { entries.reverse() }
  first_fall
}

// This is none if the time rises anywhere.
fn find_first_fall(entries: [Entry]) -> Size? {
  for position in 1..entries.size {
    if entries[position].at > entries[position - 1].at { return none }
  }

  entries.first_where(entry => entry.at < entries[0].at)?.line
}

fn parse_header(line: Size, cells: [Str]) -> Header {
  var positions = List<Size>()
  for column in Column.all {
    position = cells.find_where(cell => cell.equals_no_case_ascii(column.name))
      else fail Problem { line, message: "the header has no column \"{column.name}\"" }
    if cells[position + 1..].any(cell => cell.equals_no_case_ascii(column.name)) {
      fail Problem { line, message: "the header has two columns \"{column.name}\"" }
    }

    positions.push(position)
  }

  Header { width: cells.size, positions }
}

fn Header.cell(self, line: Size, cells: [Str], column: Column) -> Str {
  cell = cells[@positions[Int(column)]]
  if cell.is_empty() {
    fail Problem { line, message: "the {column.name} is missing" }
  }

  cell
}

fn parse_entry(header: Header, line: Size, cells: [Str], kinds: Conflicts) -> (Entry, Notation) {
  input.check_width(line, cells, header.width)
  written = header.cell(line, cells, :time)
  (at, notation) = clock.parse(written)
    else fail Problem { line, message: "\"{written}\" is neither seconds nor a timestamp" }
  entry = Entry {
    line,
    at,
    session: header.cell(line, cells, :session),
    transaction: header.cell(line, cells, :transaction),
    action: parse_action(header, line, cells, kinds),
  }

  (entry, notation)
}

fn parse_action(header: Header, line: Size, cells: [Str], kinds: Conflicts) -> Action {
  event = header.cell(line, cells, :event).lower_ascii()
  if event is "commit" | "rollback" | "abort" { return :finish }
  verb = Verb.from_name(event) else fail Problem { line, message: "unknown event \"{event}\"" }
  name = header.cell(line, cells, :kind)
  kind = kinds.find(name)
    else fail Problem { line, message: "the conflict table has no lock kind \"{name}\"" }
  :on_lock(verb, header.cell(line, cells, :resource), kind)
}
