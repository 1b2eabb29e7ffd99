// What the readers of the log and of the conflict table share.
import csv

// Something that's wrong with a line of an input file.
pub data Problem { line: Size, message: Text }

pub Problem is Shown {
  fn text(self) -> Text { "line {@line}: {@message}" }
}

pub fn text_of(bytes: [u8]) -> Str {
  bytes.utf8() else {
    offset = bytes.find_invalid_utf8() else panic("it isn't valid")
    fail Problem {
      line: bytes[..offset].count(byte => byte == '\n') + 1,
      message: "it isn't UTF-8 text",
    }
  }
}

// Calls `handle` with the line number and the trimmed cells of each row that isn't blank.
pub fn each_row(text: Str, handle: fn(Size, [Str]) fails Problem) {
  var reader = csv.reader(text, ',')
  loop {
    has_row = reader.next() catch e { fail Problem { line: e.line, message: "{e.kind.message()}" } }
    if not has_row { return }
    cells: List<Str> = reader.row.map(cell => cell.trim())
    if cells.any(cell => not cell.is_empty()) { handle(reader.line, cells) }
  }
}

pub fn check_width(line: Size, cells: [Str], expected: Int) {
  if cells.size != expected {
    fail Problem { line, message: "expected {expected} cells, but found {cells.size}" }
  }
}
