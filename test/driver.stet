// Runs the built program, PROGRAM, on a terminal of its own.
import exec
import io
import net
import tasks
import extra/tui

// The conflict tables.
const shared_and_exclusive: [u8] = ",S,X\nS,-,X\nX,X,X\n".bytes
pub const postgres: [u8] = embed "../examples/postgres-conflicts.csv"

// The `patience` for a log that has to open quickly.
pub const promptly = 10s

// Plays the program's output on `screen`, which is a terminal emulator, until that shows `text`.
fn wait_for(terminal: net.Conn, edit screen: tui.Pane, text: Str, patience: Duration) {
  while not screen.frame(0).text().contains(text) {
    output = tasks.limit_waits(patience, () => terminal.next()) catch _ { none }
    _ = screen.push(output else panic("it didn't show {text}, but {screen.frame(0).text()}"))
  }
}

// Opens a log with these rows. Each step is the keys to type, and the text that has to appear.
// `patience` is how long the program may go without drawing.
pub fn play(
  rows: Str,
  steps: [(Str, Str)],
  is_late: Bool = false,
  kinds: [u8] = shared_and_exclusive,
  patience: Duration = 60s,
) {
  io.save("kinds.csv", kinds)
  io.save("log.csv", "time,session,transaction,event,resource,kind\n{rows}")
  program = Env.get("PROGRAM") else panic("PROGRAM isn't set")
  options = exec.Start {
    input: :terminal,
    output: :terminal,
    rows: 24,
    columns: 80,
    input_permit: exec.any_input(),
  }

  var words: List<Text> = ["log.csv", "kinds.csv"]
  if is_late { words.push("--late") }
  :started(child) =
    exec.start(exec.any_program(program, words), options) else panic("it didn't start")
  terminal = Exec.stream(child, :input) else panic("it has no terminal")
  var screen = tui.Pane.new(80, 24, 0)
  for (keys, text) in steps {
    terminal.add(keys.bytes)
    wait_for(terminal, edit screen, text, patience)
  }

  terminal.add("q".bytes)

  // Read to the end, since it can't end while the terminal's buffer is full.
  while tasks.limit_waits(10s, () => terminal.next()) is not none {}
  if not exec.wait_for_end(child) is :exited(0) { panic("it didn't end cleanly") }
}

pub fn rows_for(count: Size, row: fn(Int) -> Text) -> Text {
  List.filled_by(count, n => row(n)).join("")
}

// So many microseconds after that second. They may add up to more seconds.
pub fn time(second: Int, micros: Int) -> Text {
  "{second + micros / 1_000_000}.{(micros % 1_000_000).zero_pad(6)}"
}
