// blocked CONFLICTS
//
// Shows which lock kinds conflict.
import cli
import io
import screen_io { ScreenIo }
import system
import terminal
import extra/term_ui as ui
import ./conflicts { Conflicts }
import ./input { Problem }
import ./view

// Shows which database sessions were waiting for which, at any instant of a lock log.
data Options {
  conflicts: cli.File,  // a CSV table of which lock kinds conflict
}

Options is cli.Cli { conflicts as "CONFLICTS" }

// How long the program has to finish after a signal such as SIGTERM.
const time_to_stop = 5s

type Unreadable { message: LogLine }

fn load<T: Owned>(file: cli.File, parse: fn(Str) -> T fails Problem) -> T {
  text = io.read_text(file.path()) catch e { fail Unreadable { message: "{e}" } }
  parse(text) catch problem {
    fail Unreadable { message: system.unquoted_line("{file.path().display()}: {problem}") }
  }
}

// Takes over the terminal, runs the view until it ends, and then puts the terminal back.
fn run_on_screen(edit state: Conflicts) -> ui.Ending {
  (ending, received) = terminal.full_screen(time_to_stop, screen => with ScreenIo = screen.io() {
    ui.run(edit state, (edit draft, edit provider) => with ui.View = edit provider {
      view.show(draft)
    })
  })

  // If a signal stopped the program, it exits by that signal once main has returned.
  if received is some(signal) { Signals.exit_with_signal(signal) }
  ending
}

fn main() -> u8 {
  options = cli.read<Options>("blocked") catch e { return cli.report(e) }
  var state = load(options.conflicts, conflicts.parse) catch e {
    return io.report(1, "blocked: {e.message}")
  }

  ending = run_on_screen(edit state) catch e {
    return io.report(1, "blocked: can't use the terminal: {e}")
  }

  match ending {
    :quit => 0
    :interrupted => 130  // as a shell reports Ctrl-C
  }
}
