// blocked LOG CONFLICTS
//
// Loads a lock log, and shows its timeline until the user quits.
import cli
import io
import screen_io { ScreenIo }
import system
import terminal
import extra/term_ui as ui
import ./app { App }
import ./conflicts
import ./history { History }
import ./input { Problem }
import ./lock_log
import ./view

// Shows which database sessions were waiting for which, at any instant of a lock log.
data Options {
  log: cli.File,        // a CSV log: time, session, transaction, event, resource, kind
  conflicts: cli.File,  // a CSV table of which lock kinds conflict
  late: Bool,           // the log began while transactions were open
}

Options is cli.Cli { log as "LOG", conflicts as "CONFLICTS" }

// How long the program has to finish after a signal such as SIGTERM.
const time_to_stop = 5s

// The mouse is left to the terminal, so that a chain can be selected and copied into a ticket.
const screen_options = ui.Options { uses_mouse: false, uses_alt: false }

type Unreadable { message: LogLine }

fn load<T: Owned>(file: cli.File, parse: fn(Str) -> T fails Problem) -> T {
  bytes = io.read(file.path()) catch e { fail Unreadable { message: "{e}" } }
  parse(input.text_of(bytes)) catch problem {
    fail Unreadable { message: system.unquoted_line("{file.path().display()}: {problem}") }
  }
}

fn load_history(options: Options) -> History {
  kinds = load(options.conflicts, conflicts.parse)
  log = load(options.log, text => lock_log.parse(text, kinds))
  history.build(log, kinds, options.late)
}

// Takes over the terminal, runs the view until it ends, and then puts the terminal back.
fn run_on_screen(edit state: App) -> ui.Ending {
  (ending, received) = terminal.full_screen(time_to_stop, screen => with ScreenIo = screen.io() {
    ui.run(edit state, screen_options, (edit draft, edit provider) => with ui.View = edit provider {
      view.show(edit draft)
    })
  })

  // If a signal stopped the program, it exits by that signal once main has returned.
  if received is some(signal) { Signals.exit_with_signal(signal) }
  ending
}

fn main() -> u8 {
  options = cli.read<Options>("blocked") catch e { return cli.report(e) }
  log = load_history(options) catch e { return io.report(1, "blocked: {e.message}") }

  var state = App(log)
  ending = run_on_screen(edit state) catch e {
    return io.report(1, "blocked: can't use the terminal: {e}")
  }

  match ending {
    :quit => 0
    :interrupted => 130  // as a shell reports Ctrl-C
  }
}
