// These tests run the real main on a fake terminal. Time is simulated, so waiting takes no time.
import sockets { FakeSignals }
import system { FakeDisk, FakeEnv, FakeLog, FakeStdin, FakeStdout }
import unix { FakeTerminal }

fn disk_with_inputs() -> FakeDisk {
  var disk = FakeDisk.new()
  disk.files["kinds.csv"] = copy ",X\nX,X\n".bytes
  disk.files["log.csv"] =
    copy "time,session,transaction,event,resource,kind\n1,a,t,request,r,X".bytes
  disk
}

with Env = FakeEnv { vars: Map(), arguments: ["log.csv", "kinds.csv"] },
  Fs, Disk = disk_with_inputs(),
  Log = FakeLog.new(),
  Signals = FakeSignals.new(),
  Stdin = FakeStdin { input: [], stays_open: true },
  Stdout, Console = FakeStdout.new(),
  Terminal = FakeTerminal.new()

test "q quits, and the terminal is put back" {
  // If the q were lost, the program would rightly keep running.
  run_as_written()
  Stdin.after(2s, "q")
  expect main() == 0 and Terminal.mode is :normal
  expect Stdout.out.contains("wants")
}

test "Ctrl-C isn't a success" {
  run_as_written()
  Stdin.after(1s, "\x03")
  expect main() == 130
}

test "the terminal is put back after SIGTERM" {
  run_as_written()  // If the signal were lost, the program would rightly keep running.
  Signals.after(1s, :term)
  _ = main()
  expect Terminal.mode is :normal and Signals.exit_signal == :term
}

test "it says so if there's no terminal" {
  Terminal.attached = false
  expect main() == 1 and Log.lines.any(line => line.contains("can't use the terminal"))
}

test "a mistake in the table is reported with its file and line" {
  Fs.files["kinds.csv"] = copy ",X\nX\n".bytes
  expect main() == 1
  expect Log.lines == ["blocked: kinds.csv: line 2: expected 2 cells, but found 1"]
}

test "a line that isn't UTF-8 is reported by its number" {
  Fs.files["log.csv"] = concat([
    "time,session,transaction,event,resource,kind\n1,é,t,commit,,\n2,a,t,grant,caf",
    [0xe9],
    ",X\n",
  ])
  expect main() == 1
  expect Log.lines == ["blocked: log.csv: line 3: it isn't UTF-8 text"]
}

test "a missing file is reported" {
  _ = Fs.files.swap_remove("kinds.csv")
  expect main() == 1
  expect Log.lines == [`blocked: "kinds.csv": no such file or folder`]
}

test "a log that doesn't go with the table is reported with its file and line" {
  Fs.files["kinds.csv"] = copy ",S\nS,-\n".bytes
  expect main() == 1
  expect Log.lines == [`blocked: log.csv: line 2: the conflict table has no lock kind "X"`]
}

test "--late finds a lock that was taken before the log" {
  run_as_written()
  Fs.files["log.csv"].extend("\n5,b,u,release,r,X")
  Env.arguments = ["--late", "log.csv", "kinds.csv"]
  Stdin.after(2s, "q")
  expect main() == 0 and Stdout.out.contains("holds")
}
