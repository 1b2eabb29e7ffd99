// Opens logs in which a single grant ends a million locks whose releases are missing.
import ./driver { rows_for, time }

const lock_count = 1_000_000

fn readers_before_one_writer() {
  rows = rows_for(lock_count, n => "{time(0, n)},a{n % 250},{n},grant,r,S\n")
    + "1,b,1,request,r,X\n6,b,1,grant,r,X\n"
  driver.play(rows, [
    ("", "5.0s      1  a0 · 0"),
    ("!", "line {lock_count + 3}: the release of session a0's S on r, granted on line 2,"),
    ("\r", "5.0s      1  a0 · 0"),
  ])
}

// Its own grants end none of its locks.
fn one_busy_writer() {
  rows = rows_for(lock_count, n => "{time(0, n)},a,{n},grant,r,X\n") + "1,b,1,grant,r,S\n"
  driver.play(rows, [
    ("", "Nobody was kept waiting."),
    ("!", "line {lock_count + 2}: the release of session a's X on r, granted on line 2,"),
    ("\r", "Nobody was kept waiting."),
  ])
}

fn main() {
  readers_before_one_writer()
  one_busy_writer()
}
