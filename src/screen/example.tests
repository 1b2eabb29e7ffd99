// The log in examples/, which README.md shows.
import /src/history { History }
import /src/samples
import ./viewer { Viewer, home, keys_from, tall }

const example_log: [u8] = embed "../../examples/freeze.csv"
const example_table: [u8] = embed "../../examples/postgres-conflicts.csv"

// The example's lines from this time of day.
fn example(start: Str, is_late: Bool) -> History {
  csv = example_log.utf8_lossy()
  rows = csv.lines()[1..].filter(line => line >= "2027-01-07 {start}").join("\n")
  samples.from_csv(rows, example_table.utf8_lossy(), is_late)
}

test "f folds the example's chain, and stays on while the cursor moves" {
  log = example("14:00:00", false)
  unfolded = Viewer(log, tall).press("g14:02:00\r").pane(:chain)
  expect unfolded[0].starts_with("─ Chain of waits at the cursor ─") and unfolded[1..].size == 9
  screen = Viewer(log, tall).press(each("g14:02:00\rf", "f{home}g14:02:00\r"))
  expect screen.shows("  8 waiting")
  expect screen.pane(:chain)[0].starts_with("─ Chain of waits at the cursor, folded ─")
  expect screen.pane(:chain)[1..] == [
    "›        4103 has been idle in transaction for 1m18s, with 8 stuck behind it",
    "   47.5s └ 4106 wants AccessExclusive on orders, 4103 holds AccessShare",
    "   33.5s   ├ 4112 and 5 others want RowExclusive on orders, queued behind 4106",
    "   25.7s   └ 4102 wants AccessShare on orders, queued behind 4106",
  ]
}

test "the example's culprit is the suspect if its log begins in the freeze" {
  screen = Viewer(example("14:01:00", true), (100, 50)).press("")
  expect screen.header().starts_with(" 2027-01-07 14:04:27.345")
  expect screen.chain()[0]
    == "unknown blocker of orders, with 13 stuck behind it (suspect: 4103 · 88210)"
  expect screen.ranking()[..2]
    == ["39m57s 13 unknown · orders (suspect: 4103 · 88210)", "1m16s 12 4106 · 88214 idle 6.4s"]
  without_late = Viewer(example("14:01:00", false), tall).press("")
  expect without_late.ranking()[0].starts_with("37m14s 12 4106")
}

test "the example's suspect shows in both panes at any usual width" {
  screen = Viewer(example("14:01:00", true), (each(80, 139, 140, 163, 164, 250), 24)).press("")
  expect screen.shows("unknown · orders (suspect: 4103 · 88210)")
  expect screen.shows("unknown blocker of orders, with 13 stuck behind it (suspect: 4103 · 88210)")
}

test "--late changes nothing in the whole example" (choices: [u8; 8]) {
  typed = keys_from("hlHL,.dw++-\tjk\r!", choices)
  expect Viewer(example("14:00:00", true), tall).press(typed)
    == Viewer(example("14:00:00", false), tall).press(typed)
}

test "stuck and the worst moment take in the end of a log that's taken during the freeze" {
  rows = example_log.utf8_lossy().lines()[1..71].join("\n")
  log = samples.from_csv(rows, example_table.utf8_lossy())
  screen = Viewer(log, tall).press(each("", "{home}\t\t\r"))
  expect screen.header().starts_with(" 2027-01-07 14:04:27.345")
  expect screen.ranking() == ["30m10s 13 4103 · 88210 idle 3m46s"]
}
