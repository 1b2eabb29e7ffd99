fn has_conflict(text: Str, wanted: Str, other: Str) -> Bool {
  parsed = parse(text)
  parsed.has(
    parsed.find(wanted) else panic("no such kind"),
    parsed.find(other) else panic("no such kind"),
  )
}

fn refusal(text: Str) -> Text {
  _ = parse(text) catch problem { return "{problem}" }
  "accepted"
}

test "a row is the requested kind, in any order and any case" {
  text = ",S,U\n u , - , x \nS,,X\n"
  expect has_conflict(text, "S", "U") and has_conflict(text, "u", "u")
  expect not has_conflict(text, "U", "S") and not has_conflict(text, "S", "S")
}

test "a table that's incomplete or ambiguous is refused" {
  expect refusal("") == "line 1: the table is empty"
  expect refusal("kinds") == "line 1: the header names no lock kinds"
  expect refusal(",S,") == "line 1: a lock kind has no name"
  expect refusal(",S,s") == "line 1: s is named twice"
  expect refusal(",S,X\nS,-,X") == "line 1: X has no row"
  expect refusal(",S,X\nS,-") == "line 2: expected 3 cells, but found 2"
  expect refusal(",S\nU,-") == `line 2: the header has no lock kind "U"`
  expect refusal(",S\nS,-\n\nS,X") == "line 4: S already has a row"
  expect refusal(",S\nS,yes") == `line 2: expected X for a conflict or - for none, not "yes"`
  expect refusal(",S\nS,\"X").starts_with("line 2: ")
}
