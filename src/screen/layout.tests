// The selection, the panes' scrolling, the pages, and screens of odd sizes.
import /src/model
import /src/samples { from_rows, pileup }
import ./viewer { Viewer, end, home, keys_from, large, page_down, page_up }

test "the panes share one selected session" {
  log = from_rows(pileup)
  expect Viewer(log).press(each("", "k", "jj{page_up}")).marked_names() == ["a", "a", "a"]
  expect Viewer(log).press(each("j", "\tj", "\t\tjj", "\x1b[Zjj")).marked_names() == ["b", "b", "b"]
  expect Viewer(log).press("\t{page_down}").marked_names() == ["d", "d"]
}

test "long lists scroll to the selection" {
  rows = List.filled_by(100, n => "0,s{n},t,{if n == 0 { "grant" } else { "request" }},r,X")
  screen = Viewer(from_rows(rows.join(" "))).press(page_down.repeat(10))
  expect screen.marked_names() == ["s99", "s99"]
  expect screen.shows("93-100 of 100") and screen.shows("95-100 of 100")
}

test "a pane with no room for a row says that it shows none" {
  expect Viewer(from_rows(pileup), (80, 14)).press("").shows(" 0 of 2 ")
}

test "at any height, a pane's position is a range of its rows" {
  screen = Viewer(from_rows(pileup), (80, each(0..20))).press(each("", "jjj"))
  for title in screen.text.lines().filter(line => line.starts_with("─")) {
    [.., range, "of", count, "─"] = title.words().list() else continue
    (first, some(last)) = range.cut('-') else continue
    expect ["1", first, last, count]
      .map(number => number.to_int() else panic("it's a number"))
      .is_sorted()
  }
}

test "a row that's too long is cut short before its note" {
  log = from_rows(samples.late_release)
  expect Viewer(log, (83, 24)).press("").shows("with 1 stuck behind it (try --late)")
  expect Viewer(log, (82, 24)).press("").shows("with 1 stuck behind … (try --late)")
  expect Viewer(log, (20, 24)).press("").shows("10.0s … (try --l…")
}

test "a name that looks blank isn't taken for the gutter" {
  log = from_rows("0,\u{a0},1,request,r,X 5,a,1,commit,,")
  expect Viewer(log, (58, 12))
    .press(end)
    .shows("5.0s \u{a0} wants X on r, no blocker in the l… (try")
}

test "Enter lists a session's locks, and everyone in its way" {
  rows = "0,a,ta,grant,r,X 1,c,tc,grant,q,S 2,b,tb,request,r,X 3,c,tc,request,r,S"
  screen = Viewer(from_rows(rows)).press("jj\r")
  expect screen.shows("Session c at 3.000s")
  expect screen.shows("has wanted S on r for 0s, in transaction tc")
  expect screen.shows("  a has held X on r for 3.0s, in transaction ta")
  expect screen.shows("  b has wanted X on r for 1.0s, in transaction tb")
  expect screen.shows("has held S on q for 2.0s, in transaction tc")
}

test "a page takes every key until it's closed" {
  log = from_rows(pileup)
  expect Viewer(log).press("?").shows("go to the next deadlock")
  expect Viewer(log).press("?{end}").shows("list the keys")
  expect Viewer(log).press("?l+{each("\x1b", "q", "\r")}") == Viewer(log).press("")
}

test "? lists f" {
  page = Viewer(from_rows(pileup)).press("?")
  expect page.shows("f          fold or unfold the chain's rows that say the same thing")
}

test "warnings are counted in the header, and listed by !" {
  screen = Viewer(samples.from_csv("1,a,t,release,r,S", ",S,X\nS,-,X\nX,-,X")).press("!")
  expect screen.shows("!: 2 warnings")
  expect screen.shows("conflict table: S waits for X, but not the reverse")
  expect screen.shows("line 2: session a releases S on r")
}

test "any keys work on a screen of any size" (seed: u64, choices: [u8; 20], columns: u8, rows: u8) {
  typed = keys_from("hlHL,.gdDw+++-0f\tjk\r\r!?", choices)
  world = model.each_world(seed, each(1, model.idle_ticks[0]))
  var viewer = Viewer(samples.from_world(world), (Int(columns), Int(rows) % 50))
  _ = viewer.press(typed)
  expect viewer.state.log().first <= viewer.state.cursor() <= viewer.state.log().last
}

test "a log can be a single commit, or span ten thousand years" {
  expect Viewer(from_rows("5,a,ta,commit,,")).press("l+-,.wd\t\tj\r").shows("Nobody is waiting.")
  ages = from_rows("""
    0000-01-01T00:00:00-23:00,a,ta,grant,r,X 0000-01-01T00:00:00Z,b,tb,request,r,X
    9999-12-31T23:59:59Z,c,tc,request,r,X
    """)
  expect Viewer(ages).press("+{home}L{end}0").shows("c wants X on r, a holds X (+1 more)")
  _ = Viewer(ages, each((1, 9), (11, 9))).press("+hL-")
}

test "a long name is cut off in its lane, but not in the chain or on its page" {
  name = "app-server-eu-west-1:50432"
  var viewer = Viewer(from_rows("0,{name},1,grant,r,X 5,b,2,request,r,X 9,b,2,abort,,"), large)
  screen = viewer.press("")
  expect screen.marked_names()[0] == "app-server-eu-west-…"
  expect screen.chain()[1] == "-b wants X on r, {name} holds X"
  expect viewer.press("\r").shows("Session {name} at 5.000s")
}
