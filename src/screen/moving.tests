// Moving the cursor through time, and zooming.
import /src/model
import /src/samples { from_rows, pileup }
import ./viewer { Viewer, end, home, large, tall }

test "it opens on the worst pileup" {
  screen = Viewer(from_rows(pileup)).press("")
  expect screen.header() == " 30.000s  3 waiting  1m20s in view"
  expect screen.shows("a has been idle in transaction for 30.0s, with 3 stuck behind it")
}

test "keys move the cursor" {
  log = from_rows(pileup)
  expect Viewer(log).press(each("l", "\x1b[C")).cursor().starts_with("31.")
  expect Viewer(log).press(each("lh", "\x1b[D\x1b[C", "{end}w")).cursor() == "30.000s"
  expect Viewer(log).press(each("L", "\x1b[1;2C", "..")).cursor() == "70.000s"
  expect Viewer(log).press(each("+H", ",,", "l,,,")).cursor() == "10.000s"
  expect Viewer(log).press(each(home, ",,,,,")).cursor() == "0.000s"
  expect Viewer(log).press(each(end, ".....")).cursor() == "80.000s"
  expect Viewer(log).press(home).shows("Nobody is waiting.")
}

test "keys zoom" {
  log = from_rows(pileup)
  expect Viewer(log).press(each("+", "=", "++-")).shows("40.0s in view")
  expect Viewer(log).press("+++0") == Viewer(log).press("")
}

test "g goes to a time, or says why it can't" {
  log = from_rows(pileup)
  expect Viewer(log).press("g{each("12.5", " 12.500s ", "-17.5s", "0\rg+12500ms")}\r").cursor()
    == "12.500s"
  expect Viewer(log).press("g{each("", "q", "+", "14:00")}\r").shows("That isn't a time.")
  expect Viewer(log).press("g{each("81", "-1m")}\r").shows("That's outside the log.")
  expect Viewer(log).press("g80\r").cursor() == "80.000s"
  expect Viewer(log).press("g5\x1b") == Viewer(log).press("")
}

test "a typed time is on the log's clock, and may be across midnight" {
  log = from_rows("2027-01-07T23:58:00+02,a,ta,grant,r,X 2027-01-08T00:05:00+02,a,ta,commit,,")
  typed = each("00:01", "00:01:00.0", "2027-01-08 00:01:00", "2027-01-07T22:01:00Z", "+3m")
  expect Viewer(log).press("g{typed}\r").header().starts_with(" 2027-01-08 00:01:00.000")
  expect Viewer(log).press("{end}g23:59\r").header().starts_with(" 2027-01-07 23:59:00.000")
}

test "an instant looks the same going forward, going backward and jumping" (seed: u64, pick: u8) {
  world = model.each_world(seed)
  times = Set.of(world.lines.map(line => line.at)).keys()
  at = times[Int(pick) % times.size]
  opened = Viewer(samples.from_world(world), tall)

  // These logs are so short that a column is a microsecond.
  routes: List<Text> = [
    home + "l".repeat(at - times[0]),
    end + "h".repeat(world.end() - at),
    "g0.{at.zero_pad(6)}\r",
  ]
  screens = routes.map(typed => {
    var viewer = copy opened
    viewer.press(typed)
  })

  expect screens[0] == screens[2] and screens[1] == screens[2]
}

test "a timestamp with no offset is UTC, and all are shown at the first line's offset" {
  log = from_rows("""
    2027-01-07T15:00:00+01:00,a,1,grant,r,X 2027-01-07T14:00:10,b,2,request,r,X
    2027-01-07T09:00:40-05:00,a,1,commit,,
    """)
  screen = Viewer(log, large).press("")
  expect screen.header().starts_with(" 2027-01-07 15:00:10.000")
  expect screen.ranking() == ["30.0s 1 a · 1 idle 40.0s"]
}
