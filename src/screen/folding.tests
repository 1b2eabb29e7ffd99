// Folding the chain with f.
import /src/clock
import /src/palette
import /src/samples { from_rows }
import ./viewer { Screen, Viewer, home, keys_from, page_down, tall }

// x, y and z each wait for a and for b, so x also has a row that says "(shown above)".
const shared_waiters = """
  0,a,1,grant,r,X 0,b,2,grant,q,X 0,x,3,request,r,S 0,y,4,request,r,S 0,z,5,request,r,S
  0,x,3,request,q,S 0,y,4,request,q,S 0,z,5,request,q,S 0,w,6,request,p,S
  """

// This has room for the whole of a crowd's chain.
const crowd_size = (90, 90)

// The places of the chain's rows that have the selection's mark.
fn chain_marks(screen: Screen) -> List<Int> {
  rows = screen.pane(:chain)[1..]
  List.filled_by(rows.size, n => n).filter(n => rows[n].starts_with(palette.selection_mark))
}

test "a folded row has the mark for any of its sessions, and moving onto it selects the first" {
  log = from_rows(samples.three_readers)
  on_b = "g5\r\tjjjjf"
  expect Viewer(log, tall).press(on_b).marked_names() == ["b", "d"]
  expect Viewer(log, tall).press("{on_b}\r").shows("Session b at 5.000s")
  expect Viewer(log, tall).press("{on_b}\r\rj").marked_names() == ["e", "e"]
  expect Viewer(log, tall).press("{on_b}\r\rjk").marked_names() == ["d", "d"]
  expect Viewer(log, tall).press("{on_b}f").marked_names() == ["b", "b"]
}

test "a key that stays on a folded row keeps the selected session" {
  rows = "0,a,ta,grant,r,X 0,b,tb,request,r,S 0,c,tc,request,r,S 0,d,td,request,r,S"
  expect Viewer(from_rows(rows)).press("fjj\t{each("", "j", page_down)}").marked_names()
    == ["c", "b"]
}

test "the selection can pass a folded session's other row, where both have the mark" {
  log = from_rows(shared_waiters)
  expect List.filled_by(6, n => chain_marks(Viewer(log, tall).press("f\t{"j".repeat(n)}")))
    == [[0], [1], [2], [1, 3], [4], [4]]
  expect chain_marks(Viewer(log, tall).press("f\tjjjk")) == [2]
}

test "f keeps the choice among a session's rows" {
  log = from_rows(shared_waiters)
  expect chain_marks(Viewer(log, tall).press(each("\tjjjjj", "\tjjjjjff", "f\tjjjf"))) == [5]
  expect chain_marks(Viewer(log, tall).press("\tjjjjjfj")) == [4]
}

test "the chain's position and its paging go by the rows as they're shown" {
  rows = List.filled_by(39, n => "0,a,1,grant,r{n / 3},X 0,s{n},1,request,r{n / 3},S")
  var viewer = Viewer(from_rows(rows.join(" ")))
  expect viewer.press("f").pane(:chain)[0].ends_with(" 1-6 of 14 ─")
  paged = viewer.press("\t{page_down}")
  expect paged.pane(:chain)[0].ends_with(" 8-13 of 14 ─") and paged.marked_names() == ["s27", "s27"]
  expect viewer.press("f").pane(:chain)[0].ends_with(" 26-31 of 40 ─")
}

test "f changes only the chain's pane, and twice changes nothing" (seed: u64, choices: [u8; 12]) {
  var viewer = Viewer(samples.crowd(seed), crowd_size)
  before = viewer.press("\t" + keys_from("jjjjjkf\t,.d+", choices))
  selected = viewer.state.selected
  expect viewer.press("f").outside(:chain) == before.outside(:chain)
  expect viewer.state.selected == selected
  expect viewer.press("f") == before
}

test "a folded instant looks the same going forward, going backward and jumping" (seed: u64) {
  opened = Viewer(samples.crowd(seed), crowd_size)
  times = Set.of(opened.state.log().changes.map(change => change.at)).keys()
  position = Int(seed % 16) % times.size
  routes: List<Text> = [
    "f{home}{".".repeat(position)}",
    "f....{",".repeat(times.size - 1 - position)}",
    "g{times[position] / clock.second}\rf",
  ]
  screens = routes.map(typed => {
    var viewer = copy opened
    viewer.press(typed)
  })

  expect screens[0] == screens[2] and screens[1] == screens[2]
}
