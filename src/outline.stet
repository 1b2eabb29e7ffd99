// Lays out the chain's rows as they're shown: folded or not, with the branches of their trees.
import ./chain { Row }
import ./history { History }
import ./wording

// Fewer rows than this aren't folded.
const min_fold = 3

// Deeper rows aren't indented further, so that their text stays on the screen.
const max_indent = 24

// A row as it's shown. `members` has the positions of the chain's rows that it stands for, and it
// names the first. `branches` draws the tree, to the left of its text.
pub data Entry { members: List<Size>, branches: Text = "" }

// The positions of the rows that are beneath no other, and of those directly beneath each row.
type Forest { roots: List<Size>, children: List<List<Size>> }

fn Forest.new(rows: [Row]) -> Forest {
  var roots = List<Size>(), children = List.filled(rows.size, List<Size>()), path = List<Size>()
  for position, row in rows {
    path.truncate(row.depth)
    if path.last() is some(parent) { children[parent].push(position) } else { roots.push(position) }
    path.push(position)
  }

  Forest { roots, children }
}

// `indent` goes before the branches of the entries directly beneath this one.
type Visit { entry: Entry, indent: Text = "" }

// So that no wait is hidden, the waiters of all of a folded row's sessions go beneath it.
pub fn lay_out(log: History, rows: [Row], is_folded: Bool) -> List<Entry> {
  forest = Forest(rows)
  var entries = List<Entry>()
  var pending = forest.roots.reversed().map(root => Visit { entry: Entry { members: [root] } })
  while pending.pop() is some(visit) {
    beneath = visit.entry.members.flat_map(member => forest.children[member])
    siblings = if is_folded { fold(log, rows, beneath) } else { apart(beneath) }
    for position, members in reverse siblings {
      is_last = position == siblings.size - 1
      entry = Entry { members, branches: visit.indent + branch(is_last) }
      pending.push(Visit { entry, indent: deeper(visit.indent, is_last) })
    }

    entries.push(visit.entry)
  }

  entries
}

// Groups the rows that are alike, in the place of the first. `siblings` are beneath the same row.
fn fold(log: History, rows: [Row], siblings: [Size]) -> List<List<Size>> {
  var groups = List<List<Size>>()
  for words, alike in siblings.group_by(row => wording.wanted(log, rows[row])) {
    if words is not none and alike.size >= min_fold {
      groups.push(alike)
    } else {
      groups += apart(alike)
    }
  }

  groups.sorted_by(members => members[0])
}

fn apart(siblings: [Size]) -> List<List<Size>> { siblings.map(row => [row]) }

// Where one of the chain's rows is shown.
pub fn place_of(entries: [Entry], row: Size) -> Size {
  entries.find_where(entry => entry.members.has(row)) else panic("every row is shown")
}

// The row that's named so many entries away, or at the nearest end. A move that doesn't leave a
// folded entry stays on the same one of its rows.
pub fn row_after_move(entries: [Entry], row: Size, distance: Int) -> Size {
  from = place_of(entries, row)
  to = (from + distance).clamp(0, entries.size - 1)
  if to == from { row } else { entries[to].members[0] }
}

fn branch(is_last: Bool) -> Str {
  if is_last { "└ " } else { "├ " }
}

fn deeper(indent: Str, is_last: Bool) -> Text {
  if indent.char_count() >= max_indent { return indent }
  indent + if is_last { "  " } else { "│ " }
}
