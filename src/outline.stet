// Lays out the chain's rows as they're shown: folded or not, with the branches of their trees.
part proofs/outline

import ./chain { Row }
import ./history { History }
import ./wording

// Fewer rows than this aren't folded.
const min_fold = 3

// Deeper rows aren't indented further, so that their text stays on the screen.
const max_indent = 24

// A row as it's shown. `members` has the positions of the chain's rows that it stands for, and it
// names the first. `branches` draws the tree, to the left of its text.
pub data Entry { members: List<Size>, branches: Text = "" }

// The positions of the rows that are beneath no other, and of those directly beneath each row.
type Forest { roots: List<Size>, children: List<List<Size>> }

fn Forest.new(rows: [Row]) -> Forest {
  claim every row in 0..rows.size { is_attached(result.roots, result.children, row) }

  var roots = List<Size>(), children = List.filled(rows.size, List<Size>()), path = List<Size>()
  for position, row in rows {
    invariant every above in path { above < position }

    path.truncate(row.depth)
    if path.last() is some(parent) { children[parent].push(position) } else { roots.push(position) }
    path.push(position)
  }

  Forest { roots, children }
}

// `indent` goes before the branches of the entries directly beneath this one.
type Visit { entry: Entry, indent: Text = "" }

// So that no wait is hidden, the waiters of all of a folded row's sessions go beneath it.
pub fn lay_out(log: History, rows: [Row], is_folded: Bool) -> List<Entry> {
  claim every row in 0..rows.size { is_shown(result, row) }
  claim every entry in result { may_share_entry(log, rows, entry.members) }
  claim is_folded or every entry in result { entry.members.size == 1 }

  forest = Forest(rows)
  var entries = List<Entry>()
  var pending = forest.roots.reversed().map(root => Visit { entry: Entry { members: [root] } })
  while pending.pop() is some(visit) {
    invariant every entry in entries {
      may_share_entry(log, rows, entry.members) and (is_folded or entry.members.size == 1)
    }

    invariant every next in pending {
      may_share_entry(log, rows, next.entry.members) and (is_folded or next.entry.members.size == 1)
    }

    invariant every root in forest.roots { is_reached(entries, pending, root) }
    invariant every parent, children in forest.children {
      if is_shown(entries, parent) {
        every row in children { is_reached(entries, pending, row) }
      }
    }

    beneath = visit.entry.members.flat_map(member => forest.children[member])
    siblings = if is_folded { fold(log, rows, beneath) } else { apart(beneath) }
    pending += with_branches(siblings, visit.indent).reversed()
    entries.push(visit.entry)
  }

  proof shows_each_row(forest, entries, rows.size)
  entries
}

// Groups the rows that are alike, in the place of the first. `siblings` are beneath the same row.
fn fold(log: History, rows: [Row], siblings: [Size]) -> List<List<Size>> {
  claim every members in result { may_share_entry(log, rows, members) }
  claim every row in siblings {
    any members in result { members.has(row) }
  }

  by_words = siblings.group_by(row => wording.wanted(log, rows[row])).entry_list()
  prove every row in siblings {
    any alike in by_words { alike.value.has(row) }
  }

  groups = by_words.flat_map(alike => {
    if alike.key is none or alike.value.size < min_fold {
      apart(alike.value)
    } else {
      [alike.value]
    }
  })

  prove every alike in by_words {
    every row in alike.value {
      any members in groups { members.has(row) }
    }
  }

  groups.sorted_by(members => members[0])
}

fn apart(siblings: [Size]) -> List<List<Size>> { siblings.map(row => [row]) }

fn with_branches(siblings: [List<Size>], indent: Str) -> List<Visit> {
  claim result.size == siblings.size
  claim every position, members in siblings { result[position].entry.members == members }

  List.filled_by(siblings.size, position => {
    is_last = position == siblings.size - 1
    entry = Entry { members: siblings[position], branches: indent + branch(is_last) }
    Visit { entry, indent: deeper(indent, is_last) }
  })
}

fn branch(is_last: Bool) -> Str {
  if is_last { "└ " } else { "├ " }
}

fn deeper(indent: Str, is_last: Bool) -> Text {
  if indent.char_count() >= max_indent { return indent }
  indent + if is_last { "  " } else { "│ " }
}

// Where one of the chain's rows is shown.
pub fn place_of(entries: [Entry], row: Size) -> Size {
  entries.find_where(entry => entry.members.has(row)) else panic("every row is shown")
}

// The row that's named so many entries away, or at the nearest end. A move that doesn't leave a
// folded entry stays on the same one of its rows.
pub fn row_after_move(entries: [Entry], row: Size, distance: Int) -> Size {
  from = place_of(entries, row)
  to = (from + distance).clamp(0, entries.size - 1)
  if to == from { row } else { entries[to].members[0] }
}
