// Lays out the chain's rows as they're shown: folded or not, with the branches of their trees.
part proofs/outline

import ./chain { Row }
import ./history { History }
import ./wording

// Fewer rows than this aren't folded.
const min_fold = 3

// Deeper rows aren't indented further, so that their text stays on the screen.
const max_indent = 24

// A row as it's shown. `members` has the positions of the chain's rows that it stands for, and it
// names the first. `branches` draws the tree, to the left of its text.
pub data ShownRow { members: List<Size>, branches: Text = "" }

// The positions of the rows that are beneath no other, and of those directly beneath each row.
type Forest { roots: List<Size>, children: List<List<Size>> }

fn Forest.new(rows: [Row]) -> Forest {
  claim every row in 0..rows.size { is_attached(result.roots, result.children, row) }

  var roots = List<Size>(), children = List.filled(rows.size, List<Size>()), path = List<Size>()
  for position, row in rows {
    invariant every above in path { above < position }

    path.truncate(row.depth)
    if path.last() is some(parent) { children[parent].push(position) } else { roots.push(position) }
    path.push(position)
  }

  Forest { roots, children }
}

// `indent` goes before the branches of the rows directly beneath this one.
type Visit { shown: ShownRow, indent: Text = "" }

// So that no wait is hidden, the waiters of all of a folded row's sessions go beneath it.
pub fn lay_out(log: History, rows: [Row], is_folded: Bool) -> List<ShownRow> {
  claim every row in 0..rows.size { is_shown(result, row) }
  claim every shown in result { may_share_row(log, rows, shown.members) }
  claim is_folded or every shown in result { shown.members.size == 1 }

  forest = Forest(rows)
  var shown_rows = List<ShownRow>()
  var pending = forest.roots.reversed().map(root => Visit { shown: ShownRow { members: [root] } })
  while pending.pop() is some(visit) {
    invariant every shown in shown_rows {
      may_share_row(log, rows, shown.members) and (is_folded or shown.members.size == 1)
    }

    invariant every next in pending {
      may_share_row(log, rows, next.shown.members) and (is_folded or next.shown.members.size == 1)
    }

    invariant every root in forest.roots { is_reached(shown_rows, pending, root) }
    invariant every parent, children in forest.children {
      if is_shown(shown_rows, parent) {
        every row in children { is_reached(shown_rows, pending, row) }
      }
    }

    beneath = visit.shown.members.flat_map(member => forest.children[member])
    siblings = if is_folded { fold(log, rows, beneath) } else { apart(beneath) }
    pending += with_branches(siblings, visit.indent).reversed()
    shown_rows.push(visit.shown)
  }

  proof shows_each_row(forest, shown_rows, rows.size)
  shown_rows
}

// Groups the rows that are alike, in the place of the first. `siblings` are beneath the same row.
fn fold(log: History, rows: [Row], siblings: [Size]) -> List<List<Size>> {
  claim every members in result { may_share_row(log, rows, members) }
  claim every row in siblings {
    any members in result { members.has(row) }
  }

  by_words = siblings.group_by(row => wording.wanted(log, rows[row])).entry_list()
  prove every row in siblings {
    any alike in by_words { alike.value.has(row) }
  }

  groups = by_words.flat_map(alike => {
    if alike.key is none or alike.value.size < min_fold {
      apart(alike.value)
    } else {
      [alike.value]
    }
  })

  prove every alike in by_words {
    every row in alike.value {
      any members in groups { members.has(row) }
    }
  }

  groups.sorted_by(members => members[0])
}

fn apart(siblings: [Size]) -> List<List<Size>> { siblings.map(row => [row]) }

fn with_branches(siblings: [List<Size>], indent: Str) -> List<Visit> {
  claim result.size == siblings.size
  claim every position, members in siblings { result[position].shown.members == members }

  List.filled_by(siblings.size, position => {
    is_last = position == siblings.size - 1
    shown = ShownRow { members: siblings[position], branches: indent + branch(is_last) }
    Visit { shown, indent: deeper(indent, is_last) }
  })
}

fn branch(is_last: Bool) -> Str {
  if is_last { "└ " } else { "├ " }
}

fn deeper(indent: Str, is_last: Bool) -> Text {
  if indent.char_count() >= max_indent { return indent }
  indent + if is_last { "  " } else { "│ " }
}

// Where one of the chain's rows is shown.
pub fn place_of(shown_rows: [ShownRow], row: Size) -> Size {
  shown_rows.find_where(shown => shown.members.has(row)) else panic("every row is shown")
}

// The row that's named so many places away, or at the nearest end. A move that doesn't leave a
// folded row stays on the same one of its members.
pub fn row_after_move(shown_rows: [ShownRow], row: Size, distance: Int) -> Size {
  from = place_of(shown_rows, row)
  to = (from + distance).clamp(0, shown_rows.size - 1)
  if to == from { row } else { shown_rows[to].members[0] }
}
