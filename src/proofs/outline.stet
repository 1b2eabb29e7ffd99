// The terms of the claims about folding, and why a walk from the roots reaches every row.
part of outline

// They're a single row, or three or more that have the same words.
pub spec fn may_share_row(log: History, rows: [Row], members: [Size]) -> Bool {
  members.size == 1
    or (members.size >= 3 and every member in members {
      words_at(log, rows, member) is not none
        and words_at(log, rows, member) == words_at(log, rows, members[0])
    })
}

spec fn words_at(log: History, rows: [Row], position: Size) -> Text? {
  wording.wanted(log, try rows.get(position))
}

pub spec fn is_shown(shown_rows: [ShownRow], row: Int) -> Bool {
  any shown in shown_rows {
    any member in shown.members { member == row }
  }
}

spec fn is_reached(shown_rows: [ShownRow], pending: [Visit], row: Size) -> Bool {
  is_shown(shown_rows, row) or any visit in pending { visit.shown.members.has(row) }
}

// It's a root, or the child of an earlier row.
spec fn is_attached(roots: [Size], children: [List<Size>], row: Size) -> Bool {
  roots.has(row) or any parent, beneath in children { parent < row and beneath.has(row) }
}

proof fn shows_each_row(forest: Forest, shown_rows: [ShownRow], count: Size) {
  require every row in 0..count { is_attached(forest.roots, forest.children, row) }
  require every root in forest.roots { is_shown(shown_rows, root) }
  require every parent, beneath in forest.children {
    if is_shown(shown_rows, parent) {
      every row in beneath { is_shown(shown_rows, row) }
    }
  }

  claim every row in 0..count { is_shown(shown_rows, row) }

  if count > 0 { shows_each_row(forest, shown_rows, count - 1) }
}
