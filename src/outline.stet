// Lays out the chain's rows as the pane shows them, with the branches of their trees.
import ./chain { Row }

// Deeper rows aren't indented further, so that their text stays on the screen.
const max_indent = 24

// A row as it's shown. `members` has the positions of the chain's rows that it stands for, and it
// names the first. `branches` draws the tree, to the left of its text.
pub data Entry { members: List<Size>, branches: Text = "" }

// The positions of the rows that are beneath no other, and of those directly beneath each row.
type Forest { roots: List<Size>, children: List<List<Size>> }

fn Forest.new(rows: [Row]) -> Forest {
  var roots = List<Size>(), children = List.filled(rows.size, List<Size>()), path = List<Size>()
  for position, row in rows {
    path.truncate(row.depth)
    if path.last() is some(parent) { children[parent].push(position) } else { roots.push(position) }
    path.push(position)
  }

  Forest { roots, children }
}

// `indent` goes before the branches of the entries directly beneath this one.
type Visit { entry: Entry, indent: Text = "" }

pub fn lay_out(rows: [Row]) -> List<Entry> {
  forest = Forest(rows)
  var entries = List<Entry>()
  var pending = forest.roots.reversed().map(root => Visit { entry: Entry { members: [root] } })
  while pending.pop() is some(visit) {
    siblings = forest.children[visit.entry.members[0]]
    for position, row in reverse siblings {
      is_last = position == siblings.size - 1
      entry = Entry { members: [row], branches: visit.indent + branch(is_last) }
      pending.push(Visit { entry, indent: deeper(visit.indent, is_last) })
    }

    entries.push(visit.entry)
  }

  entries
}

fn branch(is_last: Bool) -> Str {
  if is_last { "└ " } else { "├ " }
}

fn deeper(indent: Str, is_last: Bool) -> Text {
  if indent.char_count() >= max_indent { return indent }
  indent + if is_last { "  " } else { "│ " }
}
