import ./clock
import ./samples { from_rows }
import ./scene { Scene }
import ./timeline { Timeline }

fn drawn(scene: Scene) -> List<Text> {
  scene.shown_rows.value.map(shown => {
    samples.text_of(
      wording.chain_row(scene.timeline.log, scene.rows.value, shown, scene.view.cursor)
    )
  })
}

fn folded(log: History, seconds: Int) -> List<Text> {
  var scene = Scene(Timeline(log))
  scene.toggle_folding()
  scene.look(scene.view.jumped_to(seconds * clock.second))
  drawn(scene)
}

test "three rows that are alike fold into the first, and two don't" {
  log = from_rows(samples.three_readers)
  expect folded(log, 3) == [
    "        a has been idle in transaction for 3.0s, with 3 stuck behind it",
    "   2.0s ├ d wants S on r, a holds X",
    "   1.0s ├ e wants S on q, a holds X",
    "     0s └ c wants S on r, a holds X",
  ]
  expect folded(log, 5) == [
    "        a has been idle in transaction for 5.0s, with 4 stuck behind it",
    "   4.0s ├ d and 2 others want S on r, a holds X",
    "   3.0s └ e wants S on q, a holds X",
  ]
  expect folded(log, 8) == [
    "        a has been idle in transaction for 8.0s, with 3 stuck behind it",
    "   6.0s ├ e wants S on q, a holds X",
    "   5.0s ├ c wants S on r, a holds X",
    "   4.0s └ b wants S on r, a holds X",
  ]
}

test "rows that differ in +N more aren't alike" {
  log = from_rows("""
    0,a,1,grant,r,X 1,d,4,request,r,S 2,e,5,request,r,X 3,c,3,request,r,S 4,b,2,request,r,S
    5,g,7,request,r,S 9,g,7,cancel,r,S 10,a,1,commit,,
    """)
  expect folded(log, 6) == [
    "        a has been idle in transaction for 6.0s, with 5 stuck behind it",
    "   5.0s ├ d wants S on r, a holds X",
    "   4.0s ├ e wants X on r, a holds X (+1 more)",
    "   3.0s └ c and 2 others want S on r, a holds X (+1 more)",
  ]
}

const unblocked_readers = """
  0,b,2,request,r,S 1,c,3,request,r,S 2,d,4,request,r,S 9,a,1,commit,, 9,b,2,grant,r,S
  9,c,3,grant,r,S 9,d,4,grant,r,S
  """

test "rows fold beneath an unknown blocker" {
  expect folded(from_rows(unblocked_readers, is_late: true), 5) == [
    "        unknown blocker of r, with 3 stuck behind it (suspect: a · 1)",
    "   5.0s └ b and 2 others want S on r, behind the unknown blocker",
  ]
}

test "rows that are beneath no row don't fold" {
  expect folded(from_rows(unblocked_readers), 5) == [
    "   5.0s b wants S on r, no blocker in the log (try --late)",
    "   4.0s c wants S on r, no blocker in the log (try --late)",
    "   3.0s d wants S on r, no blocker in the log (try --late)",
  ]
}

test "the waiters of a folded row's sessions stay beneath it, and fold by their own blockers" {
  log = from_rows("""
    0,a,ta,grant,r,X 0,b,tb,grant,p,X 0,d,td,grant,q,X 0,b,tb,request,r,S 0,c,tc,request,r,S
    0,d,td,request,r,S 0,e,te,request,q,S 0,f,tf,request,q,S 0,g,tg,request,q,S 0,h,th,request,p,X
    0,g,tg,grant,s,X 0,i,ti,request,s,S
    """)
  expect folded(log, 0) == [
    "        a is active, with 8 stuck behind it",
    "     0s └ b and 2 others want S on r, a holds X",
    "     0s   ├ h wants X on p, b holds X",
    "     0s   └ e and 2 others want S on q, d holds X",
    "     0s     └ i wants S on s, g holds X",
  ]
}

test "a deadlock's members fold, and its circle is still named" {
  rows = """
    0,a,ta,grant,r,X 0,b,tb,grant,q,S 0,c,tc,grant,q,S 0,d,td,grant,q,S 0,d,td,request,r,S
    0,c,tc,request,r,S 0,b,tb,request,r,S 1,a,ta,request,q,X
    """
  circle: List<Text> = [
    "     0s ├ a wants X on q, b holds S (+2 more)",
    "   1.0s └ b and 2 others want S on r, a holds X",
  ]
  lasting = folded(from_rows(rows), 1)
  broken = folded(from_rows("{rows} 1,a,ta,abort,,"), 1)
  expect lasting[0] == "        DEADLOCK of a, b, c, d" and lasting[1..] == circle
  expect broken[0] == "{lasting[0]}, broken in this same instant" and broken[1..3] == circle
}

test "rows fold where the tree is too deep to be indented further" {
  links = List.filled_by(30, n => "0,s{n},1,grant,r{n},X 0,s{n + 1},1,request,r{n},S")
  rows = folded(from_rows("{links.join(" ")} 0,x,1,request,r20,S 0,y,1,request,r20,S"), 0)
  expect rows.size == 31 and rows[21].ends_with("└ s21 and 2 others want S on r20, s20 holds X")
}

// A slow model of folding, which reads only the text of the unfolded chain.
type Sentence { waited: Text, name: Text, words: Text, depth: Int, parent: Size? }

fn read_sentences(lines: [Text]) -> List<Sentence> {
  var sentences = List<Sentence>()
  for line in lines {
    plain = line[8..].replace("├", " ").replace("└", " ").replace("│", " ")
    depth = plain.size - plain.trim_start().size
    (name, some(words)) = plain.trim_start().cut(' ') else panic("a row has several words")
    parent = sentences.find_last_where(above => above.depth < depth)
    sentences.push(Sentence { waited: line[..8], name, words, depth, parent })
  }

  sentences
}

// The position of the row that names or counts this one.
fn shown_by(sentences: [Sentence], position: Size) -> Size {
  row = sentences[position]
  alike = List
    .filled_by(sentences.size, n => n)
    .filter(n => sentences[n].parent == row.parent and sentences[n].words == row.words)
  if row.parent is not none and alike.size >= 3 { alike[0] } else { position }
}

fn model_lines(sentences: [Sentence], above: Size? = none, indent: Str = "") -> List<Text> {
  positions = List.filled_by(sentences.size, n => n)
  beneath = positions.filter(n => {
    shown_by(sentences, n) == n
      and sentences[n].parent.map(parent => shown_by(sentences, parent)) == above
  })

  var lines = List<Text>()
  for position in beneath {
    (fork, stem) = if above is none {
      ("", "")
    } else if beneath.last() == some(position) {
      ("└ ", "  ")
    } else {
      ("├ ", "│ ")
    }

    row = sentences[position]
    others = positions.count(n => n != position and shown_by(sentences, n) == position)
    words = if others == 0 {
      row.words
    } else {
      row.words.replace("wants", "and {others} others want")
    }

    lines.push("{row.waited}{indent}{fork}{row.name} {words}")
    lines += model_lines(sentences, position, indent + stem)
  }

  lines
}

test "the folded chain is what the model makes of the unfolded one" (seed: u64) {
  log = samples.crowd(seed)
  var scene = Scene(Timeline(log))
  for seconds in 0..=4 {
    scene.look(scene.view.jumped_to(seconds * clock.second))
    expect folded(log, seconds) == model_lines(read_sentences(drawn(scene)))
  }
}
