// Runs the program's view with no terminal, and reads the screen as a user would. The tests in this
// folder all go through it.
import extra/term_ui as ui
import /src/app { App, Pane }
import /src/history { History }
import /src/palette
import /src/view

pub const home = "\x1b[H"
pub const end = "\x1b[F"
pub const page_up = "\x1b[5~"
pub const page_down = "\x1b[6~"

// This has room for the whole of a small log's ranking.
pub const tall = (80, 40)

// This has room for long rows too, but isn't so wide that the panes are side by side.
pub const large = (120, 40)

// Random keys, from among those that are `typeable`.
pub fn keys_from(typeable: Str, choices: [u8]) -> Text {
  choices.map(choice => "{Char(typeable[Int(choice) % typeable.size])}").join("")
}

// The program with a log open, on a screen of so many columns and rows.
pub data Viewer { state: App, size: (Int, Int) }

pub fn Viewer.new(take log: History, size: (Int, Int) = (80, 24)) -> Viewer {
  Viewer { state: App(log), size }
}

pub fn Viewer.press(edit self, typed: Str) -> Screen {
  var session = ui.Session.new(@size)
  session.send_keys(typed, uses_alt: false)
  frame = session.render((edit provider) => with ui.View = edit provider { view.show(edit @state) })
  Screen { text: frame.text() }
}

pub data Screen { text: Text }

pub fn Screen.shows(self, words: Str) -> Bool { @text.contains(words) }

pub fn Screen.header(self) -> Text { @text.lines()[0].trim_end() }

// This is for a log whose times are seconds.
pub fn Screen.cursor(self) -> Text {
  @text.words().first() else panic("the header begins with the time")
}

// The rows that have the selection's mark, without it.
pub fn Screen.marked_rows(self) -> List<Text> {
  @text.lines().filter_map(line => copy (try line.strip_prefix(palette.selection_mark)).trim())
}

// The first word of each, which is the name of whoever it's about.
pub fn Screen.marked_names(self) -> List<Text> {
  @marked_rows().map(row => copy (row.words().first_where(word => word[0].is_letter()) else ""))
}

// A pane is on the lines `first..next`, from its title. The panes mustn't be side by side.
fn Screen.find(self, pane: Pane) -> (Int, Int) {
  title = match pane {
    :sessions => "─ Sessions"
    :chain => "─ Chain of waits"
    :ranking => "─ Waiting caused"
  }

  lines = @text.lines()
  first = lines.find_where(line => line.starts_with(title)) else panic("it has each pane")
  below = lines[first + 1..lines.size - 1]  // The last line has the hints.
  (first, first + 1 + (below.find_where(line => line.starts_with("─")) else below.size))
}

// A pane's title, and its rows that aren't blank.
pub fn Screen.pane(self, pane: Pane) -> List<Text> {
  (first, next) = @find(pane)
  @text.lines()[first..next].filter(line => not line.is_blank()).map(line => copy line.trim_end())
}

// The lines above a pane, and those below it.
pub fn Screen.outside(self, pane: Pane) -> (Text, Text) {
  (first, next) = @find(pane)
  (@text.lines()[..first].join("\n"), @text.lines()[next..].join("\n"))
}

// The chain's rows, without their times and branches. Each level of the tree is a dash.
pub fn Screen.chain(self) -> List<Text> {
  @pane(:chain)[1..].map(row => {
    drawn = row.char_list()
    tree = drawn[9..]  // after the mark and the time
    indent = tree.find_where(char => char is not ' ' | '├' | '└' | '│') else 0
    "-".repeat(indent / 2) + tree[indent..].map(char => "{char}").join("")
  })
}

// The ranking's rows below its heading, with single spaces.
pub fn Screen.ranking(self) -> List<Text> {
  @pane(:ranking)[2..].map(row => row.trim_prefix(palette.selection_mark).words().list().join(" "))
}
