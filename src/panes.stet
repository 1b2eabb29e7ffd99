// Draws the header and the panes.
import extra/tui { Frame, Style }
import ./app { App, Pane }
import ./clock
import ./lanes { Activity }
import ./pages
import ./palette
import ./wording { Line }

pub fn draw_header(edit frame: Frame, state: App) {
  frame.put(1, 0, state.log().notation.exact(state.cursor()), palette.accent)
  waiting = state.timeline().waiting_count.level_at(state.cursor())
  frame.append("  {waiting} waiting", if waiting > 0 { palette.waiting } else { palette.muted })
  frame.append("  {clock.duration(state.scene.view.span())} in view", palette.muted)
  deadlock_count = state.timeline().deadlocks.size
  if deadlock_count > 0 {
    frame.append("  d: {deadlock_count.with_noun("deadlock", "deadlocks")}", palette.deadlocked)
  }

  warning_count = pages.warning_count(state.log())
  if warning_count > 0 {
    frame.append("  !: {warning_count.with_noun("warning", "warnings")}", palette.strong)
  }
}

pub fn draw_lanes(edit frame: Frame, state: App) {
  draw_title(edit frame, "Sessions", state.focus is :sessions)
  for activity in Activity.all {
    if activity is :absent { continue }
    frame.append(" {activity.glyph}", activity.style)
    frame.append(" {activity.name} ", palette.muted)
  }

  count = state.log().sessions.size
  (first, end) =
    visible_rows(count, state.selected_place(:sessions) else 0, frame.rows - lanes.first_lane_row)
  draw_position(edit frame, first, end, count)
  lanes.draw(edit frame, state, first)
}

pub fn draw_chain(edit frame: Frame, state: App) {
  folded = if state.scene.is_folded { ", folded" } else { "" }
  draw_title(edit frame, "Chain of waits at the cursor{folded}", state.focus is :chain)
  shown_rows = state.scene.shown_rows.value
  if shown_rows.is_empty() { return frame.put(2, 1, "Nobody is waiting.", palette.muted) }
  draw_list(edit frame, state, :chain, 1, shown_rows.size, place => ListRow {
    line: wording.chain_row(state.log(), state.scene.rows.value, shown_rows[place], state.cursor()),
    is_marked: state.is_selection_folded_at(place),
  })
}

pub fn draw_ranking(edit frame: Frame, state: App) {
  draw_title(edit frame, "Waiting caused in view", state.focus is :ranking)
  culprits = state.scene.culprits.value
  if culprits.is_empty() {
    return frame.put(2, 1, "Nobody was kept waiting.", palette.muted)
  }

  frame.put(1, 1, wording.ranking_heading, palette.muted)
  draw_list(edit frame, state, :ranking, 2, culprits.size, place => ListRow {
    line: wording.ranking_row(state.timeline(), culprits[place], state.scene.view),
  })
}

fn draw_title(edit frame: Frame, title: Str, has_focus: Bool) {
  frame.put(0, 0, "─".repeat(frame.columns), palette.muted)
  frame.put(
    1,
    0,
    " {title} ",
    if has_focus { Style { ..palette.accent, reverse: true } } else { palette.strong },
  )
}

// The rows `first..end` that fit, with the selected one as near to the middle as it can be.
fn visible_rows(count: Size, selected: Size, room: Int) -> (Size, Size) {
  shown = room.clamp(0, count)
  first = (selected - shown / 2).clamp(0, count - shown)
  (first, first + shown)
}

fn draw_position(edit frame: Frame, first: Size, end: Size, count: Size) {
  if end - first == count { return }
  text = if first == end { " 0 of {count} " } else { " {first + 1}-{end} of {count} " }
  frame.put(frame.columns - text.size - 1, 0, text, palette.muted)
}

// The selected row always has the selection's mark, and another can ask for it too.
data ListRow { line: Line, is_marked: Bool = false }

fn draw_list(
  edit frame: Frame,
  state: App,
  pane: Pane,
  top: Int,
  count: Size,
  row_at: fn(Size) -> ListRow,
) {
  selected = state.selected_place(pane)
  (first, end) = visible_rows(count, selected else 0, frame.rows - top)
  draw_position(edit frame, first, end, count)
  for place in first..end {
    row = row_at(place)
    is_selected = selected == some(place)
    mark = if is_selected or row.is_marked { palette.selection_mark } else { " " }
    frame.put(0, top + place - first, mark, palette.accent)
    append_line(edit frame, row.line, is_selected and state.focus == pane)
  }
}

fn append_line(edit frame: Frame, line: Line, is_highlighted: Bool) {
  (column, row) = frame.write_position()
  (gutter, body) = (line.gutter.text, line.body())
  width = tui.display_width(gutter) + tui.row_width(body) + tui.display_width(line.note)
  excess = column + width - frame.columns

  // To make room for a note, a head gives up its empty gutter.
  dropped = if gutter.is_blank() and not line.note.is_empty() {
    excess.clamp(0, gutter.size)
  } else {
    0
  }

  frame.append(gutter[dropped..], Style { ..line.gutter.style, reverse: is_highlighted })
  for run in body {
    frame.append(run.text, Style { ..run.style, reverse: is_highlighted })
  }

  note_style = Style { ..palette.strong, reverse: is_highlighted }
  frame.append(line.note, note_style)
  if excess > dropped {
    // A long note mustn't crowd out what it's about.
    note = tui.truncate(line.note, frame.columns / 2)
    frame.put(frame.columns - tui.display_width(note) - 1, row, "…", palette.muted)
    frame.append(note, note_style)
  }
}
