// Draws the header and the panes.
import extra/tui { Frame, Run }
import ./app { App }
import ./clock
import ./lanes { Activity }
import ./palette
import ./wording

pub fn draw_header(edit frame: Frame, state: App) {
  frame.put(1, 0, state.log().notation.exact(state.cursor()), palette.accent)
  waiting = state.timeline().waiting_count.level_at(state.cursor())
  frame.append("  {waiting} waiting", if waiting > 0 { palette.waiting } else { palette.muted })
  frame.append("  {clock.duration(state.scene.view.span())} in view", palette.muted)
}

pub fn draw_lanes(edit frame: Frame, state: App) {
  draw_title(edit frame, "Sessions")
  for activity in Activity.all {
    if activity is :absent { continue }
    frame.append(" {activity.glyph}", activity.style)
    frame.append(" {activity.name} ", palette.muted)
  }

  lanes.draw(edit frame, state, 0)
}

pub fn draw_chain(edit frame: Frame, state: App) {
  draw_title(edit frame, "Chain of waits at the cursor")
  rows = state.scene.rows.value
  if rows.is_empty() { frame.put(2, 1, "Nobody is waiting.", palette.muted) }
  for line, row in rows.first_items(frame.rows) {
    draw_runs(edit frame, line + 1, wording.chain_row(state.log(), row, state.cursor()))
  }
}

fn draw_title(edit frame: Frame, title: Str) {
  frame.put(0, 0, "─".repeat(frame.columns), palette.muted)
  frame.put(1, 0, " {title} ", palette.strong)
}

fn draw_runs(edit frame: Frame, line: Int, runs: [Run]) {
  frame.put_row(1, line, runs)
  if tui.row_width(runs) >= frame.columns { frame.put(frame.columns - 1, line, "…", palette.muted) }
}
