// Lays out the screen, and passes keys to the app.
import extra/term_ui as ui
import ./app { App }
import ./clock
import ./keys
import ./lanes
import ./pages { Page }
import ./palette
import ./panes

const hints = " ←→ time  +- zoom  g go to  w worst  Tab pane  Enter open  ? keys  q quit"

// From this width, the ranking is beside the chain and not below it.
const wide_columns = 140
const ranking_columns = 48

// Both are this much more if the ranking may have to name a suspect.
const suspect_columns = 24

// This runs several times for each key, so only a handler may change the state.
pub fn show(edit state: App) {
  ui.with_size((columns, rows) => {
    handle_keys(edit state, lanes.Track(state.log(), columns).columns)
    ui.canvas(height: :fixed(1), (edit frame) => panes.draw_header(edit frame, state))
    show_panes(state, columns, max(rows - 2, 0))
    ui.label(hints, style: palette.muted)
  })

  if state.page is some(page) and show_page(page.value) { state.page = none }
  if state.prompt is not none { show_prompt(edit state) }
}

fn show_panes(state: App, columns: Size, rows: Size) {
  lane_rows = min(lanes.first_lane_row + state.log().sessions.size, rows / 2)
  ui.canvas(height: :fixed(lane_rows), (edit frame) => panes.draw_lanes(edit frame, state))
  extra_columns = if state.log().spells.has_suspects { suspect_columns } else { 0 }
  if columns >= wide_columns + extra_columns {
    ui.row(gap: 1, () => {
      ui.canvas((edit frame) => panes.draw_chain(edit frame, state))
      ui.canvas(
        width: :fixed(ranking_columns + extra_columns),
        (edit frame) => panes.draw_ranking(edit frame, state),
      )
    })
  } else {
    ui.canvas(height: :weighted(2), (edit frame) => panes.draw_chain(edit frame, state))
    ui.canvas((edit frame) => panes.draw_ranking(edit frame, state))
  }
}

fn handle_keys(edit state: App, lane_columns: Size) {
  ui.intercept_keys(event => {
    if state.page is not none or state.prompt is not none { return false }
    :key(key, mods) = event else return false
    command = keys.command_for(key, mods) else return false
    state.apply(command, lane_columns)
    if state.has_quit { ui.quit() }
    true
  })
}

// Returns true when the user closes it.
fn show_page(page: Page) -> Bool {
  var is_closed = false
  ui.dialog("page", page.title, width: :percent(96), height: :percent(85), () => {
    ui.scroll_list("lines", page.lines.size, line => ui.text(page.lines[line]))
    is_closed =
      ui.is_pressed(:escape, help: "close") or ui.is_pressed(:enter) or ui.is_pressed(:char('q'))
    ui.key_help()
  })

  is_closed
}

fn show_prompt(edit state: App) {
  ui.dialog("go", "Go to", width: :fixed(72), () => {
    notation = state.log().notation
    example = notation.label(state.cursor(), clock.second)
    ui.text(
      "The log runs from {notation.exact(state.log().first)} to {notation.exact(state.log().last)}."
    )
    edit prompt = state.prompt else return
    is_submitted = ui.text_input("time", edit prompt.typed, placeholder: "{example}, +30s or -2m")
    ui.label(prompt.complaint, style: palette.blocking)
    if is_submitted { state.submit_prompt() }
    if ui.is_pressed(:escape, help: "cancel") { state.prompt = none }
    ui.key_help()
  })
}
