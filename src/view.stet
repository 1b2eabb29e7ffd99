// Lays out the screen, and passes keys to the app.
import extra/term_ui as ui
import ./app { App }
import ./keys
import ./lanes
import ./palette
import ./panes

const hints = " ←→ time  +- zoom  w worst  q quit"

// This runs several times for each key, so only a handler may change the state.
pub fn show(edit state: App) {
  ui.with_size((columns, _) => {
    handle_keys(edit state, lanes.Track(state.log(), columns).columns)
    ui.canvas(height: :fixed(1), (edit frame) => panes.draw_header(edit frame, state))
    ui.canvas((edit frame) => panes.draw_lanes(edit frame, state))
    ui.canvas((edit frame) => panes.draw_chain(edit frame, state))
    ui.label(hints, style: palette.muted)
  })
}

fn handle_keys(edit state: App, lane_columns: Size) {
  ui.intercept_keys(event => {
    :key(key, mods) = event else return false
    command = keys.command_for(key, mods) else return false
    state.apply(command, lane_columns)
    if state.has_quit { ui.quit() }
    true
  })
}
