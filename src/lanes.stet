// Draws the time axis, a chart of how many sessions are waiting, and a lane for each session.
import extra/tui { Frame, Style }
import ./app { App }
import ./clock { day, hour, millisecond, minute, second }
import ./history { History, SessionId }
import ./palette
import ./timeline { Lane }

// The glyphs differ, so that a lane can be read without color.
pub table Activity | glyph: Str | style: Style {
  absent           | " "        | palette.muted
  holding          | "─"        | palette.holding
  waiting          | "░"        | palette.waiting
  blocking         | "█"        | palette.blocking
  deadlocked       | "X"        | palette.deadlocked
}

const axis_row = 1
const chart_row = 2
pub const first_lane_row = 3
const chart_label = "waiting"
const max_name_width = 20
const bars: [Str] = [" ", "▁", "▂", "▃", "▄", "▅", "▆", "▇", "█"]

// The columns of the screen that show time.
pub data Track { left: Size, columns: Size }

pub fn Track.new(log: History, screen_columns: Size) -> Track {
  widest = log.sessions.map(session => tui.display_width(session.name)).max()
    else panic("a log has a session")
  left = widest.clamp(chart_label.size, max_name_width) + 2
  Track { left, columns: max(screen_columns - left - 1, 1) }
}

// What a session did for most of the time that it had locks in `from..to`. A deadlock always shows.
fn activity(lane: Lane, from: Int, to: Int) -> Activity {
  if lane.has_deadlock_in(from, to) { return :deadlocked }
  present = lane.has_locks.area(from, to)
  if present == 0 { return :absent }
  blocking = lane.is_blocking.area(from, to)
  waiting = lane.is_only_waiting.area(from, to)
  if present - blocking - waiting > max(blocking, waiting) { return :holding }
  if blocking >= waiting { :blocking } else { :waiting }
}

// The frame's first row is left for a title.
pub fn draw(edit frame: Frame, state: App, first_session: Size) {
  track = Track(state.log(), frame.columns)
  draw_axis(edit frame, state, track)
  draw_chart(edit frame, state, track)
  log = state.log()
  for offset in 0..min(frame.rows - first_lane_row, log.sessions.size - first_session) {
    session = SessionId.at(log.sessions, first_session + offset)
    draw_lane(edit frame, state, track, first_lane_row + offset, session)
  }
}

fn Track.column_of(self, state: App, at: Int) -> Int {
  @left + state.scene.view.column_of(at, @columns)
}

const round_times: List<Int> = multiples([1, millisecond], [1, 2, 5, 10, 20, 50, 100, 200, 500])
  + multiples([second, minute], [1, 2, 5, 10, 15, 30])
  + multiples([hour], [1, 2, 3, 6, 12])

fn multiples(units: [Int], counts: [Int]) -> List<Int> {
  units.flat_map(unit => counts.map(count => count * unit))
}

// The shortest round time between ticks that leaves room for their labels.
fn tick_spacing(state: App, track: Track) -> Int {
  round_times.first_where(spacing => spacing >= label_time(state, track, spacing))
    else label_time(state, track, day).round_up(day)
}

// How much time is covered by the columns of one tick and its label.
fn label_time(state: App, track: Track, spacing: Int) -> Int {
  view = state.scene.view
  width = state.log().notation.label(view.to, spacing).size + 2
  Int(i128(view.span()) * width / track.columns) + 1
}

fn draw_axis(edit frame: Frame, state: App, track: Track) {
  (view, notation) = (state.scene.view, state.log().notation)
  spacing = tick_spacing(state, track)
  var tick: Int = view.from + (-notation.local(view.from)).floor_mod(spacing)
  while tick <= view.to {
    (column, label) = (track.column_of(state, tick), notation.label(tick, spacing))
    if column + label.size < frame.columns {
      frame.put(column, axis_row, "╷{label}", palette.muted)
    }

    tick += spacing
  }
}

// A full bar is the most sessions that waited at once in view.
fn draw_chart(edit frame: Frame, state: App, track: Track) {
  view = state.scene.view
  waiting = state.timeline().waiting_count
  peaks = List.filled_by(track.columns, column => {
    (from, to) = view.times_in(column, track.columns)
    waiting.peak(from, to).level
  })

  highest = peaks.max() else panic("a track has a column")
  frame.put(1, chart_row, chart_label, palette.muted)
  for column, peak in peaks {
    if peak == 0 { continue }
    bar = bars[(peak * (bars.size - 1)).ceil_div(highest)]
    frame.put(track.left + column, chart_row, bar, palette.waiting)
  }

  frame.put(track.column_of(state, view.cursor), chart_row, "▼", palette.accent)
}

fn draw_lane(edit frame: Frame, state: App, track: Track, row: Int, session: SessionId) {
  view = state.scene.view
  lane = state.timeline().lanes[session]
  for column in 0..track.columns {
    (from, to) = view.times_in(column, track.columns)
    shown = activity(lane, from, to)
    if column == view.column_of(view.cursor, track.columns) and shown is not :deadlocked {
      frame.put(track.left + column, row, "│", palette.accent)
    } else {
      frame.put(track.left + column, row, shown.glyph, shown.style)
    }
  }

  // The name has the color of the cursor's exact instant.
  now = activity(lane, view.cursor, view.cursor + 1)
  name = tui.truncate(state.log().sessions[session].name, track.left - 2)
  is_selected = state.selected == :session(session)
  if is_selected { frame.put(0, row, palette.selection_mark, palette.accent) }
  frame.put(1, row, name, Style { ..now.style, reverse: is_selected and state.focus is :sessions })
}
