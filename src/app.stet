// The state of the interface, and what each command does to it.
import ./clock { Instant }
import ./history { History, SessionId }
import ./keys { Command }
import ./outline
import ./pages { Page }
import ./scene { Scene }
import ./snapshot { Party }
import ./timeline { Timeline }

const page_rows = 10

pub type Pane = sessions | chain | ranking

// Asks for a time to go to.
pub data Prompt { typed: Text = "", complaint: Text = "" }

pub data App {
  scene: Scene,
  focus: Pane = :sessions,
  // The panes share one selected session or unknown blocker. Scrolling through time leaves the
  // selection alone, so that the screen doesn't depend on the instants that it has passed through.
  selected: Party,
  // The rows that were last chosen, since a session can have several in one pane. The chain's are
  // numbered as if it weren't folded, so that folding leaves the choice alone.
  chosen_chain_row: Size = 0,
  chosen_ranking_row: Size = 0,
  page: Frozen<Page>? = none,
  prompt: Prompt? = none,
  has_quit: Bool = false,
}

pub fn App.new(take log: History) -> App {
  selected = Party.session(SessionId.at(log.sessions, 0))
  var state = App { scene: Scene(Timeline(log)), selected }
  state.select(:chain, 0)
  state
}

pub fn App.timeline(self) -> read Timeline { @scene.timeline.value }
pub fn App.log(self) -> read History { @scene.timeline.log }
pub fn App.cursor(self) -> Instant { @scene.view.cursor }

// `columns` is the width of a lane.
pub fn App.apply(edit self, command: Command, columns: Size) {
  require columns > 0

  // Only f turns folding on or off, and it changes nothing else.
  claim (@scene.is_folded != old @scene.is_folded) == (command is :fold)
  claim if command is :fold {
    identical(self, App { ..old self, scene: @scene }) and @scene.view == old @scene.view
  }

  view = @scene.view
  column_time = max(view.span() / columns, 1)
  match command {
    :earlier => @scene.look(view.moved_by(-column_time))
    :later => @scene.look(view.moved_by(column_time))
    :pan_earlier => @scene.look(view.panned_by(-view.span().ceil_div(2)))
    :pan_later => @scene.look(view.panned_by(view.span().ceil_div(2)))
    :previous_change => @jump_to_change(@log().step_at(view.cursor - 1) - 1)
    :next_change => @jump_to_change(@log().step_at(view.cursor))
    :go_to => @prompt = Prompt {}
    :start => @jump(view.first)
    :end => @jump(view.last)
    :next_deadlock => @visit_deadlock(@timeline().deadlocks_in(view.first, view.cursor + 1).size)
    :previous_deadlock =>
      @visit_deadlock(@timeline().deadlocks_in(view.first, view.cursor).size - 1)
    :worst => {
      @jump(@timeline().worst_pileup(view.period()))
      @select(:chain, 0)
    }
    :zoom_in => @scene.look(view.zoomed_in())
    :zoom_out => @scene.look(view.zoomed_out())
    :zoom_whole => @scene.look(view.whole())
    :fold => @scene.toggle_folding()
    :next_pane => @move_focus(1)
    :previous_pane => @move_focus(-1)
    :up => @move_selection(-1)
    :down => @move_selection(1)
    :page_up => @move_selection(-page_rows)
    :page_down => @move_selection(page_rows)
    :open if @focus is :ranking => @visit_culprit()
    :open => @page = Frozen.of(match @selected {
      :session(session) => pages.session_locks(@log(), session, view.cursor)
      :unknown(resource) => pages.unknown_waiters(@log(), resource, view.cursor)
    })
    :warnings => @page = Frozen.of(pages.warnings(@log()))
    :show_help => @page = Frozen.of(pages.help())
    :quit => @has_quit = true
  }
}

fn App.jump(edit self, at: Int) { @scene.look(@scene.view.jumped_to(at)) }

pub fn App.submit_prompt(edit self) {
  typed = @prompt?.typed else return
  meanings = @log().notation.meanings(typed.trim(), @cursor())
  if meanings.first_where(at => @log().first <= at <= @log().last) is some(at) {
    @jump(at)
    @prompt = none
  } else {
    complaint = if meanings.is_empty() { "That isn't a time." } else { "That's outside the log." }
    @prompt = Prompt { typed, complaint }
  }
}

fn App.jump_to_change(edit self, position: Int) {
  if @log().changes.get(position) is some(change) { @jump(change.at) }
}

// After the last deadlock comes the first.
fn App.visit_deadlock(edit self, position: Int) {
  count = @timeline().deadlocks.size
  if count == 0 { return }
  @jump(@timeline().deadlocks[position.floor_mod(count)].at)
  @select(:chain, @scene.new_deadlock_row() else panic("a deadlock is shown as it forms"))
}

fn App.move_focus(edit self, distance: Int) {
  @focus = Pane.all[(Int(@focus) + distance).floor_mod(Pane.all.size)]
  @move_selection(0)
}

// Who each of the pane's rows is about.
fn App.row_parties(self, pane: Pane) -> List<Party> {
  log = @log()
  match pane {
    :sessions =>
      List.filled_by(log.sessions.size, row => Party.session(SessionId.at(log.sessions, row)))
    :chain => @scene.rows.value.map(row => row.party)
    :ranking => @scene.culprits.value.map(culprit => match culprit.cause {
      :transaction(id) => Party.session(log.transactions[id].session)
      :unknown(resource) => Party.unknown(resource)
    })
  }
}

// This is none if the selection has no row in that pane.
fn App.selected_row(self, pane: Pane) -> Size? {
  chosen = match pane {
    :sessions => return if @selected is :session(session) { Int(session) } else { none }
    :chain => @chosen_chain_row
    :ranking => @chosen_ranking_row
  }

  parties = @row_parties(pane)
  if parties.get(chosen) == some(@selected) { chosen } else { parties.find(@selected) }
}

// Where the selected row is among those that the pane shows.
pub fn App.selected_place(self, pane: Pane) -> Size? {
  row = try @selected_row(pane)
  if pane is :chain { outline.place_of(@scene.shown_rows.value, row) } else { row }
}

// Whether the chain has a folded row at this place that counts the selected session.
pub fn App.is_selection_folded_at(self, place: Size) -> Bool {
  members = @scene.shown_rows.value[place].members
  members.size > 1 and members.any(row => @scene.rows.value[row].party == @selected)
}

fn App.move_selection(edit self, distance: Int) {
  row = @selected_row(@focus) else return @select(@focus, 0)
  @select(@focus, match @focus {
    :chain => outline.row_after_move(@scene.shown_rows.value, row, distance)
    :sessions | :ranking => row + distance
  })
}

// Selects the nearest row that the pane has.
fn App.select(edit self, pane: Pane, wanted: Int) {
  parties = @row_parties(pane)
  if parties.is_empty() { return }
  row = wanted.clamp(0, parties.size - 1)
  @selected = parties[row]
  match pane {
    :sessions => {}
    :chain => @chosen_chain_row = row
    :ranking => @chosen_ranking_row = row
  }
}

fn App.visit_culprit(edit self) {
  row = @selected_row(:ranking) else return
  @jump(@scene.culprits.value[row].peak(@timeline(), @scene.view.period()).at)
}
