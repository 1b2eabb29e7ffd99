// What the log has to show for a viewport. It's kept, because the screen is drawn several times for
// each key.
import ./chain { Row }
import ./clock { Instant }
import ./outline { ShownRow }
import ./ranking { Culprit }
import ./snapshot { Snapshot }
import ./timeline { Timeline }
import ./viewport { Viewport }

pub type Scene {
  pub readonly timeline: Frozen<Timeline>,
  pub readonly view: Viewport,
  pub readonly is_folded: Bool = false,
  pub readonly rows: Frozen<List<Row>>,
  pub readonly shown_rows: Frozen<List<ShownRow>>,
  pub readonly culprits: Frozen<List<Culprit>>,
}
  // The chain depends on the cursor's instant alone, and not on how it was reached.
  claim @rows.value == rows_at(@timeline.value, @view.cursor)
  // How it's shown depends on nothing more than whether folding is on.
  claim @shown_rows.value == outline.lay_out(@timeline.log, @rows.value, @is_folded)
  // The ranking is never left over from another range.
  claim @culprits.value == ranking.rank(@timeline.value, @view.period())

// Some databases break a deadlock as soon as it forms, so those that are already over come first.
fn rows_at(traced: Timeline, at: Instant) -> List<Row> {
  claim every row in result {
    row.is_fair(traced.log, traced.log.step_at(at))
      or (row.role is :deadlocked(_) and any position, change in traced.log.changes {
        change.at == at and row.is_fair(traced.log, position + 1)
      })
  }

  now = Snapshot(traced.log, traced.log.step_at(at))
  var shown = now.deadlocks.map(members => Set.of(members)), rows = List<Row>()

  // The latest is taken first, so a deadlock that grew is shown once, with all of its members.
  for formed in reverse traced.deadlocks_in(at, at + 1) {
    if shown.any(group => formed.members.all(member => group.has(member))) { continue }
    shown.push(Set.of(formed.members))
    rows += chain.unfold_broken(traced.log, Snapshot(traced.log, formed.step), formed.members)
  }

  rows + chain.unfold(traced.log, now, at)
}

// The whole log is in view, with the cursor where the most sessions were waiting.
pub fn Scene.new(take traced: Timeline) -> Scene {
  whole = Viewport(traced.log.first, traced.log.last)
  view = whole.jumped_to(traced.worst_pileup(whole.period()))
  rows = Frozen.of(rows_at(traced, view.cursor))
  shown_rows = Frozen.of(outline.lay_out(traced.log, rows.value, false))
  culprits = Frozen.of(ranking.rank(traced, view.period()))
  Scene { timeline: Frozen.of(traced), view, rows, shown_rows: shown_rows, culprits }
}

pub fn Scene.look(edit self, view: Viewport) {
  claim @view == view and identical(@timeline, old @timeline)
  claim @is_folded == old @is_folded

  if view.cursor != @view.cursor {
    @rows = Frozen.of(rows_at(@timeline.value, view.cursor))
    @shown_rows = Frozen.of(outline.lay_out(@timeline.log, @rows.value, @is_folded))
  }

  if view.period() != @view.period() {
    @culprits = Frozen.of(ranking.rank(@timeline.value, view.period()))
  }

  @view = view
}

// The first row for a deadlock that formed or grew in the cursor's instant.
pub fn Scene.new_deadlock_row(self) -> Size? {
  formed = @timeline.deadlocks_in(@view.cursor, @view.cursor + 1)
  groups = Set.of(formed.map(deadlock => copy deadlock.members))
  @rows.value.find_where(row => {
    row.role is :deadlock(members, _) | :broken_deadlock(members) and groups.has(members.sorted())
  })
}

pub fn Scene.toggle_folding(edit self) {
  claim @is_folded != old @is_folded
  claim @view == old @view and identical(@timeline, old @timeline)

  @is_folded = not @is_folded
  @shown_rows = Frozen.of(outline.lay_out(@timeline.log, @rows.value, @is_folded))
}
