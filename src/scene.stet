// What the log has to show for a viewport. It's kept, because the screen is drawn several times for
// each key.
import ./chain { Row }
import ./clock { Instant }
import ./ranking { Culprit }
import ./snapshot { Snapshot }
import ./timeline { Timeline }
import ./viewport { Viewport }

pub type Scene {
  pub readonly timeline: Frozen<Timeline>,
  pub readonly view: Viewport,
  pub readonly rows: Frozen<List<Row>>,
  pub readonly culprits: Frozen<List<Culprit>>,
}
  // The chain depends on the cursor's instant alone, and not on how it was reached.
  claim @rows.value == rows_at(@timeline.value, @view.cursor)
  // The ranking is never left over from another range.
  claim @culprits.value == ranking.rank(@timeline.value, @view.from, @view.to)

fn rows_at(traced: Timeline, at: Instant) -> List<Row> {
  chain.unfold(traced.log, Snapshot(traced.log, traced.log.step_at(at)), at)
}

// The whole log is in view, with the cursor where the most sessions were waiting.
pub fn Scene.new(take traced: Timeline) -> Scene {
  worst = traced.waiting_count.peak(traced.log.first, traced.log.last + 1)
  view = Viewport(traced.log.first, traced.log.last).jumped_to(worst.at)
  rows = Frozen.of(rows_at(traced, view.cursor))
  culprits = Frozen.of(ranking.rank(traced, view.from, view.to))
  Scene { timeline: Frozen.of(traced), view, rows, culprits }
}

pub fn Scene.look(edit self, view: Viewport) {
  claim @view == view and identical(@timeline, old @timeline)

  if view.cursor != @view.cursor { @rows = Frozen.of(rows_at(@timeline.value, view.cursor)) }
  if view.from != @view.from or view.to != @view.to {
    @culprits = Frozen.of(ranking.rank(@timeline.value, view.from, view.to))
  }

  @view = view
}
