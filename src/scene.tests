import ./clock { second }
import ./model { World }
import ./samples

test "a scene opens on the worst pileup, and follows the viewport" {
  var scene = Scene(Timeline(samples.from_rows(samples.pileup)))
  expect scene.view.cursor == 30 * second
  expect scene.rows.value.size == 4 and scene.culprits.value.size == 2
  scene.look(scene.view.jumped_to(10 * second).zoomed_in())
  expect scene.rows.value.size == 2 and scene.culprits.value.size == 1
}

test "each member of a deadlock that's broken at once is shown waiting for the other" {
  traced = Timeline(samples.from_rows(samples.brief_deadlock))
  drawn = samples.drawn(traced.log, rows_at(traced, 2 * second), 2 * second)
  expect drawn == [
    "        DEADLOCK of a, b, broken in this same instant",
    "   1.0s ├ a wants X on q, b holds X",
    "     0s └ b wants X on r, a holds X",
  ]
}

test "a deadlock that grows and is broken in one instant is shown once" {
  traced = Timeline(samples.from_rows("""
    0,a,ta,grant,r,X 0,b,tb,grant,q,X 1,a,ta,request,q,X 1,b,tb,request,r,X 1,c,tc,request,r,X
    1,c,tc,grant,p,X 1,a,ta,request,p,X 1,a,ta,abort,,
    """))
  groups = rows_at(traced, second).filter_map(row => {
    :broken_deadlock(members) = row.role else return none
    samples.session_names(traced.log, members.sorted())
  })

  expect groups == ["a b c"]
}

test "separate deadlocks that are broken in one instant are all shown" {
  traced = Timeline(samples.from_rows("""
    {samples.brief_deadlock}
    0,c,tc,grant,p,S 0,d,td,grant,p,S 2,c,tc,request,p,X 2,d,td,request,p,X 2,d,td,abort,,
    """))
  members = rows_at(traced, 2 * second).filter(row => row.role is :deadlocked(_))
  expect samples.session_names(traced.log, members.map(row => samples.session_of(row)).sorted())
    == "a b c d"
}

test "an instant shows each circle that the model has in it, and no other" (seed: u64) {
  world = model.each_world(seed)
  traced = Timeline(samples.from_world(world))
  for at in 0..=world.end() {
    var lasting = List<Text>(), broken = List<Text>()
    for row in rows_at(traced, at) {
      if row.role is :deadlock(members, _) {
        lasting.push(samples.session_names(traced.log, members.sorted()))
      }

      if row.role is :broken_deadlock(members) {
        broken.push(samples.session_names(traced.log, members.sorted()))
      }
    }

    var passing = List<Text>()
    for count in world.lines_until(at - 1)..world.lines_until(at) {
      passing += world.deadlocks(count + 1)
    }

    known = lasting + broken + world.deadlocks(world.lines_until(at - 1))
    expect lasting == world.deadlocks(world.lines_until(at))
    expect broken.all(members => passing.has(members) and not lasting.has(members))
    expect passing.all(
      members => known.any(group => members.words().all(name => group.contains(name)))
    )
  }
}
