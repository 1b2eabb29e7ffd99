import ./blame
import ./database
import ./model { World }
import ./samples

test "locks with the same key have the same waiters, unless their sessions are blocked" (
  seed: u64,
) {
  real = database.run(seed, each(database.Policy.all), name_count: 2)
  cut_off = World { ..real.world, lines: copy real.world.lines[real.world.lines.size / 4..] }
  for world in [cut_off, World { ..cut_off, conflicts: World(seed).conflicts }, World(seed)] {
    log = samples.from_world(world)
    var locks = LockTable(log)
    for step in 1..=log.changes.size {
      _ = locks.advance(log)
      waits = blame.waits_at(log, step)
      var known = Map<WaitersKey, List<LockId>>()
      for id: LockId, lock in log.locks {
        if locks.is_blocked(lock.session) { continue }
        waiters = waits.filter(wait => wait.blockers.has(id)).map(wait => wait.lock)
        expect known.get_or_insert(WaitersKey(log, locks, id), waiters) == waiters
      }
    }
  }
}
