import ./database
import ./history { History }
import ./samples { from_rows }

// Each earlier lock, and the second in which it ends.
fn earlier_locks(log: History) -> List<Text> {
  log.locks.filter(lock => lock.is_earlier).map(lock => {
    expect lock.is_held(log.step_at(log.first))
    end = log.time_of(lock.ended else panic("it has a release"))
    "{samples.lock_name(log, lock)} until {end / clock.second}"
  })
}

fn shown_by(rows: Str) -> List<Text> { earlier_locks(from_rows("0,e,5,grant,q,S {rows}", true)) }

test "a release shows an earlier lock only with --late, and its warning says so" {
  rows = "0,e,5,grant,q,S 9,a,1,release,r,S"
  expect earlier_locks(from_rows(rows)).is_empty()
  expect earlier_locks(from_rows(rows, true)) == ["a 1 r S until 9"]
  expect from_rows(rows, true).warnings.map(warning => "{warning}")
    == ["line 3: session a releases S on r, which was taken to be held since before the log"]
}

test "an earlier lock ends at its transaction's first commit, if that's sooner" {
  expect shown_by("5,a,1,{each("commit", "rollback", "abort")},, 7,a,1,commit,, 9,a,1,release,r,S")
    == ["a 1 r S until 5"]
  expect shown_by("5,a,2,commit,, 9,a,1,release,r,S") == ["a 1 r S until 9"]
}

test "any earlier line of the session with that resource and kind rules it out" {
  event = each("request", "grant", "cancel")
  expect shown_by("5,a,{each(1, 2)},{event},r,S 9,a,1,release,r,S").is_empty()
  expect shown_by("5,a,1,{event},r,X 9,a,1,release,r,S") == ["a 1 r S until 9"]
  expect shown_by("5,a,2,release,r,S 9,a,1,release,r,S") == ["a 2 r S until 5"]
}

test "only the first transaction of a name can have an earlier lock" {
  expect shown_by("5,a,1,commit,, 6,a,1,{each("request", "grant")},p,S 9,a,1,release,r,S")
    .is_empty()
}

test "a rival's grant rules it out, unless that's no sooner than the lock's end" {
  expect shown_by("8.999999,b,2,grant,r,X 9,a,1,release,r,S").is_empty()
  expect shown_by("1,a,1,grant,r,X 2,b,2,grant,r,X 9,a,1,release,r,S").is_empty()
  expect shown_by("9,b,2,grant,r,X 9,a,1,release,r,S") == ["a 1 r S until 9"]
  expect shown_by("5,a,1,commit,, 6,b,2,grant,r,X 9,a,1,release,r,S") == ["a 1 r S until 5"]
}

test "of two earlier locks that would conflict, the first to be released is believed" {
  expect shown_by("5,a,1,release,r,S 6,b,2,release,r,X 7,c,3,release,r,S")
    == ["a 1 r S until 5", "c 3 r S until 7"]
}

test "a conflict that goes one way rules it out either way" {
  rows = "0,b,2,{each("grant", "release")},r,X\n9,a,1,release,r,S"
  log = samples.from_csv(rows, each(",S,X\nS,-,X\nX,-,-", ",S,X\nS,-,-\nX,X,-"), true)
  expect not log.locks.any(lock => lock.is_earlier and log.sessions[lock.session].name == "a")
}

test "a request is an upgrade of an earlier lock, and can jump the queue" {
  log = from_rows("0,b,2,request,r,X 1,a,1,request,r,X 2,a,1,grant,r,X 9,a,1,release,r,S", true)
  expect log.locks.map(lock => lock.jumps_queue) == [false, false, true]
}

test "the earlier locks are just those that a database had when its log began" (
  seed: u64,
  cut: u8,
) {
  (real, start) = (database.run(seed, each(database.Policy.all)), Int(cut) % 20)
  log = samples.from_world(real.late_log(start, has_releases: true) else return)
  found = log.locks.filter(lock => lock.is_earlier).map(lock => {
    end = log.time_of(lock.ended else panic("it has a release"))
    (samples.request_name(log, lock), end / clock.second)
  })

  expected = real.requests.filter_map(request => {
    (granted, ended) = (try request.granted_at, try request.ended_at)
    if granted < start <= ended { (request.name(), ended) } else { none }
  })

  expect found.sorted() == expected.sorted() and log.warnings.size == found.size
}
