// The rule for an earlier lock, as the claims state it. Each term is about the first `count` lines.
part of earlier

// `shown` has the positions of the releases that show one, of which only the earlier ones matter.
spec fn shows_earlier_lock(
  entries: [Entry],
  kinds: Conflicts,
  shown: Set<Int>,
  position: Int,
) -> Bool {
  release = entries.get(position) else return false
  :on_lock(:release, resource, kind) = release.action else return false
  owner = (release.session[..], release.transaction[..])
  not is_mentioned(entries, position, (release.session, resource, kind))
    and not is_reused(entries, position, owner)
    and every other: Kind, _ in kinds.names {
      if is_conflict(kinds, kind, other) {
        not is_shown(entries, shown, position, (release.session, resource, other))
          and not is_granted_before_end(
            entries,
            position,
            owner,
            (release.session, resource, other),
          )
      }
    }
}

spec fn is_conflict(kinds: Conflicts, one: Kind, other: Kind) -> Bool {
  kinds.is_marked(one, other) or kinds.is_marked(other, one)
}

spec fn is_finish(entry: Entry, owner: (Str, Str)) -> Bool {
  entry.action is :finish and owner == (entry.session[..], entry.transaction[..])
}

// It's another session's line about this resource and kind.
spec fn is_rival(entry: Entry, key: (Str, Str, Kind)) -> Bool {
  entry.action is :on_lock(_, resource, kind)
    and entry.session != key.0
    and resource == key.1
    and kind == key.2
}

spec fn is_rival_grant(entry: Entry, key: (Str, Str, Kind)) -> Bool {
  entry.action is :on_lock(:grant, _, _) and is_rival(entry, key)
}

spec fn is_mentioned(entries: [Entry], count: Int, key: (Str, Str, Kind)) -> Bool {
  any line in 0..min(count, entries.size) {
    entries[line].action is :on_lock(_, resource, kind)
      and key == (entries[line].session[..], resource[..], kind)
  }
}

// The name has had a request or a grant after a commit.
spec fn is_reused(entries: [Entry], count: Int, owner: (Str, Str)) -> Bool {
  any line in 0..min(count, entries.size) {
    entries[line].action is :on_lock(:request | :grant, _, _)
      and owner == (entries[line].session[..], entries[line].transaction[..])
      and any before in 0..line { is_finish(entries[before], owner) }
  }
}

spec fn is_shown(entries: [Entry], shown: Set<Int>, count: Int, key: (Str, Str, Kind)) -> Bool {
  any line in 0..min(count, entries.size) { shown.has(line) and is_rival(entries[line], key) }
}

// The grant's time is before that of the release, and of each of its owner's commits so far.
spec fn is_granted_before_end(
  entries: [Entry],
  release: Int,
  owner: (Str, Str),
  key: (Str, Str, Kind),
) -> Bool {
  end = entries.get(release) else return false
  any grant in 0..release {
    is_rival_grant(entries[grant], key)
      and entries[grant].at < end.at
      and every line in 0..release {
        if is_finish(entries[line], owner) { entries[grant].at < entries[line].at }
      }
  }
}

// These two say what the search keeps.
spec fn is_first_finish(entries: [Entry], count: Int, owner: (Str, Str), first: Instant?) -> Bool {
  (every line in 0..min(count, entries.size) {
    if is_finish(entries[line], owner) { first is some(at) and at <= entries[line].at }
  })
    and if first is some(at) {
      any line in 0..min(count, entries.size) {
        is_finish(entries[line], owner) and entries[line].at == at
      }
    }
}

spec fn is_first_grant(
  entries: [Entry],
  count: Int,
  key: (Str, Str, Kind),
  first: Instant?,
) -> Bool {
  (every line in 0..min(count, entries.size) {
    if is_rival_grant(entries[line], key) { first is some(at) and at <= entries[line].at }
  })
    and if first is some(at) {
      any line in 0..min(count, entries.size) {
        is_rival_grant(entries[line], key) and entries[line].at == at
      }
    }
}
