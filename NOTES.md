# Notes

## Open question
There is none.

## Rules that must always hold
1. **Nobody is blamed wrongly.** A session is blamed only if it held a conflicting lock, or was queued ahead with a conflicting request. With `--late`, an earlier lock counts as held.
2. **No wait is hidden.** Every session that's waiting at the cursor is in the chain, even if it's only stuck behind another waiter. With folding on, a row names it or counts it.
3. **Every circular wait is shown as a deadlock,** and nothing else is.
4. **An instant looks the same however I got there:** by scrolling forward, scrolling backward or jumping, and whatever is in view.
5. **The ranking counts exactly the waiting that's in view,** and puts the transaction or unknown blocker that caused the most first.
6. **A line that can't be understood is never dropped silently.** It's refused or warned about, by its number.
7. **A lock is never ended by inference without a warning,** and never if the log itself ends it.
8. **No row of the ranking adds up waiting from both sides of its transaction's commit.**
9. **No earlier lock is assumed without a warning.**
10. **Being a suspect never gets a transaction blamed or charged.**
11. **A folded row's words are true of every session that it counts.**
12. **Pressing `f` twice leaves the screen as it was.**
13. **A log that's newest first gives the same answers as its lines oldest first,** and says that it was read backwards.
14. **No instant in view has more sessions stuck behind a ranked transaction or unknown blocker than its `stuck`.**
15. **When `d` or `D` goes to a deadlock, the selected row is on the screen, and is a deadlock that formed or grew at that instant.**

## Other rules
These are the rules that neither SPEC.md nor README.md gives.

### Lines and times
- Times are to the microsecond, and an instant shows the state after all of its lines. Lines with the same time keep the order in which they're read, which is from the bottom in a log that's newest first. A rule's "first", "earlier" and "later" lines go by that order, and so do the warnings, of which the one that says the log was read backwards is last.
- A timestamp with no offset is UTC. Times are shown at the offset of the log's first line. All of a leap second counts as the microsecond before it.
- A conflict that goes only one way is used as written, with a warning.

### Transactions and locks
- A transaction is known by its session and its name. After a commit, rollback or abort, only a request or a grant under that name begins a new one. Wherever they're named, they're `1`, `1 #2`, `1 #3` and so on, counted over the whole log. The first counts even if the log has only its commit.
- A lock belongs to the transaction that took it, so a release under another name is only a warning. Asking again for a lock that's held or queued changes nothing, and releasing a queued request gives it up.
- A release or a cancel gets no warning if its transaction's commit ended that lock, and it hasn't been asked for again under that name since.
- A held lock *ends by inference* only if no later line releases it or ends its transaction, even after asking for it again. It ends at the first grant to another session that would have had to wait for it, not counting a repeated grant of a lock that's already held, or else lasts until the log's last line. It gets one warning, under that grant's line number, with its session, kind and resource and the line where it was granted. Its transaction's other locks and requests go on, and asking for it again is a new request.
- An *upgrade* is a request whose session holds a lock on that resource, under any transaction's name. It keeps its place in the queue unless the log shows it being granted while an earlier, conflicting request still waits. Then it's ahead of the earlier requests that still wait at its grant, and behind those that are granted first. If one gives up before then, neither blames the other's request.

### The chain and the lanes
- A session never blocks itself.
- A *head* is a session with nothing in its way, a member of a deadlock, or an unknown blocker. Only heads are charged, and if a waiter is stuck behind several, each is charged in full.
- A waiter has one row, under the blocker that's nearest to the head, and "+N more" counts its other blockers.
- A deadlock has every session that's on a circle with the others, and counts as new when it takes in another. One that forms and is broken at the same time is still shown at that instant. Several that form in one instant are one stop for `d` and `D`, which selects the first of them in the chain.
- Without `--late`, a row with "no blocker in the log" ends with `(try --late)` once its request has waited a second.
- A row that's too long for its pane keeps its `(try --late)` or its suspect, and is cut short before that.
- A column of a lane shows what the session did for most of the time that it had locks there, but any deadlock shows.
- A session's name is cut off at 20 columns, in its lane only.

### The ranking
- A row's worst moment is the earliest instant in view with `stuck` sessions behind it. That may be the view's last instant, but a charge in that instant alone adds no row, `waiting`, `idle` or suspect.
- `idle` takes in any part of its silence that's out of view or that kept nobody waiting. A silence counts only if the session wasn't waiting when it began.
- A lock that ends by inference does so in the silence after its session's last line before the grant. For that transaction's `idle` alone, the silence counts only until the transaction last ceased to be charged in it, in view or not, or to its end if it's still charged then. What's left must still last a second.

### Earlier locks, with `--late`
- A release shows an *earlier lock* if all of these are so:
  - No earlier line of its session, under any transaction's name, has that resource and kind.
  - Its transaction is the first of its name.
  - No other session was granted a conflicting lock at a time before this lock's end, or has one as an earlier lock that an earlier release showed. A conflict either way counts. A grant in the very instant of the end doesn't, whichever line is first.
- It's a held lock for every rule, from the log's first instant until its release, or until its transaction's commit, rollback or abort if that's sooner. The release has the warning, even if it trails the commit.
- Until its session's first line, that session's silence counts from the log's first instant. The ranking's `idle` has its `≥` even if a later silence is just as long.

### Unknown blockers, with `--late`
- A *spell* is an unbroken stretch of time in which some request for one resource, not always the same one, is waiting with nothing in its way. Nothing within an instant breaks it. One that's still going on is measured to the log's last line, and takes in that instant. If a whole spell lasts a second or more, those requests wait for the unknown blocker from its start.
- A session that waits for an unknown blocker is no head, unless it's deadlocked.
- Each resource's unknown blocker has one row in the ranking, with no `idle`. It counts once in "+N more", shows on its waiters' pages, and has no lane. Its own page has only the requests that wait directly for it. In a tie, it comes after the sessions or transactions.
- A spell has a suspect only if it ends at an instant with a grant on its resource, even a repeated one, so one that's still going on has none. The suspect's line is in that instant or less than a second before. `1` and `1 #2` are two transactions here too.
- The chain names the suspect throughout its spell. The ranking names that of the latest spell that has one and has some of its waiting in view.
- If the log has a suspect, the ranking is wider when it's beside the chain, and so goes beside it only from 164 columns.

### Folding, with `f`
- Folding is off at first, and stays as it's set while the cursor moves. It changes only the chain's pane, and never who's selected.
- The words that have to be the same include any "+N more". A deadlock's members fold too, and a row that's beneath no other never does.
- A folded row has the place and the session of the first of its rows. The waiters beneath it keep their order, and each still names its own blocker.
- The branches, the keys that move the selection and the pane's position go by the rows as they're shown.
- A folded row has the selection's mark if any of its sessions is selected. If the selection is on another row of that session's, such as "(shown above)" or DEADLOCK, both have the mark, and the highlight and the keys go by that other row.
- Moving onto a folded row selects the session that it names. A key that stays on the row keeps the session that's selected: `Tab` into the pane, or `↓` on the last row.
