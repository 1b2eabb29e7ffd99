# Notes

## Open question
There is none.

## Rules that must always hold
1. **Nobody is blamed wrongly.** A session is blamed only if it held a conflicting lock, or was queued ahead with a conflicting request. With `--late`, an earlier lock counts as held.
2. **No wait is hidden.** Every session that's waiting at the cursor is in the chain, even if it's only stuck behind another waiter. With folding on, a row names it or counts it.
3. **Every circular wait is shown as a deadlock,** and nothing else is.
4. **An instant looks the same however I got there:** by scrolling forward, scrolling backward or jumping, and whatever is in view.
5. **The ranking counts exactly the waiting that's in view,** and puts the transaction or unknown blocker that caused the most first.
6. **A line that can't be understood is never dropped silently.** It's refused or warned about, by its number.
7. **A lock is never ended by inference without a warning,** and never if the log itself ends it.
8. **No row of the ranking adds up waiting from both sides of its transaction's commit.**
9. **No earlier lock is assumed without a warning.**
10. **Being a suspect never gets a transaction blamed or charged.**
11. **A folded row's words are true of every session that it counts.**
12. **Pressing `f` twice leaves the screen as it was.**
13. **A log that's newest first gives the same answers as its lines oldest first,** and says that it was read backwards.
14. **No instant in view has more sessions stuck behind a ranked transaction or unknown blocker than its `stuck`.**
15. **When `d` or `D` goes to a deadlock, the selected row is on the screen, and is a deadlock that formed or grew at that instant.**

## Other rules
- The log and the conflict table are CSV, as README.md describes, so a real server's log has to be converted first.
- The ranking charges the transaction at the head of a chain, and not the waiters in between.
- A ranked row's worst moment is the earliest instant in view with that many stuck. It may be the view's last instant, but a charge in that instant alone adds no row, `waiting`, `idle` or suspect.
- A session is idle once it has logged nothing for a second, and isn't waiting.
- If one of a transaction's locks ends by inference during a silence, the ranking counts that silence only until the transaction last ceased to be charged in it, in view or not, or to its end if it's still charged then. What's left must still last a second. The chain counts all of the silence, and so does the ranking for the session's other transactions.
- A lock ends during the silence that follows its session's last line before the grant that ends it. Lines with the same time go by their order here too.
- Lines are sorted by time, to the microsecond. Those with the same time keep the file's order, unless the log is newest first, and an instant shows the state after all of them.
- In a log that's newest first, a rule's "first", "earlier" and "later" lines go by the order in which they're read, from the bottom. The warnings are in that order too, and the one that says it was read backwards is last.
- A timestamp with no offset is UTC. Times are shown at the offset of the log's first line. All of a leap second counts as the microsecond before it.
- A transaction is known by its session and its name. After a commit, rollback or abort, the session's next request or grant under that name begins a new one. A release, a cancel or a second commit begins none.
- Wherever a transaction is named, the first is `1` and later ones are `1 #2`, `1 #3` and so on. They're counted over the whole log, and the first counts even if the log has only its commit.
- A session never blocks itself.
- Asking again for a lock that's held or queued changes nothing, and one release frees it. Releasing a queued request gives it up.
- A held lock that no later line ends, by its release or by its transaction's commit, rollback or abort, ends when another session is first granted a lock that would have to wait for it. A repeated grant of a lock that's already held doesn't count. With no such grant, it lasts until the log's last line.
- Each lock that ends so gets one warning, under the grant's line number, with its session, kind and resource and the line where it was granted. The transaction's other locks and requests go on, and asking for that lock again is a new request.
- A lock that a later line does end is held until that line, with no warning. That's so even if a conflicting lock is granted first, and its transaction then asks for it again.
- A release or a cancel gets no warning if its transaction's commit ended that lock, and it hasn't been asked for again under that name since.
- A conflict that goes only one way is used as written, with a warning.
- A request is an upgrade if its session holds a lock on that resource, under any transaction's name. A lock belongs to the transaction that took it, so a release under another name is only a warning.
- An upgrade keeps its place in the queue unless the log shows it being granted while an earlier, conflicting request still waits. There's no option for the kind of database.
- An upgrade that's seen to jump the queue is ahead of the earlier requests that still wait at its grant, and behind those that are granted first. If one gives up before then, neither blames the other's request.
- A head is a session with nothing in its way, a member of a deadlock, or an unknown blocker. If a waiter is stuck behind several heads, each is charged in full.
- A deadlock has every session that's on a circle with the others. One that takes in another session counts as a new deadlock. One that forms and is broken at the same time is still shown at that instant.
- Several deadlocks that form in one instant are one stop for `d` and `D`, which selects the first of them in the chain.
- A waiter has one row in the chain, under the blocker that's nearest to the head, and "+N more" counts its other blockers.
- A column of a lane shows what the session did for most of the time that it had locks there, but any deadlock shows.
- A lane's name is cut off at 20 columns. The chain and the session's page don't have that limit.
- Without `--late`, a row with "no blocker in the log" ends with `(try --late)` once its request has waited a second.
- A row that's too long for its pane keeps its `(try --late)` or its suspect, and is cut short before that.

### Earlier locks, with `--late`
- A release shows an *earlier lock*, held since before the log, if all of these are so:
  - No earlier line of its session, under any transaction's name, has that resource and kind.
  - Its transaction is the first of its name.
  - No other session was granted a conflicting lock at a time before this lock's end, or has one as an earlier lock that an earlier release showed. A conflict either way counts. A grant in the very instant of the end doesn't, whichever line is first.
- An earlier lock is held from the log's first instant until its release, or until its transaction's commit, rollback or abort if that's sooner. It's a held lock for every rule.
- That release's warning says that the lock was taken to be held since before the log, even if it trails the commit.
- Until its first line, the silence of a session with an earlier lock counts from the log's first instant. A holding or idle time that's counted from there begins with `≥`. So does the ranking's `idle` if a later silence is just as long.

### Unknown blockers, with `--late`
- A *spell* is an unbroken stretch of time in which some request for one resource, not always the same one, is waiting with nothing in its way. It goes by the state after each instant, so nothing within an instant breaks it.
- If a whole spell lasts a second or more, then from its start those requests wait for the resource's *unknown blocker*. A spell that's still going on is measured to the log's last line, and takes in that instant.
- An unknown blocker is a head in the chain, and is charged as any head is. A session that waits for it is no head, unless it's deadlocked.
- Each resource's unknown blocker has one row in the ranking, with no `idle`. It counts once in "+N more", shows on its waiters' pages, and has no lane. In a tie, it comes after the sessions or transactions.
- Enter on it in the ranking goes to its worst moment, and elsewhere lists the requests that wait directly for it.
- If a spell ends at an instant with a grant on its resource, even a repeated one, its *suspect* is the transaction of the last line, in that instant or less than a second before, whose transaction has no request or grant in the log. `1` and `1 #2` are two transactions here too. A spell that's still going on at the log's end has no suspect.
- The chain names the suspect throughout its spell. The ranking names that of the latest spell that has one and has some of its waiting in view.
- If the log has a suspect, the ranking is wider when it's beside the chain, and so goes beside it only from 164 columns.

### Folding, with `f`
- Folding is off at first, and stays as it's set while the cursor moves. It changes only the chain's pane, and never who's selected.
- Rows are *alike* if they're directly beneath the same row, and have the same words after the session's name, including any "+N more". Three or more that are alike become one row, with the place, the session and the time waited of the first. A deadlock's members fold too, and a row that's beneath no other never does.
- Rows fold even if they have waiters of their own. Those go beneath the folded row, in the order that they had, and each still names its own blocker.
- The branches, the keys that move the selection and the pane's position go by the rows as they're shown.
- A folded row has the selection's mark if any of its sessions is selected. If the selection is on another row of that session's, such as "(shown above)" or DEADLOCK, both have the mark, and the highlight and the keys go by that other row.
- Moving onto a folded row selects the session that it names. A key that stays on the row keeps the session that's selected: `Tab` into the pane, or `↓` on the last row.
