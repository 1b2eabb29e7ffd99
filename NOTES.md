# Notes

## Open question
- **What about a lock that was taken before the log begins?** Its release doesn't say since when it was held, so nobody is blamed for it. The release gets a warning, and the waits behind it are shown as unexplained. So if the log starts in the middle of a freeze, the first waiter tops the ranking, and the idle holder isn't in it. The alternative is to assume that the lock was held from the log's start, which may blame wrongly.

## Rules that must always hold
1. **Nobody is blamed wrongly.** A session is blamed only if it held a conflicting lock, or was queued ahead with a conflicting request.
2. **No wait is hidden.** Every session that's waiting at the cursor is in the chain, even if it's only stuck behind another waiter.
3. **Every circular wait is shown as a deadlock,** and nothing else is.
4. **An instant looks the same however I got there:** by scrolling forward, scrolling backward or jumping.
5. **The ranking counts exactly the waiting that's in view,** and puts the transaction that caused the most first.
6. **A line that can't be understood is never dropped silently.** It's refused or warned about, by its number.
7. **A lock is never ended by inference without a warning,** and never if the log itself ends it.
8. **No row of the ranking adds up waiting from both sides of its transaction's commit.**

## Other rules
- The log and the conflict table are CSV, as README.md describes, so a real server's log has to be converted first.
- The ranking charges the transaction at the head of a chain, and not the waiters in between.
- A session is idle once it has logged nothing for a second, and isn't waiting.
- Lines are sorted by time, to the microsecond. Those with the same time keep the file's order, and an instant shows the state after all of them.
- A timestamp with no offset is UTC. Times are shown at the offset of the log's first line. All of a leap second counts as the microsecond before it.
- A transaction is known by its session and its name. After a commit, rollback or abort, the session's next request or grant under that name begins a new one. A release, a cancel or a second commit begins none.
- Wherever a transaction is named, the first is `1` and later ones are `1 #2`, `1 #3` and so on. They're counted over the whole log, and the first counts even if the log has only its commit.
- A session never blocks itself.
- Asking again for a lock that's held or queued changes nothing, and one release frees it. Releasing a queued request gives it up.
- A held lock that no later line ends, by its release or by its transaction's commit, rollback or abort, ends when another session is first granted a lock that would have to wait for it. A repeated grant of a lock that's already held doesn't count. With no such grant, it lasts until the log's last line.
- Each lock that ends so gets one warning, under the grant's line number, with its session, kind and resource and the line where it was granted. The transaction's other locks and requests go on, and asking for that lock again is a new request.
- A lock that a later line does end is held until that line, with no warning. That's so even if a conflicting lock is granted first, and its transaction then asks for it again.
- A release or a cancel gets no warning if its transaction's commit ended that lock, and it hasn't been asked for again under that name since.
- A conflict that goes only one way is used as written, with a warning.
- A request is an upgrade if its session holds a lock on that resource, under any transaction's name. A lock belongs to the transaction that took it, so a release under another name is only a warning.
- An upgrade keeps its place in the queue unless the log shows it being granted while an earlier, conflicting request still waits. There's no option for the kind of database.
- An upgrade that's seen to jump the queue is ahead of the earlier requests that still wait at its grant, and behind those that are granted first. If one gives up before then, neither blames the other's request.
- A head is a session with nothing in its way, or a member of a deadlock. If a waiter is stuck behind several heads, each is charged in full.
- A deadlock has every session that's on a circle with the others. One that takes in another session counts as a new deadlock. One that forms and is broken at the same time is still shown at that instant.
- A waiter has one row in the chain, under the blocker that's nearest to the head, and "+N more" counts its other blockers.
- A column of a lane shows what the session did for most of the time that it had locks there, but any deadlock shows.
- A lane's name is cut off at 20 columns. The chain and the session's page don't have that limit.
