# Notes

## Open questions
- **What do the two files look like?** SPEC.md names no database and no format. Both are CSV, as README.md describes, so a real server's log has to be converted first.
- **Who "caused" a wait in a long chain?** The ranking charges the transaction at the head of the chain, and not the waiters in between, who could otherwise outrank the one that they were all stuck behind.
- **What about a lock that was taken before the log begins?** Its release doesn't say since when it was held, so nobody is blamed for it. The release gets a warning, and the waits behind it are shown as unexplained.
- **What is "idle"?** A lock log can't tell an idle session from one that runs a long statement. A session is called idle once it has logged nothing for a second, and isn't waiting.

## Rules that must always hold
1. **Nobody is blamed wrongly.** A session is blamed only if it held a conflicting lock, or was queued ahead with a conflicting request.
2. **No wait is hidden.** Every session that's waiting at the cursor is in the chain, even if it's only stuck behind another waiter.
3. **Every circular wait is shown as a deadlock,** and nothing else is.
4. **An instant looks the same however I got there:** by scrolling forward, scrolling backward or jumping.
5. **The ranking counts exactly the waiting that's in view,** and puts the transaction that caused the most first.
6. **A line that can't be understood is never dropped silently.** It's refused or warned about, by its number.
