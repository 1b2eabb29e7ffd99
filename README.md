# Blocked Sessions Timeline

A terminal viewer for a database's lock log. It rebuilds who was waiting for whom at any instant, and finds the idle transaction behind a pileup.

    stet build
    tmp/main examples/freeze.csv examples/postgres-conflicts.csv

It opens on the worst pileup. In this made-up log, 4103 read `orders` and went idle, 4106 queued for the whole table, and everyone else got stuck behind 4106.

```text
 2027-01-07 14:04:27.345  13 waiting  6m15s in view  d: 1 deadlock
─ Sessions  ─ holding  ░ waiting  █ blocking  X deadlocked ───────── 1-8 of 16 ─
         ╷14:00:00  ╷14:01:00  ╷14:02:00  ╷14:03:00  ╷14:04:00  ╷14:05:00
 waiting              ▁▁▁▂▄▄▄▅▅▅▅▇▇▇▇▇▇▇▇▇▇▇▇▇▇▇▇▇▇▇▇█████▼██████████    ▂▂
 4101    ─                ──               ──        ░░░░░│░░░░░░░░░░
 4102       ─             ░░░░░░░░░░░░░░░░░░░░░░░░░░░░░░░░│░░░░░░░░░─
›4103           ───────███████████████████████████████████│█████████
 4104         ─           ──            ──                │░░░░░░░░░──      ──
 4105      ─                     ░░░░░░░░░░░░░░░░░░░░░░░░░│░░░░░░░░░░─
 4106                 ░░░░░░░░░░░░░░░░░░░░░░░░░░░░░░░░░░░░│░░░░░░░░██
 4107         ──          ░░░░░░░░░░░░░░░░░░░░░░░░░░░░░░░░│░░░░░░░░░──      ──
 4108                     ─░░░░░░░░░░░░░░░░░░░░░░░░░░░░░░░│░░░░░░░░░░
─ Chain of waits at the cursor ───────────────────────────────────── 1-6 of 14 ─
›        4103 has been idle in transaction for 3m46s, with 13 stuck behind it
   3m14s └ 4106 wants AccessExclusive on orders, 4103 holds AccessShare
   3m00s   ├ 4112 wants RowExclusive on orders, queued behind 4106
   2m57s   ├ 4114 wants RowExclusive on orders, queued behind 4106
   2m53s   ├ 4107 wants RowExclusive on orders, queued behind 4106
   2m53s   ├ 4102 wants AccessShare on orders, queued behind 4106
─ Waiting caused in view ──────────────────────────────────────────── 1-2 of 5 ─
 waiting  stuck  session · transaction
› 39m57s     13  4103 · 88210  idle 4m31s
   1m16s     12  4106 · 88214  idle 6.4s
 ←→ time  +- zoom  g go to  w worst  Tab pane  Enter open  ? keys  q quit
```

The ranking charges each transaction at the head of a chain for all the sessions behind it. `waiting` adds up their waits within the view, and `stuck` is the most that there were at once. If a session uses the name `1` again after a commit, rollback or abort, that's another transaction, `1 #2`.

## Folding the chain
In a large pileup, most rows say the same thing. `f` folds three or more into one, if they're directly beneath the same row and have the same words after the session's name. Here is the example at 14:02:00, which has nine rows unfolded:

```text
─ Chain of waits at the cursor, folded ─────────────────────────────────────────
›        4103 has been idle in transaction for 1m18s, with 8 stuck behind it
   47.5s └ 4106 wants AccessExclusive on orders, 4103 holds AccessShare
   33.5s   ├ 4112 and 5 others want RowExclusive on orders, queued behind 4106
   25.7s   └ 4102 wants AccessShare on orders, queued behind 4106
```

The time is that of the session that's named. The rows that were beneath any of a folded row's sessions are beneath it.

## If the log begins in the middle of the freeze
Tracing is usually turned on after the trouble starts, so the idle transaction's grant isn't in the log, and its first victim tops the ranking. Add `--late` to say that the log began while transactions were open. Here is the example without its first minute:

    grep -v ' 14:00:' examples/freeze.csv > tmp/late.csv
    tmp/main --late tmp/late.csv examples/postgres-conflicts.csv

```text
─ Chain of waits at the cursor ───────────────────────────────────── 1-6 of 14 ─
›     unknown blocker of orders, with 13 stuck behind it (suspect: 4103 · 88210)
   3m14s └ 4106 wants AccessExclusive on orders, behind the unknown blocker
   3m00s   ├ 4112 wants RowExclusive on orders, queued behind 4106
   2m57s   ├ 4114 wants RowExclusive on orders, queued behind 4106
   2m53s   ├ 4107 wants RowExclusive on orders, queued behind 4106
   2m53s   ├ 4102 wants AccessShare on orders, queued behind 4106
─ Waiting caused in view ──────────────────────────────────────────── 1-2 of 5 ─
 waiting  stuck  session · transaction
› 39m57s     13  unknown · orders (suspect: 4103 · 88210)
   1m16s     12  4106 · 88214  idle 6.4s
```

- **An earlier lock.** If a session releases a lock that the log never gave it, and nothing in the log rules that out, it's taken to have held it since before the log. That's a warning, and times that count from the log's start begin with `≥`. **Lost lines can cause a false earlier lock:** if its grant is missing, it's blamed from the log's first instant, though it may have been taken much later.
- **An unknown blocker.** A commit names no lock, so often the holder can't be known. If a resource has waiters with nothing in their way for a second or more, they wait for its unknown blocker, which is ranked in their place.
- **A suspect.** If that waiting ends with a grant, the suspect is the last transaction to log anything in the second up to it, among those that have no request or grant in the log. **A suspect is a guess,** and is never blamed or charged for being one.

NOTES.md has the exact rules.

## Keys
| Key | What it does |
|-|-|
| `←` `→` or `h` `l` | Moves the cursor by a column, or with Shift by half a screen |
| `,` `.` | Goes to the previous or next change to a lock |
| `g` | Goes to a time, such as `14:02:30`, `+30s` or `-2m` |
| `Home` `End` | Goes to the start or end of the log |
| `w` | Goes to the worst pileup in view |
| `d` `D` | Goes to the next or previous deadlock, and selects its row |
| `+` `-` `0` | Zooms in, out, or to the whole log |
| `f` | Folds or unfolds the chain's rows that say the same thing |
| `Tab`, `↑` `↓` or `k` `j`, `PgUp` `PgDn` | Chooses a pane, and a row in it |
| `Enter` | Lists a session's locks and all that's in its way. For an unknown blocker, lists its waiters. In the ranking, goes to that row's worst moment |
| `!` `?` `q` | Lists the warnings, lists the keys, quits |

## The two files
**The log** is CSV with these columns, in any order. Others are ignored.

```csv
time,session,transaction,event,resource,kind
0.5,ann,1,grant,orders,S
2,bob,2,request,orders,X
9,ann,1,release,orders,S
9,bob,2,grant,orders,X
10,bob,2,commit,,
```

- `time` is seconds, or a timestamp such as `2027-01-07 14:00:01.250`, with or without an offset.
- `event` is `request`, `grant`, `release`, or `cancel` for a request that was given up. A grant needs no request before it.
- `commit`, `rollback` and `abort` are optional events, which end all of a transaction's locks and requests.

A log is *newest first* if its time never rises from one line to the next, and falls at least once. It's then read from its last line to its first, with a warning under the first line whose time falls. Line numbers stay the file's. Any other log is sorted by time.

**The conflict table** is CSV with a row for the kind that's requested, and a column for the kind that's in its way. `X` is a conflict, and `-` or a blank is none.

```csv
requested,S,X
S,-,X
X,X,X
```

Both files are UTF-8. A line that can't be read is reported by its number, and the program exits with 1. A release or a cancel that matches no lock is a warning.

If the log never ends a lock, as when a session is killed, it ends when another session is granted a lock that would have had to wait for it. That's a warning too, and the ranking's `idle` for that silence stops when the transaction last ceased to be charged in it.

A log of a million lines takes about a second and 300 MB to open, or about ten seconds if a hundred sessions queue for one lock throughout. A million lines with no releases take one to three seconds, and up to 750 MB. A pileup costs about the square of its size: 5,000 sessions in one queue take up to four seconds to open, or six if they want eight kinds at random, and half a second for each move. Each transaction at its head counts toward that size, so it's slow if hundreds of thousands of locks that were never released are in the way of a queue that keeps changing. It's also much slower if hundreds of heads share a long queue and each also has a waiter of its own: 500 of them ahead of 2,000 take half a minute.

With `--late`, an ordinary million lines still take about a second, which is up to two thirds longer. A million earlier locks take three or four seconds and 800 MB.

## Limits
- In a log that's newest first, lines with the same time are taken to be reversed too. A log whose time rises anywhere is only sorted, with no warning, so if it's mostly newest first, its lines with the same time stay backwards.
- A lock whose release is missing is blamed until a conflicting grant, though it may have gone sooner. A request whose end is missing waits until the log ends.
- Where a database lets upgrades go first, an upgrade whose jump leaves no trace in the log can show a deadlock that the database didn't have. With `--late`, those that it passed can seem to wait for an unknown blocker.
- With `--late`, a lock from before the log is found only if the log has its release. A request from before the log is never shown as waiting.

## What's proved
These hold for the locks and the conflict table as they were read, whenever the program doesn't panic. Except where this says otherwise, these jobs are only tested: reading the files, sorting their lines into locks, transactions and sessions, which key does what, and putting the answers into words and onto the screen.

**Time**
- The lines are put in order of time. If the log is newest first, that order is exactly the reverse of the file's, and no other log is taken to be newest first. What its warning says, which line that's under, and that all else is as for the lines oldest first, are only tested.
- An instant takes in every change to a lock up to its own microsecond, and none after it. A lock is wanted from the time of its request, and held from the time of its grant, until the time of its end.
- The chain's rows depend only on the log, the cursor's instant and whether folding is on, however the cursor got there. Likewise, the ranking depends only on the log and the range in view.
- The cursor stays in view, and zooming in or out by a step doesn't move it. A step in halves the range, and a step out doubles it or shows the whole log. Each column of a lane covers some time, all of it in view.

**Blame**
- A waiter's row blames another session only if it held a conflicting lock on the resource that the waiter wanted, or was queued ahead with a conflicting request. The row is right about which. That's as of the cursor's instant, or for a deadlock's members, as of some change within that instant.
- A row has "no blocker in the log" or "behind the unknown blocker" only if no lock is in that request's way. It has the second just when an unknown blocker was found for that resource at that time.
- A session that the chain calls idle or active isn't waiting.
- The search for a session's page finds just the locks that it wants and holds at that instant, and just those that are in its way. The words "has held" and "has wanted" are right.
- The search for an unknown blocker's page finds just the requests for its resource that have no lock in their way, and none at a time when there's no such blocker.
- "Ahead" means earlier, except for an upgrade that jumps the queue, whose place is as NOTES.md says. Only an upgrade that's granted can jump. Finding which requests are upgrades, and which of those jump, is only tested.
- The count for "+N more" is the number of other sessions and unknown blockers in the waiter's way. That it reaches the row unchanged is only tested.

Which rows the chain has, and where, is only tested. That includes that every waiter has one, which sessions are shown as heads or as deadlocked, and how many are stuck behind them.

**Folding**
- Folding hides no row of the chain: each is shown by itself, or counted in a folded row.
- A folded row stands for three or more rows. Its words after "want" are those that each of them has after "wants", and its "N others" is one less than their number. With folding off, nothing is folded.
- Only the command for `f` turns folding on or off, and it leaves the cursor, the view and the selection as they were.

It's only tested that just the rows beneath the same row fold, that all of those that are alike do, and that none is counted twice. So are their order and branches, the selection's mark, and that the screen is as it was after `f` twice.

**Missing releases**
- The search for grants that no later line ends, by a release or by a commit, rollback or abort, finds all of those and no others.
- When a grant ends other locks by inference, it adds at least as many warnings.

That only those locks are ended by inference, at the first conflicting grant, is only tested. So is what the warnings say.

**Earlier locks**
- The search for releases that show an earlier lock finds just those that meet the three conditions in NOTES.md.
- Each of those releases has a warning under its line number.

That the earlier locks are just the ones that those releases show is only tested. So are when they begin and end, what the warnings say, where `≥` appears, and finding the unknown blockers and their suspects. The compiler checks that only the wording of the screen asks who a suspect is, so the code that blames and charges can't.

**Idleness**
- Where the chain calls a session active or idle, it says "is active" unless the session has logged nothing for a second.
- The ranking's `idle` is the session's longest silence during which its transaction was charged for waiting in view. A silence counts if it lasts a second or more, and the session wasn't waiting when it began. All of it is counted, including any part that's out of view or that kept nobody waiting, unless one of the transaction's locks ended by inference in it. Then it's counted only until the transaction last ceased to be charged in it, and that much has to last a second. Finding the silences in which a lock ended so is only tested.

For a session with an earlier lock, both count the log's first instant as one of its lines.

**The ranking**

A *charge* is the number of sessions that are stuck behind a transaction or an unknown blocker at an instant.
- The ranking has each transaction and unknown blocker that's charged in view, once, with the largest total first.
- `waiting` is the sum of its charge over each microsecond in view.
- `stuck` is its highest charge at any instant in view that the cursor can be on, and its worst moment is the earliest of those with that charge.

The view's last instant has no length in view, so only `stuck` and the worst moment take it in.

Working out the charges, and when each session was waiting for `idle`, is only tested. So is that no row adds up waiting from both sides of a commit.

## What's only tested
On random logs, a slow, separate model is compared with the locks, the warnings, the deadlocks, the charges, each sentence of the chain and its place in the tree, each session's page, the drawn lanes, and the count of waiters and the ranking as they're drawn after scrolling and zooming. That's done without `--late`, and with it on logs whose start is cut off, which takes in the spells and their suspects. The model shares this program's reading of the rules, so blame is also compared with the real queues of a simulated database, whose sessions may run two transactions at once. When it kills sessions without logging that, each lock's end is compared with the real one. When its log begins late, so are the earlier locks, the blame and the suspects. No real server's log has been tried.

Random logs are also written newest first, and have to give the same locks, sessions and spells. On random logs whose deadlocks overlap, the row that `d` and `D` select has to be on the screen, and be the first that the model says is new.

On random crowds, the folded chain is compared with a slow model that folds the text of the unfolded one.

Bad lines are tried at random places in a log, and have to be refused by their numbers. The keys are tested on rendered screens, which includes reaching one instant forward, backward and by a jump. Scripts run the built program on a terminal, with a million lines, with and without `--late`, a million missing releases and with pileups of thousands. Logs of many shapes with no releases, and large queues of mixed kinds, have to open within ten seconds. Indexes and arithmetic are checked at run time.
