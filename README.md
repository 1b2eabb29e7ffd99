# Blocked Sessions Timeline

A database froze, and all that you have is its log of lock requests, grants and releases. This terminal program reads that log, shows who was waiting for whom at any instant, and finds the idle transaction behind the pileup.

## Try it
Build the program, and give it a log and a table of which lock kinds conflict. Press `q` to quit.

    stet build
    tmp/main examples/freeze.csv examples/postgres-conflicts.csv

It opens on the worst pileup. In this made-up log, 4103 read `orders` and went idle, 4106 queued for the whole table, and everyone else got stuck behind 4106. On a terminal of 80 by 24, it looks like this:

```text
 2027-01-07 14:04:27.345  13 waiting  6m15s in view  d: 1 deadlock
─ Sessions  ─ holding  ░ waiting  █ blocking  X deadlocked ───────── 1-8 of 16 ─
         ╷14:00:00  ╷14:01:00  ╷14:02:00  ╷14:03:00  ╷14:04:00  ╷14:05:00
 waiting              ▁▁▁▂▄▄▄▅▅▅▅▇▇▇▇▇▇▇▇▇▇▇▇▇▇▇▇▇▇▇▇█████▼██████████    ▂▂
 4101    ─                ──               ──        ░░░░░│░░░░░░░░░░
 4102       ─             ░░░░░░░░░░░░░░░░░░░░░░░░░░░░░░░░│░░░░░░░░░─
›4103           ───────███████████████████████████████████│█████████
 4104         ─           ──            ──                │░░░░░░░░░──      ──
 4105      ─                     ░░░░░░░░░░░░░░░░░░░░░░░░░│░░░░░░░░░░─
 4106                 ░░░░░░░░░░░░░░░░░░░░░░░░░░░░░░░░░░░░│░░░░░░░░██
 4107         ──          ░░░░░░░░░░░░░░░░░░░░░░░░░░░░░░░░│░░░░░░░░░──      ──
 4108                     ─░░░░░░░░░░░░░░░░░░░░░░░░░░░░░░░│░░░░░░░░░░
─ Chain of waits at the cursor ───────────────────────────────────── 1-6 of 14 ─
›        4103 has been idle in transaction for 3m46s, with 13 stuck behind it
   3m14s └ 4106 wants AccessExclusive on orders, 4103 holds AccessShare
   3m00s   ├ 4112 wants RowExclusive on orders, queued behind 4106
   2m57s   ├ 4114 wants RowExclusive on orders, queued behind 4106
   2m53s   ├ 4107 wants RowExclusive on orders, queued behind 4106
   2m53s   ├ 4102 wants AccessShare on orders, queued behind 4106
─ Waiting caused in view ──────────────────────────────────────────── 1-2 of 5 ─
 waiting  stuck  session · transaction
› 39m57s     13  4103 · 88210  idle 4m31s
   1m16s     12  4106 · 88214  idle 6.4s
 ←→ time  +- zoom  g go to  w worst  Tab pane  Enter open  ? keys  q quit
```

- **The lanes** show what each session was doing over the range of time that's in view.
- **The chain** shows who was waiting for whom at the cursor. A session is *idle* once it has logged nothing for a second, and isn't waiting.
- **The ranking** *charges* each transaction at the head of a chain for all the sessions behind it. `waiting` adds up their waits within the view, and `stuck` is the most that there were at once. `idle` is the longest time for which its session was idle while it kept someone waiting in view, and counts that whole silence.

If a session uses the name `1` again after a commit, rollback or abort, that's another transaction, `1 #2`.

## Keys
| Key | What it does |
|-|-|
| `←` `→` or `h` `l` | Moves the cursor by a column, or with Shift by half a screen |
| `,` `.` | Goes to the previous or next change to a lock |
| `g` | Goes to a time, such as `14:02:30`, `+30s` or `-2m` |
| `Home` `End` | Goes to the start or end of the log |
| `w` | Goes to the worst pileup in view |
| `d` `D` | Goes to the next or previous deadlock, and selects its row |
| `+` `-` `0` | Zooms in, out, or to the whole log |
| `f` | Folds or unfolds the chain's rows that say the same thing |
| `Tab`, `↑` `↓` or `k` `j`, `PgUp` `PgDn` | Chooses a pane, and a row in it |
| `Enter` | Lists a session's locks and all that's in its way. For an unknown blocker, lists its waiters. In the ranking, goes to that row's worst moment |
| `!` `?` `q` | Lists the warnings, lists the keys, quits |

## Folding the chain
In a large pileup, most rows say the same thing. `f` folds three or more into one, if they're directly beneath the same row and have the same words after the session's name. In the example, type `g`, `14:02:00`, Enter and `f`, and nine rows become four:

```text
─ Chain of waits at the cursor, folded ─────────────────────────────────────────
›        4103 has been idle in transaction for 1m18s, with 8 stuck behind it
   47.5s └ 4106 wants AccessExclusive on orders, 4103 holds AccessShare
   33.5s   ├ 4112 and 5 others want RowExclusive on orders, queued behind 4106
   25.7s   └ 4102 wants AccessShare on orders, queued behind 4106
```

A folded row has the time of the session that it names. The rows that were beneath any of its sessions are beneath it.

## If the log begins in the middle of the freeze
Tracing is usually turned on after the trouble starts, so the idle transaction's grant isn't in the log, and its first victim tops the ranking. Add `--late` to say that the log began while transactions were open. Here is the example without its first minute:

    grep -v ' 14:00:' examples/freeze.csv > tmp/late.csv
    tmp/main --late tmp/late.csv examples/postgres-conflicts.csv

```text
─ Chain of waits at the cursor ───────────────────────────────────── 1-6 of 14 ─
›     unknown blocker of orders, with 13 stuck behind it (suspect: 4103 · 88210)
   3m14s └ 4106 wants AccessExclusive on orders, behind the unknown blocker
   3m00s   ├ 4112 wants RowExclusive on orders, queued behind 4106
   2m57s   ├ 4114 wants RowExclusive on orders, queued behind 4106
   2m53s   ├ 4107 wants RowExclusive on orders, queued behind 4106
   2m53s   ├ 4102 wants AccessShare on orders, queued behind 4106
─ Waiting caused in view ──────────────────────────────────────────── 1-2 of 5 ─
 waiting  stuck  session · transaction
› 39m57s     13  unknown · orders (suspect: 4103 · 88210)
   1m16s     12  4106 · 88214  idle 6.4s
```

With `--late`, the program looks for three more things. NOTES.md has their exact rules.

- **An earlier lock.** If a session releases a lock that the log never gave it, and nothing in the log rules that out, it's taken to have held it since before the log. That's a warning, and times that count from the log's start begin with `≥`.
- **An unknown blocker.** A commit names no lock, so often the holder can't be known. If a resource has waiters with nothing in their way for a second or more, they wait for its unknown blocker, which is ranked in their place.
- **A suspect.** If that waiting ends with a grant, the suspect is the last transaction to log anything in the second up to it, among those that have no request or grant in the log. **A suspect is a guess,** and is never blamed or charged for being one.

## The two files
Both files are CSV in UTF-8, so a real server's log has to be converted first. A line that can't be read is reported by its number, and the program exits with 1.

**The log** has these columns, in any order. Others are ignored.

```csv
time,session,transaction,event,resource,kind
0.5,ann,1,grant,orders,S
2,bob,2,request,orders,X
9,ann,1,release,orders,S
9,bob,2,grant,orders,X
10,bob,2,commit,,
```

- `time` is seconds, or a timestamp such as `2027-01-07 14:00:01.250`, with or without an offset.
- `event` is `request`, `grant`, `release`, or `cancel` for a request that was given up. A grant needs no request before it. A release or a cancel that matches no lock is a warning.
- `commit`, `rollback` and `abort` are optional events, which end all of a transaction's locks and requests.

If the log never ends a lock, as when a session is killed, the lock *ends by inference* when another session is granted one that would have had to wait for it. That's a warning too.

A log is *newest first* if its time never rises from one line to the next, and falls at least once. It's then read from its last line to its first, with a warning under the first line whose time falls. Line numbers stay the file's. Any other log is sorted by time.

**The conflict table** has a row for the kind that's requested, and a column for the kind that's in its way. `X` is a conflict, and `-` or a blank is none.

```csv
requested,S,X
S,-,X
X,X,X
```

## Speed
| The log | Time to open | Memory |
|-|-|-|
| A million ordinary lines | About 1 s, or up to two thirds longer with `--late` | 300 MB |
| A million lines with no releases | 1 to 3 s | Up to 750 MB |
| A million earlier locks, with `--late` | 3 to 4 s | 800 MB |
| A million lines, with a hundred sessions queued for one lock throughout | About 10 s | |
| 5,000 sessions in one queue | Up to 4 s, or 6 to 12 s if they want eight kinds at random | |
| 2,000 sessions queued behind 500 heads that each have a waiter of their own too | About 30 s | |

A pileup costs about the square of its size, and with 5,000 sessions each move takes half a second. Each transaction at its head counts toward that size. So the program is slow if hundreds of thousands of locks that were never released are in the way of a queue that keeps changing.

## Limits
Some things can mislead you even in a complete log:
- A lock can't outlive its transaction's commit, and one release frees a lock that was taken twice. So the holder of an advisory lock can be missed.
- The worst pileup is the instant with the most waiters, however briefly they wait.
- Idleness goes by session, so a busy session hides its idle transaction.
- Where a database lets upgrades go first, an upgrade whose jump leaves no trace in the log can show a deadlock that the database didn't have. With `--late`, those that it passed can seem to wait for an unknown blocker.
- In a log that's newest first, lines with the same time are taken to be reversed too. A log whose time rises anywhere is only sorted, with no warning, so if it's mostly newest first, its lines with the same time stay backwards.

Others come from lines that the log doesn't have:
- A lock whose release is missing is blamed until a conflicting grant, though it may have gone sooner.
- Two conflicting holders get no warning if the log ends both locks.
- A request whose end is missing waits until the log ends. It gets no warning, and can show a false deadlock.
- With `--late`, a lock from before the log is found only if the log has its release. A request from before the log is never shown as waiting.
- With `--late`, a lost grant can cause a false earlier lock. That's blamed from the log's first instant, though it may have been taken much later.

## What's proved
These hold for the locks and the conflict table as they were read, whenever the program doesn't panic. They're about the answers that it works out, and not about how those are drawn.

- **Nobody is blamed wrongly.** A waiter's row blames a session only if it held a conflicting lock or was queued ahead with a conflicting request, and is right about which. A row has no blocker, or only the unknown one, only if no lock is in that request's way.
- **The search for a session's page is exact.** It finds just the locks that the session wants and holds, and just those that are in its way.
- **The route doesn't matter.** The chain's rows depend only on the log, the cursor's instant and whether folding is on. The ranking depends only on the log and the range in view.
- **Time is exact.** The lines are put in order of time, and an instant takes in every change up to its own microsecond and none after it.
- **The cursor stays in view,** and zooming by a step doesn't move it. A step in halves the range, and a step out doubles it or shows the whole log.
- **The ranking adds up the charges correctly.** It has each transaction and unknown blocker that's charged for some time in view, once, with the largest first. Given the charges and the silences, its `waiting`, `stuck`, `idle` and worst moment are right.
- **Folding hides no row.** A folded row stands for three or more, and its words after "want" are those that each of them has after "wants".
- **Inferred locks come with warnings.** A grant that ends locks by inference adds at least as many warnings, and each release that shows an earlier lock has one. The searches for those releases, and for grants that the log never ends, find just the right lines.

The compiler also checks that the code that blames and charges can't ask who a suspect is.

## What's only tested
Everything else is only tested, and **no real server's log has been tried.** In particular, these jobs aren't proved:

- Reading the files, and pairing their lines into locks and transactions. That includes which locks end by inference or are earlier locks, and which upgrades jump the queue.
- Finding the deadlocks, the unknown blockers and the suspects.
- Choosing the chain's rows, so that every waiter has one, and choosing which of them fold.
- Working out the charges, which are how many sessions are stuck behind each head, and when each session was waiting.
- Handling the keys, wording the answers and warnings, and drawing the screen.

The tests compare the program with a slow, separate model on random logs, with and without `--late`. The model shares the program's reading of the rules, so blame is also compared with the real queues of a simulated database. Other tests press keys and read the screen, and scripts run the built program on logs of a million lines and pileups of thousands. Indexes and arithmetic are checked at run time.
