# Blocked Sessions Timeline

A terminal viewer for a database's lock log. It rebuilds who was waiting for whom at any instant, and finds the idle transaction behind a pileup.

    stet build
    tmp/main examples/freeze.csv examples/postgres-conflicts.csv

It opens on the worst pileup. In this made-up log, 4103 read `orders` and went idle, 4106 queued for the whole table, and everyone else got stuck behind 4106.

```text
 2027-01-07 14:04:27.345  13 waiting  6m15s in view  d: 1 deadlock
─ Sessions  ─ holding  ░ waiting  █ blocking  X deadlocked ───────── 1-8 of 16 ─
         ╷14:00:00  ╷14:01:00  ╷14:02:00  ╷14:03:00  ╷14:04:00  ╷14:05:00
 waiting              ▁▁▁▂▄▄▄▅▅▅▅▇▇▇▇▇▇▇▇▇▇▇▇▇▇▇▇▇▇▇▇█████▼██████████    ▂▂
 4101    ─                ──               ──        ░░░░░│░░░░░░░░░░
 4102       ─             ░░░░░░░░░░░░░░░░░░░░░░░░░░░░░░░░│░░░░░░░░░─
›4103           ───────███████████████████████████████████│█████████
 4104         ─           ──            ──                │░░░░░░░░░──      ──
 4105      ─                     ░░░░░░░░░░░░░░░░░░░░░░░░░│░░░░░░░░░░─
 4106                 ░░░░░░░░░░░░░░░░░░░░░░░░░░░░░░░░░░░░│░░░░░░░░██
 4107         ──          ░░░░░░░░░░░░░░░░░░░░░░░░░░░░░░░░│░░░░░░░░░──      ──
 4108                     ─░░░░░░░░░░░░░░░░░░░░░░░░░░░░░░░│░░░░░░░░░░
─ Chain of waits at the cursor ───────────────────────────────────── 1-6 of 14 ─
›        4103 has been idle in transaction for 3m46s, with 13 stuck behind it
   3m14s └ 4106 wants AccessExclusive on orders, 4103 holds AccessShare
   3m00s   ├ 4112 wants RowExclusive on orders, queued behind 4106
   2m57s   ├ 4114 wants RowExclusive on orders, queued behind 4106
   2m53s   ├ 4107 wants RowExclusive on orders, queued behind 4106
   2m53s   ├ 4102 wants AccessShare on orders, queued behind 4106
─ Waiting caused in view ──────────────────────────────────────────── 1-2 of 5 ─
 waiting  stuck  session · transaction
› 39m57s     13  4103 · 88210  idle 4m31s
   1m16s     12  4106 · 88214  idle 6.4s
 ←→ time  +- zoom  g go to  w worst  Tab pane  Enter open  ? keys  q quit
```

The ranking charges each transaction at the head of a chain for all the sessions behind it. `waiting` adds up their waits within the view, and `stuck` is the most that there were at once.

## Keys
| Key | What it does |
|-|-|
| `←` `→` or `h` `l` | Moves the cursor by a column, or with Shift by half a screen |
| `,` `.` | Goes to the previous or next change to a lock |
| `g` | Goes to a time, such as `14:02:30`, `+30s` or `-2m` |
| `Home` `End` | Goes to the start or end of the log |
| `w` | Goes to the worst pileup in view |
| `d` `D` | Goes to the next or previous deadlock |
| `+` `-` `0` | Zooms in, out, or to the whole log |
| `Tab`, `↑` `↓` or `k` `j`, `PgUp` `PgDn` | Chooses a pane, and a row in it |
| `Enter` | Lists a session's locks and all that's in its way. In the ranking, goes to that transaction's worst moment |
| `!` `?` `q` | Lists the warnings, lists the keys, quits |

## The two files
**The log** is CSV with these columns, in any order. Others are ignored.

```csv
time,session,transaction,event,resource,kind
0.5,ann,1,grant,orders,S
2,bob,2,request,orders,X
9,ann,1,release,orders,S
9,bob,2,grant,orders,X
10,bob,2,commit,,
```

- `time` is seconds, or a timestamp such as `2027-01-07 14:00:01.250`, with or without an offset.
- `event` is `request`, `grant`, `release`, or `cancel` for a request that was given up. A grant needs no request before it.
- `commit`, `rollback` and `abort` are optional events, which end all of a transaction's locks and requests.

**The conflict table** is CSV with a row for the kind that's requested, and a column for the kind that's in its way. `X` is a conflict, and `-` or a blank is none.

```csv
requested,S,X
S,-,X
X,X,X
```

A line that can't be read is reported by its number, and the program exits with 1. A release or a cancel that matches no lock is a warning.

A log of a million lines takes about a second and 300 MB to open, or about ten seconds if a hundred sessions queue for one lock throughout.

## What's proved
These hold for the locks and the conflict table as they were read. Reading the files, looking a pair of kinds up in the table, and pairing lines into locks are only tested.

- A lock is listed as being in a request's way only if it's another session's, is on the same resource, conflicts, and was held or queued earlier.
- Every queued request is listed, with every such lock. The exception is that an upgrade needn't blame an earlier request (see NOTES.md).
- The chain that's kept for the screen depends only on the log and the cursor's instant, however the cursor got there. Likewise, the ranking depends only on the log and the range in view.
- The ranking has every transaction that's charged in view, with the largest total first. Working out the charges and adding them up are only tested.
- The cursor stays in view, and zooming in or out by a step doesn't move it.

## What's only tested
Deadlocks, the rows of the chain, the lanes' states and the ranking's amounts are compared with a slow, separate model on random logs. The wording, the drawing and the keys are tested on rendered screens, which includes reaching one instant forward, backward and by a jump. Two scripts run the built program on a terminal, one of them with a million lines. Indexes and arithmetic are checked at run time.
