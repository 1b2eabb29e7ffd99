# Reviews
The four bugs below are fixed. A log that's newest first is now read backwards, and the owner has settled the other questions as the program has them.

## 2027-01-08, after folding (669b282)
Two bugs, neither of them in folding.

**Tried,** with the built program on a terminal:
- 400 logs from a separate simulated database. Its waiters, blockers, "+N more", deadlocks and ranking totals matched the screen, and so did the folded counts and `f` twice.
- 1,500 logs of random lines with random keys, half with `--late`, and screens from 1 by 1 to 300 by 80. Nothing panicked.
- Folding a deadlock's members and rows that have waiters of their own, and moving the selection over them.
- Files with a BOM, CRLF, stray quotes, control characters or wide names, and files cut short, repeated, linked, piped or emptied while open. Many forms of time, in the log and after `g`.
- Busy pools of 200 and 1,000 sessions, 5,000 requests that never end, and a million lines with no releases.

### Bugs
**1. A million lines with missing releases take over five minutes to open, if the log has its requests.** Here 200 sessions read one table, nobody ever waits, and no release or commit is logged:

    awk 'BEGIN { print "time,session,transaction,event,resource,kind"
      for (i = 0; i < 500000; i++) { p = sprintf("%.3f,s%d,%d,", i / 1000, i % 200, i)
        print p "request,orders,AccessShare"; print p "grant,orders,AccessShare" } }' > tmp/reads.csv
    tmp/main tmp/reads.csv examples/postgres-conflicts.csv

It should open in seconds. README.md says that "a million missing releases take three seconds", and this has half as many, and no pileup. It took 326 s on a busy machine, with nothing on the screen. Its first 100,000 lines took 3.4 s, and its first 200,000 took 14 s. The same log takes 0.7 s without its `request` lines, and 1.2 s with a commit after each grant.

**2. The ranking's `stuck` is too low if the pileup is largest at the last instant in view.** That's usual for a log that's taken during the freeze, and so ends with a request:

    head -71 examples/freeze.csv > tmp/cut.csv
    tmp/main tmp/cut.csv examples/postgres-conflicts.csv

`stuck` should be 13, since README.md calls it "the most that there were at once", and the cursor opens on that instant, in view. The chain says "4103 … with 13 stuck behind it", but on the same screen the ranking says 12. Enter on that row goes to 14:04:00.049, and not to its worst moment, 14:04:27.345. With times in whole seconds it can be further out: `0,a,1,grant,r,X 1,b,2,request,r,S 5,c,3,request,r,S 5,d,4,request,r,S` has 3 in the chain and 1 in the ranking. `waiting` is right.

### For the owner to decide
These follow README.md and NOTES.md, but could mislead. Each was seen with README.md's table of S and X, unless it says otherwise. Spaces separate the log's lines.

1. **Should a request that never ends get a warning?** In `0,a,1,grant,r,X 1,b,2,request,r,X 3,a,1,commit,, 10,c,3,grant,r,X 11,d,4,request,r,X 20,c,3,commit,, 20,d,4,grant,r,X 21,d,4,commit,,`, b was killed or timed out, and that wasn't logged. It waits to the end, though c and d are granted past it, and every later holder is charged for it: c gets 19 s, where d waited 9. There's no warning. Such a request can also make a false deadlock, as at 4 s in `0,a,1,grant,r,X 1,b,2,request,r,X 2,b,3,grant,q,X 3,a,1,request,q,X 5,b,3,commit,, 5,a,1,grant,q,X 6,a,1,commit,,`.
2. **Should two conflicting holders get a warning?** In `0,a,1,grant,r,X 5,b,2,grant,r,X 6,c,3,request,r,X 20,b,2,commit,, 20,c,3,grant,r,X 21,c,3,commit,, 90,a,1,grant,q,S 91,a,1,commit,,`, a's first commit was lost, and it uses the name `1` again. Both a and b hold X, and a tops the ranking with `idle 1m30s`, with no warning. A table that marks what's compatible with `X`, as in `requested,S,X S,X,- X,-,-`, also gives "d wants S on r, a holds S" and no warning, though its log has two holders of S.
3. **An upgrade that gives up can show a deadlock that wasn't there.** `0,a,1,grant,r,S 0,c,3,grant,r,S 1,b,2,request,r,X 2,a,1,request,r,X 8,a,1,abort,, 9,c,3,commit,, 9,b,2,grant,r,X` shows "DEADLOCK of a, b" for six seconds. Where upgrades go first, both were just waiting for c. Should there be an option for such databases?
4. **A lost line can put the wrong session first,** with a warning, but with no sign of doubt in the ranking. In `0,a,1,grant,r,S 5,b,2,grant,r,S 6,c,3,request,r,X 20,b,2,commit,, 20,c,3,grant,r,X`, a's release is lost, and it ranks above b, whose commit ended the wait. With `--late`, `0,z,9,commit,, 1,b,2,request,r,X 50,b,2,cancel,r,X 60,a,1,release,r,S` charges a for 49 s, even if its lost grant came at 59 s.

## 2027-01-08, a second look (2112288)
Two more bugs: a log that takes minutes to open, and a small one in `d`. The two above are still open.

**Tried,** with the built program on a terminal:
- 1,000 random logs with `--late` and random tables, including one-way conflicts, against a separate model written from NOTES.md. The waiters, whether there's a deadlock, the unknown blockers' counts and the ranking at five ranges all matched, taking `stuck` without the view's last instant. The chain was the same by `g`, `,` and `.`. Suspects weren't compared.
- Pileups of nine shapes, of 1,000 to 5,000 sessions, with mixed kinds, upgrades, two tables or no holder.
- Keys and pages on a million lines, with 400,000 sessions, 140,000 deadlocks, a million warnings or one session's million locks. All were quick.
- Paging through wrapped warnings, typing ahead, pasting a time, resizing, signals, and `g` across a new year and a change of offset.

### Bugs
**1. A log that begins in the middle of a large freeze takes minutes to open without `--late`.** Here 5,000 sessions queue for one table, whose holder's grant was before the log. All are readers, but for one writer halfway down:

    awk -v n=5000 'BEGIN { print "time,session,transaction,event,resource,kind"
      for (i = 0; i < n; i++) print i / 25 ",s" i ",1,request,orders," (i == n/2 ? "AccessExclusive" : "AccessShare")
      print "240,a,1,commit,," }' > tmp/midway.csv
    tmp/main tmp/midway.csv examples/postgres-conflicts.csv

It should open in seconds. README.md says that a pileup costs about the square of its size, and that "5,000 sessions in one queue take four seconds". Its one exception needs each head to have a waiter of its own, and none has. It took 474 s on a busy machine, with nothing on the screen, so the hint `(try --late)` comes only after that. With `n=1000` it took 5.6 s, and with `n=2000` 42 s, which is about the cube. The same log takes 1.4 s with `--late`, and 2.5 s with the holder's grant.

A whole log can miss that promise too, by less. With `Share` held, `AccessExclusive` queued, and then 5,000 requests that are `AccessShare` and `RowExclusive` by turns, it took 15 s, and with 2,000 it took 0.9 s.

**2. `d` shows and selects the wrong deadlock when two overlap.** With README.md's table of S and X, on a screen of 80 by 24, press `Home`, `d` and `d`. Spaces separate the log's lines:

    0,a,1,grant,r,X 0,b,2,grant,q,X 0,c,3,grant,t,X 0,d,4,grant,u,X 1,a,1,request,q,X 1,b,2,request,r,X
    2,e,5,request,r,S 2,f,6,request,r,S 2,g,7,request,r,S 2,h,8,request,r,S
    3,c,3,request,u,X 3,d,4,request,t,X 9,a,1,abort,,

The second `d` "goes to the next deadlock", so it should show that of c and d. The cursor does go to 3 s, but the selection stays on "DEADLOCK of a, b", and Enter opens a's page. The chain shows `1-6 of 10`, with no row of the deadlock that it went to.

### For the owner to decide
These follow README.md and NOTES.md, but could mislead. Each was seen with the table of S and X.

1. **Should a log that's newest first be refused, or warned of?** Log viewers often export that way. It's sorted and looks fine, but lines with the same time stay backwards. Reverse the lines of `0,a,1,grant,r,S 0,a,1,commit,, 1,b,2,grant,r,S 2,c,3,request,r,X 9,b,2,commit,, 9,c,3,grant,r,X 20,a,1,grant,q,S 21,a,1,commit,,`. Then a, which committed before anyone waited, heads the chain and tops the ranking as `a · 1 #2  idle 20.0s`, with no warning.
2. **Should a lock be able to outlive a commit, or be taken twice?** Advisory locks do both. In `0,a,1,grant,r,X 1,a,1,commit,, 3,b,2,request,r,X 4,c,3,request,r,S 240,a,1,release,r,X 240,b,2,grant,r,X`, the log has a's grant and its release, but only its victim b is ranked. A release that's four minutes after the commit gets no warning, and `--late` names no suspect. It's the same if a is granted the lock twice, releases it once, and commits at 240 s.
3. **Is the "worst pileup" the instant with the most waiters anywhere?** The first screen goes by that, as `w` does. After two sessions are stuck behind one for four minutes, add three unrelated waits of the same millisecond. It opens on those, with a transaction that caused `1ms` selected.
4. **Should the ranking widen with the screen?** From 140 columns it's always 48 wide. At 200 columns, a session and a UUID give `app-server-eu-west-1:50432 · 3…`, with no `idle`, though the chain beside it has room to spare.
5. **Should idleness go by the transaction?** If a session leaves one transaction idle for four minutes, and commits others twice a second, the chain says "is active" and the ranking has no `idle`. The blame is right.
