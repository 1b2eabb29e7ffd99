# Reviews

## 2027-01-08, after folding (669b282)
Two bugs, neither of them in folding.

**Tried,** with the built program on a terminal:
- 400 logs from a separate simulated database. Its waiters, blockers, "+N more", deadlocks and ranking totals matched the screen, and so did the folded counts and `f` twice.
- 1,500 logs of random lines with random keys, half with `--late`, and screens from 1 by 1 to 300 by 80. Nothing panicked.
- Folding a deadlock's members and rows that have waiters of their own, and moving the selection over them.
- Files with a BOM, CRLF, stray quotes, control characters or wide names, and files cut short, repeated, linked, piped or emptied while open. Many forms of time, in the log and after `g`.
- Busy pools of 200 and 1,000 sessions, 5,000 requests that never end, and a million lines with no releases.

### Bugs
**1. A million lines with missing releases take over five minutes to open, if the log has its requests.** Here 200 sessions read one table, nobody ever waits, and no release or commit is logged:

    awk 'BEGIN { print "time,session,transaction,event,resource,kind"
      for (i = 0; i < 500000; i++) { p = sprintf("%.3f,s%d,%d,", i / 1000, i % 200, i)
        print p "request,orders,AccessShare"; print p "grant,orders,AccessShare" } }' > tmp/reads.csv
    tmp/main tmp/reads.csv examples/postgres-conflicts.csv

It should open in seconds. README.md says that "a million missing releases take three seconds", and this has half as many, and no pileup. It took 326 s on a busy machine, with nothing on the screen. Its first 100,000 lines took 3.4 s, and its first 200,000 took 14 s. The same log takes 0.7 s without its `request` lines, and 1.2 s with a commit after each grant.

**2. The ranking's `stuck` is too low if the pileup is largest at the last instant in view.** That's usual for a log that's taken during the freeze, and so ends with a request:

    head -71 examples/freeze.csv > tmp/cut.csv
    tmp/main tmp/cut.csv examples/postgres-conflicts.csv

`stuck` should be 13, since README.md calls it "the most that there were at once", and the cursor opens on that instant, in view. The chain says "4103 … with 13 stuck behind it", but on the same screen the ranking says 12. Enter on that row goes to 14:04:00.049, and not to its worst moment, 14:04:27.345. With times in whole seconds it can be further out: `0,a,1,grant,r,X 1,b,2,request,r,S 5,c,3,request,r,S 5,d,4,request,r,S` has 3 in the chain and 1 in the ranking. `waiting` is right.

### For the owner to decide
These follow README.md and NOTES.md, but could mislead. Each was seen with README.md's table of S and X, unless it says otherwise. Spaces separate the log's lines.

1. **Should a request that never ends get a warning?** In `0,a,1,grant,r,X 1,b,2,request,r,X 3,a,1,commit,, 10,c,3,grant,r,X 11,d,4,request,r,X 20,c,3,commit,, 20,d,4,grant,r,X 21,d,4,commit,,`, b was killed or timed out, and that wasn't logged. It waits to the end, though c and d are granted past it, and every later holder is charged for it: c gets 19 s, where d waited 9. There's no warning. Such a request can also make a false deadlock, as at 4 s in `0,a,1,grant,r,X 1,b,2,request,r,X 2,b,3,grant,q,X 3,a,1,request,q,X 5,b,3,commit,, 5,a,1,grant,q,X 6,a,1,commit,,`.
2. **Should two conflicting holders get a warning?** In `0,a,1,grant,r,X 5,b,2,grant,r,X 6,c,3,request,r,X 20,b,2,commit,, 20,c,3,grant,r,X 21,c,3,commit,, 90,a,1,grant,q,S 91,a,1,commit,,`, a's first commit was lost, and it uses the name `1` again. Both a and b hold X, and a tops the ranking with `idle 1m30s`, with no warning. A table that marks what's compatible with `X`, as in `requested,S,X S,X,- X,-,-`, also gives "d wants S on r, a holds S" and no warning, though its log has two holders of S.
3. **An upgrade that gives up can show a deadlock that wasn't there.** `0,a,1,grant,r,S 0,c,3,grant,r,S 1,b,2,request,r,X 2,a,1,request,r,X 8,a,1,abort,, 9,c,3,commit,, 9,b,2,grant,r,X` shows "DEADLOCK of a, b" for six seconds. Where upgrades go first, both were just waiting for c. Should there be an option for such databases?
4. **A lost line can put the wrong session first,** with a warning, but with no sign of doubt in the ranking. In `0,a,1,grant,r,S 5,b,2,grant,r,S 6,c,3,request,r,X 20,b,2,commit,, 20,c,3,grant,r,X`, a's release is lost, and it ranks above b, whose commit ended the wait. With `--late`, `0,z,9,commit,, 1,b,2,request,r,X 50,b,2,cancel,r,X 60,a,1,release,r,S` charges a for 49 s, even if its lost grant came at 59 s.
