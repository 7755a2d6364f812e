# Reviews

## 2027-01-07, at 17e5bb5: no bug found

### What was tried
- 30,000 generated scripts (1.5 million requests), with 1 to 7 nodes, limits, references, crashes,
  splits, losses and echoes. A separate checker read the printed logs for refused edits that landed,
  stale reads, two sets of terms for a revision, revived quotes, markers left after repair, late or
  early timeouts, the order of ties and the totals. Each was run again without its unreached limits,
  and printed the same.
- 200 `random` runs print the same as the build from before `within`.
- The edges of limits, prices and numbers, keywords as names and references, CR LF, an empty script,
  a log as a script, a missing file, a full disk and wrong options.
- 400,000 requests with outages take 10 s, 200,000 limits at once 7 s, and 1,000 nodes under 1 s. The
  slowest was 31 s, for 100 markers waiting a simulated day for a node that's down.

### For the owner to decide
Each begins with `nodes north south design`, `north: create 7 panels 12 price 9800` and `wait`, on a
sound network with the default seed, unless it says otherwise.

1. **An ordinary limit can starve a rival at another branch.** NOTES.md blames tiny limits, but a
   busy queue is enough. Repeat `south: show 7 within 500` and `wait 2` 4,500 times, with
   `north: revise 7 price 9000` after the 500th. With `--seed 5`, north is told `uncertain` after
   5.5 s. With no limits it's accepted in 59 ms. That happened in 3 of 20 seeds, and in 6 of 20 with
   five nodes, four of them reading every 10 ms. North had all of its retries, so rule 13 holds as
   NOTES.md reads it. Is that what "my limit never cuts another request short" meant?
2. **With limits, a busy branch lands little, and leaves half of its edits in doubt.** Repeat
   `north: revise 7 price 9000 within 500` and `wait 10` 1,000 times. 109 are accepted, 367 refused
   and 524 uncertain, though the branch can land about 500 in that time. With `wait 20`, or with no
   limits, all are accepted. Should a node begin a request that has almost no time left?
3. **My limit makes the request behind mine give up sooner.** Run `split north`,
   `north: show 7 within 100`, `north: revise 7 price 9000`, `wait 7000` and `heal`. The edit is
   refused at 6,498 ms. With no limit on the show, it's accepted. This follows from "goes straight on".
4. **Reading a withdrawn quote puts off its erasure for as long as the reading lasts.** After
   `north: withdraw 7` and `wait`, repeat `south: show 7` and `wait 40` 15,000 times. It's erased
   after ten minutes, once the reads stop, and not after 0.1 s. Reads 100 ms apart don't do it. No
   terms are kept meanwhile. NOTES.md names only a node that's out of reach as a reason to wait.
5. **Three kinds of timeout are `uncertain`, where the ticket says `refused`,** as NOTES.md's open
   questions say: an edit that was sent out, an edit with a reference, and a check. The first two
   keep "refused" true. Only the check could go either way.
6. **A withdrawal leaves an uncertain edit unsettled for good.** After
   `north: revise 7 price 9000 ref N-1`, `wait`, `south: withdraw 7` and `wait`, `check 7 ref N-1` is
   always `uncertain`, though the edit landed. README.md says so.
7. **A `#` inside a word begins a comment, with no warning.** `ref N#1` and `ref N#2` are both the
   reference `N`, so a second `revise 7 price 9000` is told "already landed" and doesn't land, even if
   a rival has changed the price since. A `within` after it is lost too. Should it be a mistake?

## 2027-01-07, at aa04524: three bugs

None breaks rules 1 to 13 of NOTES.md.

### What was tried
This review looked where the one above didn't.
- 40,000 short scripts with 1 to 12 nodes, and with crashes and splits a few milliseconds apart. After
  repair, every marker was erased, every show had a definite answer, and every reference of a live
  quote could be settled.
- Over 50 million competing edits on a sound network: 2 to 25 nodes, even sizes, bare majorities, and
  1 to 500 quotes at once.
- Erasure after every node restarts, with up to 300 nodes, and with up to half of the messages lost.
- Ways to spell a price. Scripts through links and pipes, in UTF-16, with CR alone, given twice, and
  with their own log appended. A closed input and a closed output.
- `random` with up to a million requests and 10,000 nodes, and waits of up to 49 days.

### Bugs, worst first
1. **`price 9.800` is accepted, as 9.80.**

       nodes north south design
       north: create 7 panels 12 price 9.800
       wait
       north: accept 7 revision 1

   It should be a mistake on line 2. NOTES.md allows "up to two decimal places", and `9.805` and
   `9,800` both get "a price is an amount from 0 up, with at most two decimal places". In much of
   Europe `9.800` is how 9800 is written, and most round prices end in 0. The program exits with 0,
   after `accepted: revision 2, 12 panels for 9.80, frozen`, which can't be revised or withdrawn.
   `revise 7 price 12.000` likewise gives 12.00. It also takes exponents, which no page mentions:
   `98e2` is 9800.00, and `1e-2` is 0.01.

2. **Work on other quotes can make an edit run out of time, with just three branches and no fault.**

       awk 'BEGIN { print "nodes north south design"
         for (q = 1; q <= 100; q++) print "north: create " q " panels 12 price 9800"
         print "wait"
         for (i = 0; i < 300; i++) for (q = 1; q <= 100; q++) {
           edit = ": revise " q " price 9000"
           print "north" edit "\nsouth" edit "\ndesign" edit
         }
       }' | tmp/main run - | grep uncertain

   All should be accepted. README.md says that three branches' competing revisions are all accepted
   on a sound network, and that work on other quotes doesn't make a request run out of time. The
   ticket in b18cc24 asked that work on one quote never hold up another. The program prints
   `9509 ms  #21920 uncertain: the edit was sent out, but no majority confirmed it in time`.
   It's rare for any one edit, but 27 of the seeds from 1 to 100 have such an answer: 32 of 9 million
   edits. When the same 9 million edits are all of one quote, none fails. Two quotes are enough: with
   `q <= 2` in both loops and `i < 1000`, #150 fails with `--seed 1295`.

3. **With frequent outages, the time of a `random` run grows with the square of its length, or worse.**
   `tmp/main random --requests 1000000 --outages 50` should take seconds, as it takes 10 s with no
   outages, and each request brings at most one. It takes over three minutes. With `--outages 100`
   it hadn't finished when it was stopped, after nearly ten.

   | `--requests` | 125,000 | 250,000 | 500,000 | 1,000,000 |
   |-|-|-|-|-|
   | `--outages 50` | 2.3 s | 8 s | 39 s | 196 s |

   A million requests take 23 s with `--outages 5`, and 53 s with `--outages 20`. With
   `--outages 100`, 400,000 take over a minute.

### For the owner to decide
The first three have `nodes north south design`, a sound network and the default seed. The first two
begin with `north: create 7 panels 12 price 9800` and `wait`.

1. **The list at the end of a run can show an acceptance that never landed as frozen.** Run
   `north: accept 7 revision 1`, `wait 12`, `split north`, `wait`, `south: revise 7 price 9500`, `wait`
   and `heal`. The answers are right, but the run ends with two sets of terms for one revision:

       Quote 7 on north: revision 2, 12 panels for 9800.00, frozen
       Quote 7 on south, design: revision 2, 12 panels for 9500.00

   It does so even if the acceptance has a reference, is sent again at south, and is refused. README.md
   calls these "each node's own copy", but only a comment in the code says that one may never have
   landed. Should the list say so?
2. **A node goes on with a withdrawal after its time is up.** Run `north: withdraw 7 within 500`,
   `wait 12`, `split north`, `wait 3600000` and `heal`. It's uncertain at 518 ms. An hour later, with no
   new request, north lands it and the quote is erased. A revise in its place stays on north alone.
   The answer did say "may yet", but the ticket says that "the node stops working on it".
3. **"There's no such quote" doesn't stop an earlier create from landing.** Run
   `north: create 7 panels 12 price 9800`, `wait 7`, `split north`, `wait`, `south: withdraw 7`, `wait`,
   `heal` and `north: show 7`. The create is uncertain, the withdrawal is refused with
   `there's no such quote`, and then the quote is shown. So withdrawing doesn't clean up after an
   uncertain create. README.md does say to settle one by sending it again.
4. **Five branches are enough for an uncertain edit with no fault.** With five nodes that each send
   1,000 revisions of quote 7 at once, 3 of 100,000 failed over 20 seeds. With seven, 24 of 140,000
   did. Is that what NOTES.md means by "very many rivals"?
5. **A long outage is slow to simulate while markers wait.** With design down, 50 withdrawn quotes and
   `wait 604800000`, which is a week, the run takes 83 s.
6. **A huge `--nodes` runs out of memory, and isn't called a wrong option.** `random --nodes 10000`
   takes 30 s and 4 GB. `--nodes 100000000000` stops with a stack trace and exit code 102, which
   README.md doesn't list.
