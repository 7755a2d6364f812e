# Reviews

## 2027-01-07, at 17e5bb5: no bug found

### What was tried
- 30,000 generated scripts (1.5 million requests), with 1 to 7 nodes, limits, references, crashes,
  splits, losses and echoes. A separate checker read the printed logs for refused edits that landed,
  stale reads, two sets of terms for a revision, revived quotes, markers left after repair, late or
  early timeouts, the order of ties and the totals. Each was run again without its unreached limits,
  and printed the same.
- 200 `random` runs print the same as the build from before `within`.
- The edges of limits, prices and numbers, keywords as names and references, CR LF, an empty script,
  a log as a script, a missing file, a full disk and wrong options.
- 400,000 requests with outages take 10 s, 200,000 limits at once 7 s, and 1,000 nodes under 1 s. The
  slowest was 31 s, for 100 markers waiting a simulated day for a node that's down.

### For the owner to decide
Each begins with `nodes north south design`, `north: create 7 panels 12 price 9800` and `wait`, on a
sound network with the default seed, unless it says otherwise.

1. **An ordinary limit can starve a rival at another branch.** NOTES.md blames tiny limits, but a
   busy queue is enough. Repeat `south: show 7 within 500` and `wait 2` 4,500 times, with
   `north: revise 7 price 9000` after the 500th. With `--seed 5`, north is told `uncertain` after
   5.5 s. With no limits it's accepted in 59 ms. That happened in 3 of 20 seeds, and in 6 of 20 with
   five nodes, four of them reading every 10 ms. North had all of its retries, so rule 13 holds as
   NOTES.md reads it. Is that what "my limit never cuts another request short" meant?
2. **With limits, a busy branch lands little, and leaves half of its edits in doubt.** Repeat
   `north: revise 7 price 9000 within 500` and `wait 10` 1,000 times. 109 are accepted, 367 refused
   and 524 uncertain, though the branch can land about 500 in that time. With `wait 20`, or with no
   limits, all are accepted. Should a node begin a request that has almost no time left?
3. **My limit makes the request behind mine give up sooner.** Run `split north`,
   `north: show 7 within 100`, `north: revise 7 price 9000`, `wait 7000` and `heal`. The edit is
   refused at 6,498 ms. With no limit on the show, it's accepted. This follows from "goes straight on".
4. **Reading a withdrawn quote puts off its erasure for as long as the reading lasts.** After
   `north: withdraw 7` and `wait`, repeat `south: show 7` and `wait 40` 15,000 times. It's erased
   after ten minutes, once the reads stop, and not after 0.1 s. Reads 100 ms apart don't do it. No
   terms are kept meanwhile. NOTES.md names only a node that's out of reach as a reason to wait.
5. **Three kinds of timeout are `uncertain`, where the ticket says `refused`,** as NOTES.md's open
   questions say: an edit that was sent out, an edit with a reference, and a check. The first two
   keep "refused" true. Only the check could go either way.
6. **A withdrawal leaves an uncertain edit unsettled for good.** After
   `north: revise 7 price 9000 ref N-1`, `wait`, `south: withdraw 7` and `wait`, `check 7 ref N-1` is
   always `uncertain`, though the edit landed. README.md says so.
7. **A `#` inside a word begins a comment, with no warning.** `ref N#1` and `ref N#2` are both the
   reference `N`, so a second `revise 7 price 9000` is told "already landed" and doesn't land, even if
   a rival has changed the price since. A `within` after it is lost too. Should it be a mistake?
