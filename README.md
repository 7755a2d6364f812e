# Quotes Without a Log

Solar advisers and a design office revise the same customer quotes from different branches. Each
quote is its own CASPaxos register, with no leader and no log. This program holds the rules that each
node follows, a simulated network, and a command that drives them and reports each edit as:

- **accepted**: it landed.
- **refused**: it didn't land, and never will.
- **uncertain**: it may have landed, or may yet. Give it a reference, and you can settle that.

## Running it

    stet build
    tmp/main run examples/race.quotes
    tmp/main random --nodes 5 --requests 50 --loss 20 --echo 20 --outages 5 --seed 7

`run` follows a script, or standard input if you name `-`. `random` makes up competing requests.
Both print what happens, and then each node's own copy of each quote.
[examples/race.out](examples/race.out) has all that the first one prints, including:

        18 ms  #2 south: accept 7 revision 1
        18 ms  #3 design: revise 7 panels 14 price 11200.00
        43 ms  #3 accepted: revision 2, 14 panels for 11200.00
       115 ms  #2 refused: the quote is at revision 2

If any line of the list at the end doesn't name every node, one more line follows it:

    Where the nodes differ, a copy may be out of date or may never have landed. Use `show` to be sure.

`--loss` is the percentage of messages that are lost, and `--echo` the percentage that come again up
to 5 seconds late. For `random`, `--outages` is the percentage of requests that follow a crash or a
split, and `--resend` gives each edit a reference and sends it up to three more times while it's
uncertain. The same `--seed` repeats a run. The exit code is 1 for a mistake in a script, 2 for a
wrong option or a file that can't be read, and 3 if output was lost.

## Scripts

Lines happen at the same moment, and so compete, unless a `wait` comes between them. A word that
begins with `#` begins a comment. Before that, a `#` inside a word or at its end is a mistake.

A price is ASCII digits, and then, if you like, a point and one or two digits. It may have leading
zeros, but no sign or exponent. So `9.800` is a mistake.

| Line | What it does |
|-|-|
| `nodes north south design` | Names the nodes. It comes first. |
| `north: create 7 panels 12 price 9800` | Asks north to create quote 7. |
| `north: revise 7 panels 14 price 9950.50 revision 1` | Changes the panels, the price or both. `revision` is optional, and makes it apply to that one alone. |
| `north: accept 7 revision 2` | The customer accepts the revision that they were shown, which freezes it. |
| `north: withdraw 7` | Withdraws the quote, which is then erased in the background. |
| `north: show 7` | Reads the quote from a majority. |
| `north: revise 7 price 9000 ref N-1` | Any edit may carry a reference of 1 to 32 ASCII letters, digits or hyphens. |
| `north: check 7 ref N-1` | Asks whether the edit with that reference has landed. |
| `north: show 7 within 500` | Any request may say how long it will wait, from 1 to 4294967295 ms. |
| `wait`, `wait 500` | Waits for every answer, or for 500 ms. |
| `crash north`, `restart north` | Stops a node, which keeps only what it has stored, and starts it again. |
| `split north south`, `heal` | Cuts these nodes off from the rest, and joins them again. |

## When a customer is waiting

A branch that's cut off takes some 6 seconds to give up on each request. With `within`, you have an
answer by the time that you name, even if your request is still waiting behind others.
[examples/waiting.quotes](examples/waiting.quotes) prints:

        18 ms  the network splits off north
        18 ms  #2 north: revise 7 price 9000.00 within 500
        18 ms  #3 north: show 7 within 200
       218 ms  #3 refused: not done within 200 ms
       518 ms  #2 refused: not done within 500 ms
       518 ms  #4 south: revise 7 price 9500.00 within 15
       533 ms  #4 uncertain: not done within 15 ms; the edit was sent out, and may have landed or may yet
       533 ms  #5 design: show 7 within 500
       560 ms  #5 shown: revision 2, 12 panels for 9500.00

A request whose time is up is refused, with two exceptions, since "refused" has to mean that the
edit never lands. An edit that has been sent out is uncertain. So is any request with a reference,
because an earlier sending may have landed. A limit never makes a node try for longer.

An uncertain withdrawal may land much later, with no new request, even if it had a limit. A node
that holds its marker keeps trying to erase the quote, which can carry the withdrawal to the others.

## Settling an uncertain edit

Give the edit a reference that no other edit of that quote has. If it's uncertain, `check` the
reference or just send the same edit again, at any branch. It can't land twice.
[examples/settle.quotes](examples/settle.quotes) does both:

        18 ms  #2 north: revise 7 price 9000.00 ref N-1
        36 ms  north crashes
        36 ms  #2 uncertain: the node crashed before it answered
        36 ms  #3 design: revise 7 price 9500.00
        63 ms  #3 accepted: revision 3, 12 panels for 9500.00
        63 ms  #4 south: check 7 ref N-1
        88 ms  #4 shown: landed as revision 2, since followed by revision 3, 12 panels for 9500.00
        88 ms  #5 south: revise 7 price 9000.00 ref N-1
       116 ms  #5 accepted: already landed as revision 2, since followed by revision 3, 12 panels for 9500.00

- If the check says "not landed", or the edit is refused, then no sending that had been answered
  when you asked will ever land. A new one still may.
- If it hadn't landed, sending it again makes it on the quote as it now stands. Name a `revision`,
  or check first, if it shouldn't follow a rival's edit.
- "An earlier sending may have landed" settles nothing. If the node is down or has no majority, ask
  another, and if your time was up, allow more. A withdrawal drops all of a quote's references but its
  own, and erasure drops that too.
- A check can't tell while there's no such quote, so settle a create by sending it again.

## How it works

A node gathers promises from a majority, applies the edit to the newest value among them, and writes
it back. It stamps the value with its ballot, so that if it has to retry, it can tell whether a rival
has already carried its edit forward. The value also holds a receipt for each reference: the edit
that landed under it, and the revision that it made.

Each quote has its own ballots, so work on one never holds up another. Rivals on the same quote take
turns by chance, and a node gives up after 12 retries, so bad luck can leave an edit uncertain with
no fault. These were measured on a sound network, with every branch sending all its revisions at
once. None was refused.

| Branches | Quotes | Revisions of each, per branch | Seeds | Uncertain |
|-|-|-|-|-|
| 3 | 100 | 300 | 1 to 100 | none of 9 million |
| 3 | 100 | 300 | 1 to 1,000 | 1 of 90 million |
| 3 | 2 | 1,000 | 1 to 10,000 | 9 of 60 million |
| 3 | 1 | 1,000 | 10,001 to 50,000 | 7 of 120 million |
| 5 | 1 | 1,000 | 1 to 200 | 15 of 1 million |

A withdrawal replaces the quote with a marker. Once every node has the marker, each drops it, and
keeps just the quote's number, which can never be created again, and a cutoff, below which it ignores
that quote's old rounds. It stores nothing of that quote again, and refuses new requests about it
without a round.

In src/, start with quote.stet for the edits, node.stet for a node's rules, and answers.stet and
resending.stet for the guarantees. [NOTES.md](NOTES.md) has what was decided where the spec is silent.

## What's proved

These hold for any number of nodes, however messages are lost, delayed or repeated, and whenever
nodes crash. They take it that a node's stored state survives a crash, that no message is forged,
and that looking up a reference, which is proved to end, doesn't run out of stack.
An edit has *landed* once a majority has stored a value that was built on it, whichever node carried
it there (lineage.stet).

**Your request** (answers.stet). Each sending of an edit is a request of its own.
- The answer that a run logs for you is the one that your node reached for that very request. The
  only others are "the node is down", if it never had your request, and "uncertain", if it dropped
  your request in a crash.
- If your edit is refused, for any reason, it hasn't landed and it never will.
- If it's accepted, it has landed as the revision that you were told, and every later revision is
  built on it. With "already landed", that's true of another sending, and this one never lands.
- Whatever you're told, one sending never lands twice, and no other makes the same revision.
- An edit that lands does just what was asked to the revision before it. What it leaves out stays,
  and if it names a revision, it applies to that one alone.
- Every revision of a stored quote was made by a request that some client made.

**References** (resending.stet)
- At most one edit ever lands on a quote under one reference, whoever sends it, and however often.
- If you're told that your edit has already landed, a sending with the same verb, values and
  reference made the revision that you're told. If a check says "landed", an edit with that
  reference did.
- If your edit with a reference is refused, or a check says "not landed", then no sending of it that
  was answered before you asked has landed, or ever will. That includes one that a crash cut short.
- A marker has no receipt but a withdrawal's, so it holds no terms (lineage.stet).

**Limits** (node.stet, answers.stet). The rules above hold with limits too.
- A node sets a timer for your limit as it takes your request. If you have no answer when that
  rings, you get one there and then.
- You're only told that your time is up when a timer for your own request rings, and you're told
  your own limit. That this comes on time, neither early nor late, is only tested.
- Your timer ends no other request that's being served. It answers no waiting one either, unless the
  node has erased that quote, and then with the answer that it would have had anyway. That waiting
  requests keep their place in the queue is only tested.

**The quote** (safety.stet, freshness.stet)
- No two answers give different terms for one revision.
- An acceptance freezes the terms that anyone was given for the revision that it names. No later
  revision is ever shown, and the quote isn't erased.
- No answer gives an older quote than a majority had stored when the request was made. A quote that
  had been stored by then is only reported missing once a node has erased it.
- A round only objects to an edit for a reason that's true of the value it found (decision.stet).

**Erasure** (safety.stet, erasure.stet)
- No node forgets a quote until a client's withdrawal has landed, and every node has voted for the
  marker. From then on, no node ever holds more of that quote than a marker.
- Once a withdrawal has landed, a new request about that quote never lands and is never shown any
  terms, before erasure or after it. Unless its node crashes, an edit with no reference is refused,
  and a show is refused or says "withdrawn". The only edit that's told that it has already landed is
  a withdrawal.
- Once a run logs a quote as erased, no node holds it again, even as a marker. A new create is
  refused for its number, and any other new request is told that there's no such quote, unless its
  node is down, crashes or reaches no majority, or its own time is up. With a reference, each of
  those is uncertain.
- A create is refused for its number only if a client withdrew that very quote, and every node voted
  for its marker.
- Storing or erasing one quote never changes what a node holds for another. Once a node has erased
  a quote, it never stores it again, even if it's asked about it (acceptor.stet).
- A node's index of the erasures to pick up after a restart has every marker that it holds. A
  restart sends nothing and sets at most two timers, however many there are (node.stet).

The proofs begin at the request that a node is handed, and stop at the answers and erasures in the
run's log. They don't say that a request gets through: a node that never answered, or always ran out
of time, would satisfy them. So would a run that blamed a crash, or a node that's down, when there
was none.

## What's only tested

- That requests are answered. Random runs with faults, with and without references, are also checked
  against a plain model of a single desk.
- That a check, or an edit that's sent again, gets a definite answer while the quote is live and a
  majority can be reached. The proofs would allow "uncertain" more often than it's given.
- That a request with a limit is answered by then on the run's clock, that limits which end together
  keep their order, and that one which isn't reached changes nothing else.
- That when a limit ends, the node goes straight on to the next request, and that others get all of
  their retries. A flood of requests with limits can make a rival use them all up (REVIEWS.md).
- When `--resend` sends an edit again, and that a quote with many references stays fast.
- That three branches' competing revisions are accepted on a sound network, but for the bad luck
  that's measured above. slow/rivals.sh repeats the first row.
- That, given the same delays and losses, work on other quotes changes none of a quote's messages or
  answers, and that a node drops its own count of a quote's ballots once that's erased.
- That erasures finish, with up to 25 nodes and 20% of messages lost, and that each is logged.
  Constant reads of a withdrawn quote can put its erasure off until they stop (REVIEWS.md).
- That a node that restarts goes on to erase every marker in its index, and that outages don't slow
  a run out of proportion. Markers that wait for a node do cost time, for as long as they wait.
- That a node serves a quote's requests in order, and when it gives up.
- That a create of an unused number is accepted, whichever other numbers have been erased.
- The simulated network's delays, losses, echoes, crashes and splits.
- Reading scripts and options, handing each request to its node as it was written, and printing the
  log, its totals, each node's quotes and the warning that they differ.

## What's checked as it runs

The program panics if a node answers a request twice, or if an open request has no timer left. It
also panics if a ballot or a revision overflows, if a stamp is later than its value's ballot, if a
job that isn't an edit is recorded as sent out, or if one with no limit is said to have reached it.
