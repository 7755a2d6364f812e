# Quotes Without a Log

Solar advisers and a design office revise the same customer quotes from different branches. This
program simulates how the branches can agree on each quote, with no leader and no log, while
messages are lost and computers crash. You give it a script of requests and faults, and it prints
what each person would be told.

## A first run

In this script, which is examples/first.quotes, a customer accepts a quote at the south branch just
as the design office changes it.

    nodes north south design
    north: create 7 panels 12 price 9800
    wait
    south: accept 7 revision 1
    design: revise 7 panels 14 price 11200
    wait
    south: accept 7 revision 2

Build the program, and run the script.

    stet build
    tmp/main run examples/first.quotes

It prints each request and its answer, on a simulated clock. The design office's change gets in
first, so the acceptance of revision 1 is refused. The customer then accepts revision 2, which
freezes its terms. The run ends with the totals, and with each branch's own copy of each quote.

         0 ms  #1 north: create 7 panels 12 price 9800.00
        18 ms  #1 accepted: revision 1, 12 panels for 9800.00
        18 ms  #2 south: accept 7 revision 1
        18 ms  #3 design: revise 7 panels 14 price 11200.00
        43 ms  #3 accepted: revision 2, 14 panels for 11200.00
       115 ms  #2 refused: the quote is at revision 2
       115 ms  #4 south: accept 7 revision 2
       132 ms  #4 accepted: revision 3, 14 panels for 11200.00, frozen

    Edits: 3 accepted, 1 refused, 0 uncertain
    Quote 7 on north, south, design: revision 3, 14 panels for 11200.00, frozen

## The words that this page uses

- A **node** is one branch's computer, such as `north`. Each node keeps its own copy of every quote,
  and any node can take a request. A majority is more than half of the nodes.
- An **edit** is a request to create, revise, accept or withdraw a quote.
- An edit has **landed** once a majority has stored it, or a later revision that was built on it,
  whichever node carried it there. From then on it can't be lost.
- A **marker** is what a withdrawal leaves in place of a quote. It has no panel count and no price.
  Once every node has the marker, they all drop it, and the quote is **erased**.

Each edit gets one of three answers.

- It's **accepted** if it landed.
- It's **refused** if it didn't land, and never will.
- It's **uncertain** if it may have landed, or may yet. You can settle that if you gave the edit a
  reference, which is a name of your own for it.

## Commands and options

    tmp/main run examples/race.quotes
    tmp/main random --nodes 5 --requests 50 --loss 20 --echo 20 --outages 5 --seed 7

`run` follows a script, or standard input if you name `-`. `random` makes up competing requests.
[examples/race.out](examples/race.out) has all that the first command prints, which includes a
crash, an erasure and an uncertain edit. If any line of the list at the end doesn't name every node,
one more line follows it:

    Where the nodes differ, a copy may be out of date or may never have landed. Use `show` to be sure.

`--loss` is the percentage of messages that are lost, and `--echo` the percentage that come again up
to 5 seconds late. For `random`, `--outages` is the percentage of requests that follow a crash or a
split, and `--resend` gives each edit a reference and sends it up to three more times while it's
uncertain. The same `--seed` repeats a run. The exit code is 1 for a mistake in a script, 2 for a
wrong option or a file that can't be read, and 3 if output was lost.

You may meet two limits. A huge `--nodes` runs out of memory, and the program then stops with exit
code 102. And a long outage is slow to simulate while markers wait for the node that's down, since
the others keep trying to erase them. One simulated day with 50 markers takes about 9 seconds.

## Scripts

Lines happen at the same moment, and so compete, unless a `wait` comes between them. A word that
begins with `#` begins a comment. Before that, a `#` inside a word or at its end is a mistake.

A price is ASCII digits, and then, if you like, a point and one or two digits. It may have leading
zeros, but no sign or exponent. So `9.800` is a mistake.

| Line | What it does |
|-|-|
| `nodes north south design` | Names the nodes. It comes first. |
| `north: create 7 panels 12 price 9800` | Asks north to create quote 7. |
| `north: revise 7 panels 14 price 9950.50 revision 1` | Changes the panels, the price or both. `revision` is optional, and makes it apply to that one alone. |
| `north: accept 7 revision 2` | The customer accepts the revision that they were shown, which freezes it. |
| `north: withdraw 7` | Withdraws the quote, which is then erased in the background. |
| `north: show 7` | Reads the quote from a majority. |
| `north: revise 7 price 9000 ref N-1` | Any edit may carry a reference of 1 to 32 ASCII letters, digits or hyphens. |
| `north: check 7 ref N-1` | Asks whether the edit with that reference has landed. |
| `north: show 7 within 500` | Any request may say how long it will wait, from 1 to 4294967295 ms. |
| `wait`, `wait 500` | Waits for every answer, or for 500 ms. |
| `crash north`, `restart north` | Stops a node, which keeps only what it has stored, and starts it again. |
| `split north south`, `heal` | Cuts these nodes off from the rest, and joins them again. |

## When a customer is waiting

A branch that's cut off takes some 6 seconds to give up on each request. With `within`, you have an
answer by the time that you name. That runs from when you ask, even if your request is still waiting
behind others, and when it's up the node goes straight on to that quote's next request.
[examples/waiting.quotes](examples/waiting.quotes) prints:

        18 ms  the network splits off north
        18 ms  #2 north: revise 7 price 9000.00 within 500
        18 ms  #3 north: show 7 within 200
       218 ms  #3 refused: not done within 200 ms
       518 ms  #2 refused: not done within 500 ms
       518 ms  #4 south: revise 7 price 9500.00 within 15
       533 ms  #4 uncertain: not done within 15 ms; the edit was sent out, and may have landed or may yet
       533 ms  #5 design: show 7 within 500
       560 ms  #5 shown: revision 2, 12 panels for 9500.00

A request whose time is up is refused, with two exceptions, since "refused" has to mean that the
edit never lands. An edit that has been sent out is uncertain. So is any request with a reference,
because an earlier sending may have landed. A limit never makes a node try for longer, and one that
isn't reached changes nothing else.

A node doesn't hold back, however many requests have limits. So a flood of them at one branch can
make an edit of that quote at another use up all of its retries. With a `show 7 within 500` every
2 ms, a rival's edit ended uncertain for 3 of 20 seeds.

An uncertain withdrawal may land much later, with no new request, even if it had a limit. A node
that holds its marker keeps trying to erase the quote, which can carry the withdrawal to the others.

## Settling an uncertain edit

Give the edit a reference that no other edit of that quote has. If it's uncertain, `check` the
reference or just send the same edit again, at any branch. It can't land twice.
[examples/settle.quotes](examples/settle.quotes) does both:

        18 ms  #2 north: revise 7 price 9000.00 ref N-1
        36 ms  north crashes
        36 ms  #2 uncertain: the node crashed before it answered
        36 ms  #3 design: revise 7 price 9500.00
        63 ms  #3 accepted: revision 3, 12 panels for 9500.00
        63 ms  #4 south: check 7 ref N-1
        88 ms  #4 shown: landed as revision 2, since followed by revision 3, 12 panels for 9500.00
        88 ms  #5 south: revise 7 price 9000.00 ref N-1
       116 ms  #5 accepted: already landed as revision 2, since followed by revision 3, 12 panels for 9500.00

- If the check says "not landed", or the edit is refused, then no sending that had been answered
  when you asked will ever land. A new one still may.
- If it hadn't landed, sending it again makes it on the quote as it now stands. Name a `revision`,
  or check first, if it shouldn't follow a rival's edit.
- "An earlier sending may have landed" settles nothing. If the node is down or has no majority, ask
  another, and if your time was up, allow more. A withdrawal drops all of a quote's references but
  its own, and erasure drops that too.
- A check can't tell while there's no such quote, so settle a create by sending it again.

## How it works

Each quote is its own CASPaxos register, which is changed in rounds. A round has a number, called
its ballot. In it, a node gathers promises from a majority to ignore lower ballots, applies the edit
to the newest value among them, and writes that back for their votes. It stamps the value with its
ballot, so that if it has to retry, it can tell whether a rival has already carried its edit
forward. The value also holds a receipt for each reference: the edit that landed under it, and the
revision that it made.

Each quote has its own ballots, so work on one never holds up another. Rivals on the same quote take
turns by chance, and a node gives up after 12 retries, so bad luck can leave an edit uncertain with
no fault. These were measured on a sound network, with every branch sending all its revisions at
once. None was refused.

| Branches | Quotes | Revisions of each, per branch | Seeds | Uncertain |
|-|-|-|-|-|
| 3 | 100 | 300 | 1 to 100 | none of 9 million |
| 3 | 100 | 300 | 1 to 1,000 | 1 of 90 million |
| 3 | 2 | 1,000 | 1 to 10,000 | 9 of 60 million |
| 3 | 1 | 1,000 | 10,001 to 50,000 | 7 of 120 million |
| 5 | 1 | 1,000 | 1 to 200 | 15 of 1 million |

A withdrawal replaces the quote with a marker. Once every node has the marker, each drops it, and
keeps just the quote's number, which can never be created again, and a cutoff, below which it
ignores that quote's old rounds. It stores nothing of that quote again, and answers new requests
about it without a round, even if it's cut off. Other numbers may still be used, in any order.

A node that holds a marker begins to erase it once the quote has had no round for a while. So
constant reads of a withdrawn quote put its erasure off until they stop. Reads that are 40 ms apart
do that, and those that are 100 ms apart don't. The marker holds no terms meanwhile.

## Finding your way in the code

In src/, start with quote.stet for the edits, request.stet for requests and their answers, and
node.stet for a node's rules. A module's tests are beside it, and src/tests/ has those of erasure,
references, limits, rivals and whole runs. The scripts in test/ try the built program on large
inputs. [src/proofs/README.md](src/proofs/README.md) is a map of the proofs, and
[NOTES.md](NOTES.md) has what was decided where the spec is silent. These commands check it all.

    stet prove --thorough
    stet test --thorough --scripts

## What's proved

These rules hold for any number of nodes, however messages are lost, delayed or repeated, and
whenever nodes crash. They take it that a node's stored state survives a crash, that no message is
forged, and that looking up a reference, which is proved to end, doesn't run out of stack.

**Your request.** Each sending of an edit is a request of its own.
- The answer that a run logs for you is the one that your node reached for that very request. The
  only others are "the node is down", if it never had your request, and "uncertain", if it dropped
  your request in a crash.
- If your edit is refused, for any reason, it hasn't landed and it never will.
- If it's accepted, it has landed as the revision that you were told, and every later revision is
  built on it. With "already landed", that's true of another sending, and this one never lands.
- Whatever you're told, one sending never lands twice, and no other makes the same revision.
- An edit that lands does just what was asked to the revision before it. What it leaves out stays,
  and if it names a revision, it applies to that one alone.
- Every revision of a stored quote was made by a request that some client made.

**References**
- At most one edit ever lands on a quote under one reference, whoever sends it, and however often.
- If you're told that your edit has already landed, a sending with the same verb, values and
  reference made the revision that you're told. If a check says "landed", an edit with that
  reference did.
- If your edit with a reference is refused, or a check says "not landed", then no sending of it that
  was answered before you asked has landed, or ever will. That includes one that a crash cut short.
- A marker has no receipt but a withdrawal's, so it holds no terms.

**Limits.** The rules above hold with limits too.
- A node sets a timer for your limit as it takes your request. If you have no answer when that
  rings, you get one there and then.
- You're only told that your time is up when a timer for your own request rings, and you're told
  your own limit. That this comes on time, neither early nor late, is only tested.
- Your timer ends no other request that's being served. It answers no waiting one either, unless the
  node has erased that quote, and then with the answer that it would have had anyway. That waiting
  requests keep their place in the queue is only tested.

**The quote**
- No two answers give different terms for one revision.
- An acceptance freezes the terms that anyone was given for the revision that it names. No later
  revision is ever shown, and the quote isn't erased.
- No answer gives an older quote than a majority had stored when the request was made. A quote that
  had been stored by then is only reported missing once a node has erased it.
- A round only objects to an edit for a reason that's true of the value it found.

**Erasure**
- No node erases a quote until a client's withdrawal has landed, and every node has voted for the
  marker. From then on, no node ever holds more of that quote than a marker.
- Once a withdrawal has landed, a new request about that quote never lands and is never shown any
  terms, before erasure or after it. Unless its node crashes, an edit with no reference is refused,
  and a show is refused or says "withdrawn". The only edit that's told that it has already landed is
  a withdrawal.
- Once a run logs a quote as erased, no node holds it again, even as a marker. A new create is
  refused for its number, and any other new request is told that there's no such quote, unless its
  node is down, crashes or reaches no majority, or its own time is up. With a reference, each of
  those is uncertain.
- A create is refused for its number only if a client withdrew that very quote, and every node voted
  for its marker.
- Storing or erasing one quote never changes what a node holds for another. Once a node has erased
  a quote, it never stores it again, even if it's asked about it.
- A node's index of the erasures to pick up after a restart has every marker that it holds. A
  restart sends nothing and sets at most two timers, however many there are.

The proofs begin at the request that a node is handed, and stop at the answers and erasures in the
run's log. They don't say that a request gets through: a node that never answered, or always ran out
of time, would satisfy them. So would a run that blamed a crash, or a node that's down, when there
was none.

## What's only tested

Tests check each of these, but no proof covers them.

- Requests are answered. Random runs with faults, with and without references, also agree with a
  plain model of one quote on a single desk.
- A check, or an edit that's sent again, gets a definite answer while the quote is live and a
  majority can be reached. The proofs would allow "uncertain" more often than it's given.
- A request with a limit is answered by then on the run's clock. Limits that end together keep their
  order, and one that isn't reached changes nothing else.
- When a limit ends, the node goes straight on to the next request, and others get all of their
  retries.
- `--resend` sends an edit again just when it should, and a quote with many references stays fast.
- Three branches' competing revisions are accepted on a sound network, but for the bad luck that's
  measured above. slow/rivals.sh repeats the first row.
- Given the same delays and losses, work on other quotes changes none of a quote's messages or
  answers. A node drops its own count of a quote's ballots once that's erased.
- Erasures finish, with up to 25 nodes and 20% of messages lost, and each is logged.
- A node that restarts goes on to erase every marker in its index, and outages don't slow a run out
  of proportion.
- A node serves a quote's requests in order, and gives up on one after 12 retries.
- A create of an unused number is accepted, whichever other numbers have been erased.
- The simulated network delays, loses and repeats messages, and crashes and splits nodes, as it's
  told to.
- Scripts and options are read correctly, and each request reaches its node as it was written. The
  log, its totals, each node's quotes and the warning that they differ are printed correctly.

## What's checked as it runs

The program panics if a node answers a request twice, or if an open request has no timer left. It
also panics if a ballot or a revision overflows, if a stamp is later than its value's ballot, if a
job that isn't an edit is recorded as sent out, or if one with no limit is said to have reached it.
