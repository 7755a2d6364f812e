# Quotes Without a Log

Solar advisers and a design office revise the same customer quotes from different branches. Each
quote is its own CASPaxos register, with no leader and no log. This program holds the rules that each
node follows, a simulated network, and a command that drives them and reports each edit as:

- **accepted**: it landed.
- **refused**: it didn't land, and never will.
- **uncertain**: it may have landed, or may yet. Look at the quote before you try again.

## Running it

    stet build
    tmp/main run examples/race.quotes
    tmp/main random --nodes 5 --requests 50 --loss 20 --echo 20 --outages 5 --seed 7

`run` follows a script, or standard input if you name `-`. `random` makes up competing requests.
Both print what happens, and then each node's own copy of each quote.
[examples/race.out](examples/race.out) has all that the first one prints, including:

        18 ms  #2 south: accept 7 revision 1
        18 ms  #3 design: revise 7 panels 14 price 11200.00
        43 ms  #3 accepted: revision 2, 14 panels for 11200.00
       115 ms  #2 refused: the quote is at revision 2

`--loss` is the percentage of messages that are lost, and `--echo` the percentage that come again up
to 5 seconds late. For `random`, `--outages` is the percentage of requests that follow a crash or a
split. The same `--seed` repeats a run. The exit code is 1 for a mistake in a script, 2 for a wrong
option or a file that can't be read, and 3 if output was lost.

## Scripts

Lines happen at the same moment, and so compete, unless a `wait` comes between them. `#` begins a
comment.

| Line | What it does |
|-|-|
| `nodes north south design` | Names the nodes. It comes first. |
| `north: create 7 panels 12 price 9800` | Asks north to create quote 7. |
| `north: revise 7 panels 14 price 9950.50 revision 1` | Changes the panels, the price or both. `revision` is optional, and makes it apply to that one alone. |
| `north: accept 7 revision 2` | The customer accepts the revision that they were shown, which freezes it. |
| `north: withdraw 7` | Withdraws the quote, which is then erased in the background. |
| `north: show 7` | Reads the quote from a majority. |
| `wait`, `wait 500` | Waits for every answer, or for 500 ms. |
| `crash north`, `restart north` | Stops a node, which keeps only what it has stored, and starts it again. |
| `split north south`, `heal` | Cuts these nodes off from the rest, and joins them again. |

## How it works

A node gathers promises from a majority, applies the edit to the newest value among them, and writes
it back. It stamps the value with its ballot, so that if it has to retry, it can tell whether a rival
has already carried its edit forward.

A withdrawal replaces the quote with a marker. Once every node has the marker, each drops it, and
keeps just two numbers for all erased quotes: a cutoff, below which it ignores their old rounds, and
the highest erased number, up to which no quote can be created.

In src/, start with quote.stet for the edits, node.stet for a node's rules, and safety.stet for the
guarantees. [NOTES.md](NOTES.md) has what was decided where the spec is silent.

## What's proved

These hold for any number of nodes, however messages are lost, delayed or repeated, and whenever
nodes crash. They take it that a node's stored state survives a crash, and that no message is forged.

- No two rounds give different terms for one revision, and every later round builds on a quote that
  has been shown or whose edit was accepted.
- An acceptance is only applied to the revision that it names. The terms that it freezes are those
  that any round gave for that revision. No later revision is ever shown, and the quote isn't erased.
- A request that runs out of time is only refused if its edit was never sent out. If a round refuses
  an edit that was sent out, no value that a majority ever stores has that edit's stamp.
- No node forgets a quote until every node has voted for its marker. From then on, no node ever
  holds more of that quote than a marker.

## What's only tested

- That an accepted edit lands exactly once, with the values that were asked for, and that a read is
  never out of date. Random runs with faults are checked against a plain model of a single desk.
- That requests are answered and erasures finish. Nothing is proved about progress.
- Passing a round's outcome to the client who asked, the answers for a node that's down or crashes,
  the simulated network, reading scripts and printing.
