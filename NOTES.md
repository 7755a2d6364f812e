# Notes

## Open questions
There are none.

## Rules that must always hold
1. Every branch sees the same quote: one revision never has two different sets of terms.
2. A customer only ever accepts the exact revision that they were shown.
3. Once a customer has accepted, the panel count and the price never change.
4. If I'm told that my edit was refused, that sending hasn't landed and it never will.
5. If I'm told that my edit was accepted, it landed exactly once, and later edits build on it.
6. An erased quote never returns, even as withdrawn. Once I'm told that it's erased, no new request
   finds it or creates it again, whatever crashes or old messages follow.
7. Nothing is erased unless it was withdrawn, and every node has taken the marker.
8. Erasing one quote never stops me from creating another. A create is refused for its number only
   if that very quote was withdrawn and marked on every node.
9. At most one edit ever lands on a quote under one reference, whoever sends it, and however often.
10. If I'm told that my edit has already landed, that very edit made the revision that I'm told.
11. If my edit with a reference is refused, or a check says "not landed", then no sending of it that
    was answered before I asked has landed, or ever will.
12. A request with a limit gets one answer, no later than that many milliseconds after I made it.
13. My limit never cuts another request short: it never ends one, or takes away its retries.
14. A price or a reference is read just as I wrote it, or my script is refused with its line number
    and nothing runs.
15. If a run ends without the warning that nodes differ, every node holds each copy that's listed.
16. A node that restarts still finishes erasing every quote whose marker it holds.

## Other rules
These are the rules that neither SPEC.md nor README.md gives.

**Quotes**
- Quote numbers and panel counts start at 1. A price is at most 92233720368547758.07.
- Every edit that lands makes the next revision, including an acceptance and a withdrawal.
- A frozen quote refuses every new edit, including a second acceptance and a withdrawal.

**Requests**
- A node serves its requests for one quote one at a time. It gives up on each some 4 to 7 seconds
  after it begins to serve it.
- A request with no reference is refused by a node that's down. A crash makes all of a node's open
  requests uncertain.
- An edit that was sent out is uncertain if its quote is erased before the node learns its fate.
- Asking about a number that nobody has used leaves a promise for it on each node, which is kept.
- A reference belongs to one quote, its case matters, and only a sending that lands uses it up. From
  then on the same edit, with the same verb, values and `revision` but any limit, has "already
  landed", and a different edit is refused. Both come before any objection. Even a first sending or
  a check is uncertain, and not refused, if its node is down, no majority agrees, or the quote is
  withdrawn, missing or erased.
- A limit is written in digits alone, with no sign. Limits that end in the same millisecond are
  answered in the order of their requests, and a `wait MS` that ends then includes them. An ordinary
  answer that's ready then may come instead.

**Erasure**
- A withdrawn quote reads as withdrawn until it's erased, and then as missing. A request that's made
  before the run logs the erasure may find it either way.
- A run logs a quote as erased once, when its last copy goes.
- If the node that's erasing a quote goes down or is cut off, another takes over in 8 to 16 seconds.
- Erasure waits for as long as any node is out of reach. The end of a run waits 60 simulated seconds
  for it, and lists any markers that are left.

**Runs**
- A line of a script that isn't UTF-8 is a mistake, even if the bad bytes are in its comment.
- A new split replaces the one before it. Restarting a node that's up crashes it first. A crash, a
  restart or a split takes no longer to simulate for all that the nodes have stored.
- A message between nodes takes 1 to 10 ms. One that a node sends to itself is never lost.
- The totals at the end of a run count each sending of an edit by its own answer, and no show or
  check. "Already landed" counts as accepted.
- `random --resend` may send an edit again at any node. Those sendings come on top of `--requests`,
  and none is left unsent.
