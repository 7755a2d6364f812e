# Notes

## Open questions
- "Anything may follow within a comment" is taken to be about `#`. A line that isn't UTF-8 is still
  a mistake, even if the bad bytes are in its comment. Should those be let through?

## Rules that must always hold
1. Every branch sees the same quote: one revision never has two different sets of terms.
2. A customer only ever accepts the exact revision that they were shown.
3. Once a customer has accepted, the panel count and the price never change.
4. If I'm told that my edit was refused, that sending hasn't landed and it never will.
5. If I'm told that my edit was accepted, it landed exactly once, and later edits build on it.
6. An erased quote never returns, even as withdrawn. Once I'm told that it's erased, no new request
   finds it or creates it again, whatever crashes or old messages follow.
7. Nothing is erased unless it was withdrawn, and every node has taken the marker.
8. Erasing one quote never stops me from creating another. A create is refused for its number only
   if that very quote was withdrawn and marked on every node.
9. At most one edit ever lands on a quote under one reference, whoever sends it, and however often.
10. If I'm told that my edit has already landed, that very edit made the revision that I'm told.
11. If my edit with a reference is refused, or a check says "not landed", then no sending of it that
    was answered before I asked has landed, or ever will.
12. A request with a limit gets one answer, no later than that many milliseconds after I made it.
13. My limit never cuts another request short: it never ends one, or takes away its retries.
14. A price or a reference is read just as I wrote it, or my script is refused with its line number
    and nothing runs.
15. If a run ends without the warning that nodes differ, every node holds each copy that's listed.
16. A node that restarts still finishes erasing every quote whose marker it holds.

## Other rules
- Every edit that lands makes the next revision, including an acceptance and a withdrawal.
- A second acceptance is refused, like any other edit of a frozen quote, unless it's the first one
  sent again under its reference.
- An accepted quote can't be withdrawn.
- Quote numbers and panel counts start at 1. A price is from 0 to 92233720368547758.07.
- Only an erased quote's own number is retired, for good. Other numbers may be used in any order.
- Asking about a number that nobody has used leaves a promise for it on each node, which is kept.
- A node serves its requests for one quote in order, one at a time.
- A node gives up on a request after 12 retries, some 4 to 7 seconds after it begins to serve it. A
  limit can only make that sooner.
- A request to a node that's down is refused, or uncertain if it has a reference. A crash makes all
  of a node's open requests uncertain.
- An edit that was sent out may be uncertain with nothing failing: if its quote is erased before the
  node learns its fate, or if it loses to rivals on that quote at every retry. Work on other quotes
  makes that no likelier.
- A withdrawn quote reads as withdrawn until it's erased, and then as missing. A request that's made
  before the run says that it's erased may find it either way.
- A node keeps an erased quote's number and cutoff, and nothing else. Asking about it takes no room.
- A node that has erased a quote answers new requests about it by itself, even if it's cut off.
- If the node that's erasing a quote goes down or is cut off, another takes over in 8 to 16 seconds.
- A run logs a quote as erased once, when its last copy goes.
- Erasure waits for as long as any node is out of reach. The end of a run waits 60 simulated seconds
  for it, and lists any markers that are left.
- A crash, a restart or a split takes no longer to simulate for all that the nodes have stored.
- A new split replaces the one before it. Restarting a node that's up crashes it first.
- A message between nodes takes 1 to 10 ms. One that a node sends to itself is never lost.
- The totals at the end of a run count each sending of an edit by its own answer, and no show or
  check. "Already landed" counts as accepted.
- A reference is 1 to 32 ASCII letters, digits or hyphens, and case matters. It belongs to one quote,
  which remembers each whose edit landed. A sending that doesn't land uses up nothing.
- Two sendings are the same edit if they have the same verb and values, including `revision`. A limit
  isn't one of those.
- Once an edit has landed under a reference, another sending of it has "already landed", and a
  different edit is refused. Both come before any objection.
- A withdrawal drops all of a quote's references but its own, and erasure drops that too.
- A request with a reference is uncertain, and not refused, if its node is down, no majority agrees,
  its time is up, or the quote is withdrawn, missing or erased. That's so even for a first sending.
- With `random --resend`, each edit has its own reference. While it's uncertain it's sent again, at
  any node, up to three more times. Those come on top of `--requests`, and none is left unsent.
- A limit is written in digits alone, with no sign. It runs from when the request is made, even
  while that waits. When it's up, the node goes straight on to that quote's next request.
- When its time is up, an edit that was sent out is uncertain, and may still land. So is any
  request with a reference, including a check. Any other is refused.
- A node needn't hold back, however many requests have limits. So a flood of them can make a rival
  at another node use up all of its retries.
- An uncertain withdrawal may land much later, with no new request, even if it had a limit.
- Limits that end in the same millisecond are answered in the order of their requests, and a
  `wait MS` that ends then includes them. An ordinary answer that's ready then may come instead.
- A limit that isn't reached changes nothing but its request's own line in the log.
- `random` sets no limits.
