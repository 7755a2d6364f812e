# Notes

## Open questions
- **May a quote be withdrawn after the customer has accepted it?** The spec doesn't say. It's
  refused, since erasing it would destroy the terms that the acceptance froze.
- **May an erased quote's number be used again?** No, since a repeated request to create it would
  bring it back. To refuse that without a record of each erased quote, a node remembers only the
  highest number that it has erased. The cost is that an unused number below that one is refused
  too, so numbers should be given out in rising order.

## Rules that must always hold
1. Every branch sees the same quote: one revision never has two different sets of terms.
2. A customer only ever accepts the exact revision that they were shown.
3. Once a customer has accepted, the panel count and the price never change.
4. If I'm told that my edit was refused, it hasn't landed and it never will.
5. If I'm told that my edit was accepted, it landed exactly once, and later edits build on it.
6. An erased quote never returns, whatever old messages or requests turn up.
7. Nothing is erased unless it was withdrawn, and every node has taken the marker.
