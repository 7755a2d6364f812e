# A map of the proofs

Nothing in this folder runs. The project's [README.md](../../README.md) says in plain words what's
proved, and this page says where. The other proofs/, at the project's top, only holds the prover's
saved searches.

## The guarantees
Every proof in guarantees/ is a rule that users rely on. Read its `require` and `claim` lines, and
skip the rest. They're stated in the words of [glossary.stet](glossary.stet), and hold for any
cluster, whatever its size and whatever requests, deliveries, timers and crashes led to it.

| File | What it guarantees | Begin with |
|-|-|-|
| answers.stet | What you're told about your own request is true. | `refused_has_not_landed`, `accepted_has_landed`, `lands_once` |
| revisions.stet | Answers agree and are up to date, and an acceptance is exact and final. | `answers_agree`, `acceptance_is_exact`, `answers_are_fresh` |
| references.stet | An edit that's sent again lands at most once, and a check tells the truth. | `one_edit_per_reference`, `landed_as_told`, `earlier_never_lands` |
| erasure.stet | Only a withdrawn quote is erased, and it never returns. | `erased_never_returns`, `stays_gone`, `stays_erased` |

A few guarantees are about a single call or a single node, so they're claims on the running code.

| Where | What it guarantees |
|-|-|
| `apply` in quote.stet, and `decide` in decision.stet | An edit does just what was asked, or there's a true reason why it can't. |
| `Acceptor` and its `answer` | An order about one quote changes no other, and an erased quote is never stored again. |
| `Node` and its `handle` | A limit's timer is set and answers its own request, and a restart has every marker in its index. |
| `Simulation` | Every answer and erasure in the log is one that the nodes stand by. This ties the rest to a run. |

## The steps toward them
The proofs in steps/ only serve the guarantees, and may change so long as those still hold. Each
file builds on some of those above it.

| File | What it shows |
|-|-|
| consensus.stet | Once a majority has voted for a value, every later round builds on it. |
| lineage.stet | Each revision of a value was made by one round, and its stamps and receipts say so truly. |
| serving.stet | An answer comes from the request's own rounds, which knew of all its attempts. |
| freshness.stet | A request's rounds find all that happened before it was made. |
| resending.stet | An earlier sending can't land once a later request is told that it hasn't. |
| withdrawal.stet | A marker comes from a withdrawal, and later rounds find the quote gone. It also uses guarantees from answers.stet and references.stet. |

They all start from the claims on `Round`, `Acceptor`, `Proposer`, `Node` and `Cluster`, which every
method has to keep true. For those, an acceptor keeps a `Record` of all that it has done, and a
proposer keeps a `History` (history.stet). Neither exists when the program runs.
