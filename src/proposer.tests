import ./acceptor { Acceptor }
import ./node { Input, Node }
import ./protocol { Envelope, Message }
import ./quote { Quote, Terms }
import ./request { Goal }
import ./tests/samples {
  create, reprice, request_for, resize, terms, withdraw, withdrawn, work_for,
}

// Three acceptors, with every message about quote 7 carried by hand.
type Bench { acceptors: List<Acceptor> }

// Carries one phase's orders to these nodes, and their replies back.
fn Bench.exchange(edit self, edit proposer: Proposer, nodes: [NodeId]) -> Progress {
  orders = nodes.map(node => proposer.order_for(7, node) else panic("the node has answered"))
  var progress = Progress.unchanged
  for at, order in orders {
    (number, ballot) = order.subject()
    answer = @acceptors[nodes[at]].answer(order)
    latest = proposer.hear(Reply { from: nodes[at], number, ballot, answer })
    if latest is not :unchanged { progress = latest }
  }

  progress
}

fn Bench.complete(edit self, edit proposer: Proposer, nodes: [NodeId]) -> Outcome {
  loop {
    match @exchange(edit proposer, nodes) {
      :finished(ending) => return ending.outcome
      :unchanged => proposer.retry_if_outranked(7)
      :advanced => {}
    }
  }
}

fn bench_with_quote() -> Bench {
  var bench = Bench { acceptors: List.filled(3, Acceptor()) }, creator = Proposer(0, 3)
  creator.start(work_for(create))
  expect bench.complete(edit creator, [0, 1]) is :accepted(1, _)
  bench
}

// Node 1's edit reaches only its own acceptor.
fn Bench.half_write(edit self, goal: Goal) -> Proposer {
  var proposer = Proposer(1, 3)
  proposer.start(work_for(goal))
  expect @exchange(edit proposer, [0, 1]) == :advanced
  expect @exchange(edit proposer, [1]) == :unchanged
  proposer
}

test "a node's ballots are its own, and rise even after a crash" (id: u8, others: u8, seen: u32) {
  node_count = Int(id) + others + 1
  var proposer = Proposer(id, node_count), previous = Int(seen)
  proposer.note_ballot(7, seen)
  for ticket in 1..=2 {
    proposer.start(work_for(:show, ticket))
    (_, ballot) = (proposer.order_for(7, 0) else panic("the round has begun")).subject()
    expect ballot > previous and ballot % node_count == id
    previous = ballot
    proposer.crash(proof_only(SpecSet()))
  }
}

test "a half-written edit that a rival builds on is accepted once" {
  var bench = bench_with_quote(), first = bench.half_write(reprice), rival = Proposer(2, 3)
  both = Quote { revision: 3, status: :open(Terms { panels: 14, price: 9500 }) }
  rival.start(work_for(resize))

  // The rival reaches every node, so the first round can't finish and has to be tried again.
  expect bench.complete(edit rival, [0, 1, 2]) == :accepted(3, both)
  expect bench.complete(edit first, [0, 2]) == :accepted(2, both)
}

test "a half-written acceptance that a rival overtakes is refused" {
  var bench = bench_with_quote(), first = bench.half_write(:change(:accept(1), none))
  var rival = Proposer(2, 3)
  rival.start(work_for(resize))
  expect bench.complete(edit rival, [0, 2]) is :accepted(2, _)
  expect bench.complete(edit first, [0, 2]) == :refused(:objection(:stale(2)))
}

test "a half-written edit that's given up is uncertain, and can still land" {
  var bench = bench_with_quote(), first = bench.half_write(reprice), reader = Proposer(2, 3)
  expect first.give_up(7, :retries).outcome == :uncertain(:no_majority)
  reader.start(work_for(:show))
  expect bench.complete(edit reader, [1, 2]) is :shown(Quote { revision: 2, .. })
}

// Node 2 has the live quote, and missed its withdrawal.
fn bench_with_marker() -> Bench {
  var bench = bench_with_quote(), proposer = Proposer(1, 3)
  proposer.start(work_for(:show))
  expect bench.complete(edit proposer, [1, 2]) is :shown(_)
  proposer.start(work_for(withdraw, ticket: 2))
  expect bench.complete(edit proposer, [0, 1]) is :accepted(2, _)
  bench
}

test "erasure waits for the marker to reach every node, and then leaves nothing" {
  var bench = bench_with_marker(), eraser = Proposer(0, 3)
  eraser.note_ballot(7, 100)
  eraser.start(:sweep(7))
  expect bench.exchange(edit eraser, [0, 1]) == :advanced
  expect bench.exchange(edit eraser, [0, 1]) == :unchanged
  expect eraser.order_for(7, 0) is none and eraser.order_for(7, 2) is some(:write(_))
  expect bench.exchange(edit eraser, [2]) == :advanced
  expect bench.exchange(edit eraser, [0, 1]) == :unchanged
  expect bench.exchange(edit eraser, [2])
    == :finished(Ending { ticket: none, outcome: :shown(withdrawn) })
  expect bench.acceptors.all(acceptor => acceptor.numbers().is_empty())
}

test "a request to create an erased quote is refused" {
  var bench = bench_with_marker(), proposer = Proposer(0, 3)
  proposer.start(:sweep(7))
  expect bench.complete(edit proposer, [0, 1, 2]) == :shown(withdrawn)
  expect bench.acceptors.all(acceptor => acceptor.is_retired(7))
  proposer.start(work_for(create))
  expect bench.complete(edit proposer, [1, 2]) == :refused(:retired)
}

test "a marker that lost its race erases nothing" {
  var bench = bench_with_quote(), first = bench.half_write(withdraw)
  var rival = Proposer(2, 3)
  rival.start(work_for(:change(:accept(1), none)))
  expect bench.complete(edit rival, [0, 2]) is :accepted(2, _)
  first.crash(proof_only(SpecSet()))
  first.start(:sweep(7))
  expect bench.complete(edit first, [0, 1]) == :shown(Quote { revision: 2, status: :frozen(terms) })
  expect bench.acceptors[1].vote(7) is some(vote) and not vote.quote.is_marker()
}

fn from_rival(message: Message) -> Input { :message(Envelope { from: 1, to: 0, message }) }

test "a node keeps no ballot for an erased quote, however and whenever its last job ends" {
  var node = Node(0, 3)
  _ = node.handle(:request(request_for(:show, limit: 500)))
  ending = each(Input.alarm(:limit(7, 1)), :crash, :restart)
  erasure = from_rival(:order(:forget(7, 4)))
  (first, second) = each((ending, erasure), (erasure, ending))
  _ = node.handle(first)
  expect node.proposer.highest_ballots.has(7)
  _ = node.handle(second)
  expect node.proposer.highest_ballots.is_empty()

  // Nor does a late message, or a new request, bring one back.
  _ = node.handle(from_rival(:reply(Reply {
    from: 1,
    number: 7,
    ballot: 3,
    answer: :outranked(7),
  })))

  _ = node.handle(from_rival(:order(:prepare(7, 10))))
  _ = node.handle(:request(request_for(:show, ticket: 2)))
  expect node.proposer.highest_ballots.is_empty()
}
