import ./quote { Quote }
import ./request { Goal, Limit }
import ./tests/samples { create, marker, request_for, resize, withdraw, withdrawn }

fn asking(ticket: Ticket, goal: Goal, limit: Limit? = none) -> Input {
  :request(request_for(goal, ticket, limit))
}

// Handles the inputs, and then each message that node 0 sends to itself. The rest are lost.
fn Node.run(edit self, inputs: [Input]) -> Output {
  var queue = copy inputs, all = Output {}
  while not queue.is_empty() {
    output = @handle(queue.remove(0))
    for envelope in output.sent {
      if envelope.to == 0 { queue.push(:message(envelope)) }
    }

    all.timers.extend(output.timers)
    all.reports.extend(output.reports)
  }

  all
}

fn Node.ring(edit self, timers: [Timer]) -> Output {
  @run(timers.map(timer => :alarm(timer.alarm)))
}

// Serving requests.

test "requests for one quote take turns" {
  var node = Node(0, 1)
  output = node.run([asking(1, create), asking(2, resize), asking(3, :change(:accept(1), none))])
  expect output.reports is [
    :answered(1, :accepted(1, _)),
    :answered(2, :accepted(2, _)),
    :answered(3, :refused(:objection(:stale(2)))),
  ]

  expect node.ring(output.timers) == Output {}
}

test "a node that's cut off gives up on each request in turn" {
  var node = Node(0, 3), reports = List<Report>()
  var output = node.run([asking(1, create), asking(2, :show)])
  while not output.timers.is_empty() {
    output = node.ring(output.timers)
    reports.extend(output.reports)
  }

  expect reports == [:answered(1, :refused(:no_majority)), :answered(2, :refused(:no_majority))]
}

test "a request is given up after 12 retries, which wait at least 3.6 s in all" {
  var node = Node(0, 3), waits = List<Int>()
  var output = node.run([asking(1, create)])
  while output.reports.is_empty() {
    waits.extend(output.timers.map(timer => timer.min_ms))
    output = node.ring(output.timers)
  }

  // One more wait follows the last retry.
  expect waits.size == 13 and waits.sum() == 3640
}

test "a timer that's left from one request does nothing to the next" {
  var node = Node(0, 1)
  stale = node.run([asking(1, create)]).timers
  _ = node.handle(asking(2, :show))
  expect node.ring(stale) == Output {}
}

test "a crash ends the request that's being served, and those that wait" {
  var node = Node(0, 1)
  begun = node.handle(asking(1, create))
  _ = node.handle(asking(2, create))
  expect node.handle(:crash) == Output {}
  expect node.run(begun.sent.map(envelope => :message(envelope))).reports.is_empty()
  expect node.run([asking(3, :show)]).reports == [:answered(3, :refused(:objection(:missing)))]
}

// Sweeps, and erased quotes.

test "a marker is erased by a timer, even after a crash" {
  var node = Node(0, 1)
  var output = node.run([asking(1, create), asking(2, withdraw)])
  if each(true, false) { output = node.run([:restart]) }
  expect node.acceptor.holds_marker(7)
  expect node.ring(output.timers).reports == [:forgot(7)]
  expect node.acceptor.numbers().is_empty()
}

fn Node.sweep_alarm(self) -> Input { :alarm(:sweep(7, @acceptor.promised(7))) }

test "a sweep doesn't replace a request that's being served" {
  var node = Node(0, 1)
  _ = node.run([asking(1, create), asking(2, withdraw)])
  expect node.run([asking(3, :show), node.sweep_alarm()]).reports
    == [:answered(3, :shown(withdrawn))]
}

test "a request doesn't wait for a sweep" {
  var node = Node(0, 1)
  _ = node.run([asking(1, create), asking(2, withdraw)])
  _ = node.handle(node.sweep_alarm())
  expect node.run([asking(3, :show)]).reports == [:answered(3, :shown(withdrawn))]
}

test "a read of an erased quote leaves no register, even after a crash" {
  var node = Node(0, 1)
  _ = node.ring(node.run([asking(1, create), asking(2, withdraw)]).timers)
  _ = node.run([asking(3, :show)])
  if each(true, false) { _ = node.run([:restart]) }
  expect node.acceptor.numbers().is_empty()
}

test "a node that has erased a quote answers for it alone, after any request that had begun" {
  var node = Node(0, 3)
  forget = Envelope { from: 1, to: 0, message: :order(:forget(7, 4)) }
  var output = node.run([asking(1, :show), asking(2, create), :message(forget), asking(3, :show)])
  while output.reports.is_empty() or output.reports == [:forgot(7)] {
    output = node.ring(output.timers)
  }

  expect output.reports == [
    :answered(1, :refused(:no_majority)),
    :answered(2, :refused(:retired)),
    :answered(3, :refused(:objection(:missing))),
  ]

  expect node.handle(asking(4, create)) == Output { reports: [:answered(4, :refused(:retired))] }
}

test "a node leaves a marker to the node that wrote it, for longer than that one's task can last" {
  var node = Node(0, 3)
  timers =
    node.run([:message(Envelope { from: 1, to: 0, message: :order(:write(marker(4))) })]).timers
  expect timers is [timer] and timer.min_ms > 2 * 3640

  has_later_round = each(false, true)
  if has_later_round {
    _ = node.run([:message(Envelope { from: 2, to: 0, message: :order(:prepare(7, 5)) })])
  }

  _ = node.ring(timers)
  expect node.proposer.is_idle(7) == has_later_round
}

// A round of some node's, which writes or finds the marker of this quote.
fn marking(number: Number, ballot: Ballot) -> Input {
  :message(Envelope { from: ballot % 3, to: 0, message: :order(:write(marker(ballot, number))) })
}

test "after a restart, a node sweeps its own markers soon, and later those that have had no round" {
  var node = Node(0, 3)
  _ = node.run([marking(1, 3), marking(2, 3), marking(3, 4), marking(4, 3), marking(5, 4)])
  _ = node.run([marking(4, 5), marking(6, 4)])
  [soon, later] = node.run([:restart]).timers else panic("it has markers of both kinds")
  expect (soon.min_ms, later.min_ms) == (50, 8000)

  // Quote 5 has a new round, and quote 6 only an old round's message.
  _ = node.run([marking(5, 5), marking(6, 2)])
  _ = node.ring([soon])
  expect node.proposer.busy_numbers().sorted() == [1, 2]
  _ = node.ring([later])
  expect node.proposer.busy_numbers().sorted() == [1, 2, 3, 4, 6]
}

// Limits.

fn time_up(ticket: Ticket) -> Input { :alarm(:limit(7, ticket)) }

test "a limit's timer is exact, and is set even while its request waits" {
  var node = Node(0, 3)
  _ = node.run([asking(1, create)])
  expect node.handle(asking(2, :show, 500))
    == Output { timers: [Timer { min_ms: 500, alarm: :limit(7, 2), is_exact: true }] }
}

test "when a request's time is up, the node goes straight on to the next" {
  var node = Node(0, 3)
  stale = node.run([asking(1, create, 500), asking(2, :show)]).timers
  output = node.handle(time_up(1))
  expect output.reports == [:answered(1, :refused(:out_of_time(500)))]
  expect output.sent.size == 3 and node.proposer.client(7) == 2
  expect node.ring(stale) == Output {}
}

test "a request whose time is up while it waits is never served, and the others are" {
  var node = Node(0, 1)
  begun = node.handle(asking(1, create))
  _ = node.run([asking(2, withdraw, 100), asking(3, :show)])
  expect node.handle(time_up(2)) == Output { reports: [:answered(2, :refused(:out_of_time(100)))] }
  expect node.run(begun.sent.map(envelope => :message(envelope))).reports
    is [:answered(1, :accepted(1, _)), :answered(3, :shown(Quote { revision: 1, .. }))]
}

test "a limit that's left from one request does nothing to the next, or to a sweep" {
  var node = Node(0, 1)
  _ = node.run([asking(1, create, 500), asking(2, withdraw, 500)])
  _ = node.handle(each(asking(3, :show, 900), node.sweep_alarm()))
  expect node.run([time_up(1), time_up(2)]) == Output {} and not node.proposer.is_idle(7)
}
