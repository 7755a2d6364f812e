// The rules that each node follows. A node has no clock and no network of its own: it's given one
// input at a time, and returns what to send, what to report and when to wake it.
import ./acceptor { Acceptor }
import ./agenda { Agenda, Alarm, Timer, backlog_timer, limit_timer, sweep_timer }
import ./history { History }
import ./job { Work }
import ./markers { Backlog, Duty, Markers }
import ./proposer { Ending, Proposer }
import ./protocol { Ballot, Envelope, Message, NodeId, Order, Reply }
import ./quote { Number }
import ./request { Outcome, Request, Ticket }

// A crash should cancel the node's timers. A restart also stands for one, if there was none.
pub type Input = request(Request) | message(Envelope) | alarm(Alarm) | crash | restart

pub spec fn Input.request_with(self, ticket: Ticket) -> Request? {
  if self is :request(request) and request.ticket == ticket { request } else { none }
}

pub type Report = answered(Ticket, Outcome) | forgot(Number)

pub spec fn Report.is_for(self, ticket: Ticket) -> Bool {
  self is :answered(answered, _) and answered == ticket
}

pub spec fn Report.blames_limit(self) -> Bool {
  self is :answered(_, outcome) and outcome.limit_reached() is not none
}

pub data Output { sent: List<Envelope> = [], timers: List<Timer> = [], reports: List<Report> = [] }

pub spec fn Output.answers(self, ticket: Ticket) -> Bool {
  any report in @reports { report.is_for(ticket) }
}

pub spec fn Output.has_timer_for(self, request: Request, ms: Int) -> Bool {
  any timer in @timers {
    timer.is_exact and timer.min_ms == ms and timer.alarm == :limit(request.number, request.ticket)
  }
}

pub type Node {
  pub readonly acceptor: Acceptor,
  pub readonly proposer: Proposer,
  agenda: Agenda,
  markers: Markers,
}
  // Each ticket's job is for the request that was made with that ticket.
  claim every ticket: Ticket {
    if @proposer.history.request(ticket) is some(request) {
      @agenda.inbox.served.has(ticket) and @asked(ticket) == request
    }
  }
  claim every ticket in @proposer.history.dropped.keys() { @agenda.inbox.served.has(ticket) }
  // It only refuses a request with no round if it has erased that quote itself.
  claim every number in @proposer.history.turned_away.keys() {
    @acceptor.record.erasures.has(number)
  }
  // It keeps a quote's ballot until it has erased that quote.
  claim every number in @proposer.history.discarded_ballots.keys() {
    @acceptor.record.erasures.has(number)
  }
  // The index has just the markers that it holds, each with its latest round.
  claim every number: Number {
    @markers.ballot(number)
      == if @acceptor.holds_marker(number) { @acceptor.promised(number) } else { none }
  }

// The request that the node was given with this ticket, if any.
pub spec fn Node.asked(self, ticket: Ticket) -> Request? { @agenda.inbox.asked.get(ticket) }

// The request is waiting, or is being served.
pub spec fn Node.is_open(self, ticket: Ticket) -> Bool {
  request = @asked(ticket) else return false
  not @agenda.inbox.served.has(ticket) or @proposer.client(request.number) == ticket
}

// A crash has put an end to any work on every request that the node has been given.
pub spec fn Node.has_dropped_all(self) -> Bool {
  every ticket: Ticket {
    @asked(ticket) is none or @proposer.history.dropped.has(ticket)
  }
}

// The ticket's own job ended this way, or the node has dropped its copy of the quote.
pub spec fn Node.stands_by(self, report: Report) -> Bool {
  match report {
    :answered(ticket, outcome) => @proposer.history.has_ended(ticket, outcome)
    :forgot(number) => @acceptor.record.erasures.has(number)
  }
}

// It's the answer that any request gets, in its turn, once the node has erased its quote.
pub spec fn Node.is_too_late(self, report: Report) -> Bool {
  :answered(ticket, outcome) = report else return false
  request = @asked(ticket) else return false
  @acceptor.record.erasures.has(request.number) and outcome == request.goal.too_late()
}

// The node has done what this message says.
pub spec fn Node.backs(self, message: Message) -> Bool {
  match message {
    :order(order) => @proposer.backs(order)
    :reply(reply) => reply.from == @proposer.id
      and @acceptor.record.backs(reply.number, reply.ballot, reply.answer)
  }
}

pub spec fn Node.has_heard(self, message: Message) -> Bool {
  match message {
    :order(order) => @acceptor.record.orders.has(order)
    :reply(reply) => @proposer.history.replies.has(reply)
  }
}

// It's the same node at a later time.
pub spec fn Node.extends(self, earlier: Node) -> Bool {
  opaque

  @proposer.extends(earlier.proposer)
    and @acceptor.record.extends(earlier.acceptor.record)
    and every ticket: Ticket {
      earlier.asked(ticket) is none or @asked(ticket) == earlier.asked(ticket)
    }
}

// All that the output sends and reports, the node really did.
pub spec fn Node.vouches_for(self, output: Output) -> Bool {
  (every envelope in output.sent { @backs(envelope.message) })
    and every report in output.reports { @stands_by(report) }
}

pub fn Node.new(id: NodeId, node_count: Size) -> Node {
  claim result.proposer.id == id and result.proposer.node_count == node_count
  claim every message: Message { not result.has_heard(message) }
  claim every ticket: Ticket { result.asked(ticket) is none }

  Node {
    acceptor: Acceptor(),
    proposer: Proposer(id, node_count),
    agenda: Agenda(),
    markers: Markers(),
  }
}

pub fn Node.handle(edit self, input: Input) -> Output {
  proved require if input is :request(request) { @asked(request.ticket) is none }
  claim @extends(old self)
  claim @vouches_for(result)
  claim if input is :crash { @has_dropped_all() }
  claim every ticket: Ticket {
    @asked(ticket) == (input.request_with(ticket) else (old self).asked(ticket))
  }

  claim every message: Message {
    if @has_heard(message) and not (old self).has_heard(message) {
      input is :message(envelope) and envelope.message == message
    }
  }

  // A request stays open until it's answered, or its node crashes.
  claim every ticket: Ticket {
    if (old self).is_open(ticket) or input.request_with(ticket) is not none {
      @is_open(ticket) or result.answers(ticket) or input is :crash | :restart
    }
  }

  // A limit's timer is set as the request is made. If that's still open when it rings, it's
  // answered.
  claim if input is :request(request) and request.limit is some(limit) {
    result.has_timer_for(request, limit)
  }

  claim if input is :alarm(:limit(number, ticket))
      and (old self).is_open(ticket)
      and @asked(ticket) is some(request)
      and request.number == number
      and request.limit is not none {
    result.answers(ticket)
  }

  // A limit ends no request but its own, and nothing else tells a request that its time is up.
  claim every report in result.reports {
    if input is :alarm(:limit(_, ticket)) {
      report.is_for(ticket) or (@is_too_late(report) and not report.blames_limit())
    } else {
      not report.blames_limit()
    }
  }

  // A restart leaves no more to do for a node that holds many quotes than for one that holds few.
  claim if input is :restart { result.sent.is_empty() and result.timers.size <= 2 }

  var output = Output {}
  match input {
    :request(request) => @admit(request, edit output)
    :message(envelope) => match envelope.message {
      :order(order) => @obey(envelope.from, order, edit output)
      :reply(reply) => @hear(reply, edit output)
    }
    :alarm(:retry(number, task_id)) => @retry(number, task_id, edit output)
    :alarm(:sweep(number, ballot)) => @sweep(number, ballot, edit output)
    :alarm(:sweep_backlog(backlog)) => @sweep_backlog(backlog, edit output)
    :alarm(:limit(number, ticket)) => @expire(number, ticket, edit output)
    :crash => @crash()
    :restart => @restart(edit output)
  }

  output
}

// `handle` is proved from the claims of the helpers below. A caller keeps only what a helper
// claims, so each that adds to the output claims `stays_sound`, and then whatever is special to it.
spec fn Node.stays_sound(self, output: Output, earlier: Node, earlier_output: Output) -> Bool {
  @stays_sound_given(:nothing, output, earlier, earlier_output)
}

spec fn Node.stays_sound_given(
  self,
  given: Given,
  output: Output,
  earlier: Node,
  earlier_output: Output,
) -> Bool {
  // Its past stands, and it has made up no request or message.
  @is_later_by(given, earlier)
    // It has sent and reported only what it really did.
    and (not earlier.vouches_for(earlier_output) or @vouches_for(output))
    // It has dropped no request without an answer.
    and every ticket: Ticket {
      if earlier.accounts_for(earlier_output, ticket) { @accounts_for(output, ticket) }
    }
}

spec type Given = nothing | request(Request) | message(Message)

// It's the same node at a later time, and this is all that it has been given since.
spec fn Node.is_later_by(self, given: Given, earlier: Node) -> Bool {
  asked = earlier.agenda.inbox.asked
  @extends(earlier)
    and identical(
      @agenda.inbox.asked,
      if given is :request(request) { asked.with_entry(request.ticket, request) } else { asked },
    )
    and if given is :message(message) {
      every each: Message {
        not @has_heard(each) or earlier.has_heard(each) or each == message
      }
    } else {
      identical(@acceptor.record, earlier.acceptor.record)
        and identical(@proposer.history.replies, earlier.proposer.history.replies)
    }
}

proof fn extends_in_turn(third: Node, second: Node, first: Node) {
  require third.extends(second), second.extends(first)
  claim third.extends(first)
}

spec fn Node.accounts_for(self, output: Output, ticket: Ticket) -> Bool {
  @is_open(ticket) or output.answers(ticket)
}

// Any new report is the answer to a request about a quote that the node has erased.
spec fn Node.only_turns_away(self, output: Output, earlier: Output) -> Bool {
  every report in output.reports { earlier.reports.has(report) or @is_too_late(report) }
}

// No new report tells a request that its time is up.
spec fn Output.blames_no_limit(self, earlier: Output) -> Bool {
  every report in @reports { earlier.reports.has(report) or not report.blames_limit() }
}

fn Node.admit(edit self, request: Request, edit output: Output) {
  proved require @asked(request.ticket) is none
  claim @stays_sound_given(:request(request), output, old self, old output)
  claim @accounts_for(output, request.ticket)
  claim if request.limit is some(limit) { output.has_timer_for(request, limit) }
  claim @only_turns_away(output, old output)

  if limit_timer(request) is some(timer) { output.timers.push(timer) }
  @agenda.enqueue(request)
  @serve_next(request.number, edit output)
}

// A node serves one request for a quote at a time, since it has just one stamp on it. A sweep
// doesn't hold a request up, because it can wait for as long as any node is down.
fn Node.serve_next(edit self, number: Number, edit output: Output) {
  claim @stays_sound(output, old self, old output)
  claim (old output).timers.is_prefix_of(output.timers)
  claim @only_turns_away(output, old output)

  if @proposer.is_serving(number) { return }
  if @acceptor.is_retired(number) { return @turn_away(number, edit output) }
  request = @agenda.next_request(number) else return
  @start(:request(request), edit output)
}

// A node that has erased a quote begins no job for it. Its rounds would keep putting off the sweep
// of a node that still holds the marker.
fn Node.turn_away(edit self, number: Number, edit output: Output) {
  proved require @acceptor.is_retired(number)
  claim @stays_sound(output, old self, old output)
  claim identical(output.timers, (old output).timers)
  claim @only_turns_away(output, old output)

  while @agenda.next_request(number) is some(request) {
    invariant @stays_sound(output, old self, old output)

    spec before = self
    output.reports.push(:answered(request.ticket, @proposer.dismiss(request, :erased)))
    proof extends_in_turn(self, before, old self)
  }
}

fn Node.start(edit self, work: Work, edit output: Output) {
  proved require not @proposer.is_serving(work.number()) and not @acceptor.is_retired(work.number())
  proved require if work is :request(request) {
    @proposer.history.is_new(request.ticket)
      and @agenda.inbox.served.has(request.ticket)
      and @asked(request.ticket) == request
  }

  claim @stays_sound(output, old self, old output)
  claim if work is :request(request) { @is_open(request.ticket) }
  claim identical(output.reports, (old output).reports)
  claim (old output).timers.is_prefix_of(output.timers)

  number = work.number()
  output.timers.push(@agenda.begin(number))
  @proposer.note_ballot(number, @acceptor.promised(number))
  @proposer.start(work)
  @send_orders(number, edit output)
}

fn Node.send_orders(self, number: Number, edit output: Output) {
  claim if @vouches_for(old output) { @vouches_for(output) }
  claim identical(output.reports, (old output).reports)
    and identical(output.timers, (old output).timers)

  for to in 0..@proposer.node_count {
    order = @proposer.order_for(number, to) else continue
    output.sent.push(Envelope { from: @proposer.id, to, message: :order(order) })
  }
}

fn Node.obey(edit self, sender: NodeId, order: Order, edit output: Output) {
  proved require output.sent.is_empty() and output.reports.is_empty()
  claim @stays_sound_given(:message(:order(order)), output, old self, old output)
  claim every report in output.reports { report is :forgot(_) }

  (number, ballot) = order.subject()
  reply = Reply { from: @proposer.id, number, ballot, answer: @acceptor.answer(order) }
  update_index(edit @markers, number, @acceptor, @proposer)
  output.sent.push(Envelope { from: @proposer.id, to: sender, message: :reply(reply) })
  if order is :forget(_, _) { output.reports.push(:forgot(number)) }
  @set_sweep_timer(number, edit output)
  @discard_ballot_if_erased(number)
}

// Brings the index of markers up to date with what the acceptor now holds for this quote.
fn update_index(edit markers: Markers, number: Number, acceptor: Acceptor, proposer: Proposer) {
  if not acceptor.holds_marker(number) { return markers.remove(number) }
  latest = acceptor.promised(number)
  markers.note_round(number, latest, if proposer.is_own(latest) { :own } else { :backup })
}

// Once a quote is erased, its ballot is only needed by a job that had already begun.
fn Node.discard_ballot_if_erased(edit self, number: Number) {
  claim @is_later_by(:nothing, old self) and @proposer.keeps_clients(old @proposer)
  claim identical(self, Node { ..old self, proposer: @proposer })
  claim identical(@proposer.history, History {
    ..(old @proposer).history,
    discarded_ballots: @proposer.history.discarded_ballots,
  })

  if @acceptor.is_retired(number) and @proposer.is_idle(number) { @proposer.discard_ballot(number) }
}

fn Node.hear(edit self, reply: Reply, edit output: Output) {
  claim @stays_sound_given(:message(:reply(reply)), output, old self, old output)
  claim output.blames_no_limit(old output)

  progress = @proposer.hear(reply)
  prove if (old self).vouches_for(output) { @vouches_for(output) }
  match progress {
    :unchanged => {}
    :advanced => @send_orders(reply.number, edit output)
    :finished(ending) => @finish(reply.number, ending, edit output)
  }
}

fn Node.retry(edit self, number: Number, task_id: Int, edit output: Output) {
  claim @stays_sound(output, old self, old output)
  claim output.blames_no_limit(old output)

  match @agenda.retry(number, task_id) {
    :too_late => {}
    :again(timer) => {
      output.timers.push(timer)
      @proposer.note_ballot(number, @acceptor.promised(number))
      @proposer.retry_if_outranked(number)
      @send_orders(number, edit output)
    }
    :give_up => @finish(number, @proposer.give_up(number, :retries), edit output)
  }
}

// A request's time is up. It's being served, or it's waiting, or it has had its answer.
fn Node.expire(edit self, number: Number, ticket: Ticket, edit output: Output) {
  claim @stays_sound(output, old self, old output)
  claim if (old self).is_open(ticket)
      and @asked(ticket) is some(request)
      and request.number == number
      and request.limit is not none {
    output.answers(ticket)
  }

  claim every report in output.reports {
    (old output).reports.has(report) or @is_too_late(report) or report.is_for(ticket)
  }

  if @proposer.client(number) == ticket {
    return @finish(number, @proposer.give_up(number, :limit), edit output)
  }

  request = @agenda.take_timed(ticket) else return
  output.reports.push(:answered(ticket, @proposer.dismiss(request, :out_of_time)))
}

fn Node.finish(edit self, number: Number, ending: Ending, edit output: Output) {
  proved require if ending.ticket is some(ticket) { @stands_by(:answered(ticket, ending.outcome)) }
  claim @stays_sound(output, old self, old output)
  claim if ending.ticket is some(ticket) { output.answers(ticket) }
  claim every report in output.reports {
    (old output).reports.has(report)
      or @is_too_late(report)
      or (ending.ticket is some(ticket) and report == :answered(ticket, ending.outcome))
  }

  @agenda.end(number)
  @discard_ballot_if_erased(number)
  if ending.ticket is some(ticket) { output.reports.push(:answered(ticket, ending.outcome)) }
  @set_sweep_timer(number, edit output)  // A sweep's timer may have rung while the node was busy.
  @serve_next(number, edit output)
}

// markers.stet says when a marker is swept.
fn Node.set_sweep_timer(self, number: Number, edit output: Output) {
  (ballot, duty) = @markers.latest_round(number) else return
  output.timers.push(sweep_timer(number, ballot, duty))
}

fn Node.sweep(edit self, number: Number, ballot: Ballot, edit output: Output) {
  claim @stays_sound(output, old self, old output)
  claim identical(output.reports, (old output).reports)

  if @markers.ballot(number) == ballot and @proposer.is_idle(number) {
    @start(:sweep(number), edit output)
  }
}

fn Node.sweep_backlog(edit self, backlog: Backlog, edit output: Output) {
  claim @stays_sound(output, old self, old output)
  claim identical(output.reports, (old output).reports)

  for (number, ballot) in @markers.left_in(backlog) {
    invariant @stays_sound(output, old self, old output)

    spec before = self
    @sweep(number, ballot, edit output)
    proof extends_in_turn(self, before, old self)
  }
}

fn Node.crash(edit self) {
  claim @is_later_by(:nothing, old self) and @has_dropped_all()

  cut_short = @proposer.busy_numbers()
  @agenda.crash()
  @proposer.crash(proof_only(@agenda.inbox.served))
  for number in cut_short {
    invariant @is_later_by(:nothing, old self) and @has_dropped_all()

    @discard_ballot_if_erased(number)
  }
}

fn Node.restart(edit self, edit output: Output) {
  proved require output.sent.is_empty() and output.reports.is_empty()
  claim @is_later_by(:nothing, old self)
  claim output.reports.is_empty()
  claim output.sent.is_empty() and output.timers.size <= (old output).timers.size + 2

  @crash()
  for duty in Duty.all {
    if @markers.backlog(duty) is some(backlog) { output.timers.push(backlog_timer(backlog)) }
  }
}
