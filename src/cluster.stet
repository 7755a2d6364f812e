// The nodes, and the messages between them. The caller decides what happens next, so it can deliver
// a message late, many times or never. But it can't forge one.
import ./agenda { Alarm, Timer }
import ./node { Input, Node, Report }
import ./protocol { Envelope, Message, NodeId }
import ./quote { Number }
import ./request { Outcome, Request, Ticket }

pub type MessageId = Int

pub type Step =
  | ask(NodeId, Request)
  | deliver(MessageId)
  | ring(NodeId, Alarm)
  | crash(NodeId)
  | restart(NodeId)

pub spec fn Step.request_with(self, node: NodeId, ticket: Ticket) -> Request? {
  if self is :ask(to, request) and to == node and request.ticket == ticket { request } else { none }
}

// What one node did in a step.
pub data Effects { node: NodeId, sent: List<MessageId>, timers: List<Timer>, reports: List<Report> }

pub type Cluster {
  pub readonly nodes: List<Node>,
  in_flight: Map<MessageId, Envelope> = Map(),
  messages_sent: Int = 0,
}
  claim every id, node in @nodes {
    node.proposer.id == id and node.proposer.node_count == @nodes.size
  }
  // Whatever is in flight or has been heard, some node really did.
  claim every _, envelope in @in_flight { is_genuine(@nodes, envelope.message) }
  claim every id in 0..@nodes.size {
    every message: Message {
      if @nodes[id].has_heard(message) { is_genuine(@nodes, message) }
    }
  }

pub spec fn is_genuine(nodes: [Node], message: Message) -> Bool {
  any id in 0..nodes.size { nodes[id].backs(message) }
}

// `after` is the same nodes at a later time.
pub spec fn is_later(after: [Node], before: [Node]) -> Bool {
  after.size == before.size and every id in 0..after.size { after[id].extends(before[id]) }
}

// So what one step leaves true, any number of steps do.
pub proof fn later_in_turn(third: [Node], second: [Node], first: [Node]) {
  require is_later(third, second), is_later(second, first)
  claim is_later(third, first)
}

pub proof fn stays_genuine(after: [Node], before: [Node]) {
  require is_later(after, before)
  claim every message: Message {
    if is_genuine(before, message) { is_genuine(after, message) }
  }
}

// The request that a node was given with this ticket, if any.
pub spec fn Cluster.asked(self, node: NodeId, ticket: Ticket) -> Request? {
  if node < @nodes.size { @nodes[node].asked(ticket) } else { none }
}

pub spec fn Cluster.stands_by(self, node: NodeId, report: Report) -> Bool {
  node < @nodes.size and @nodes[node].stands_by(report)
}

// The node was given this request, and its job for it ended this way.
pub spec fn Cluster.has_answered(self, node: NodeId, request: Request, outcome: Outcome) -> Bool {
  @asked(node, request.ticket) == request and @stands_by(node, :answered(request.ticket, outcome))
}

// The node was given this request, and has since crashed.
pub spec fn Cluster.has_dropped(self, node: NodeId, request: Request) -> Bool {
  @asked(node, request.ticket) == request
    and @nodes[node].proposer.history.dropped.has(request.ticket)
}

pub spec fn Cluster.has_dropped_all(self, node: NodeId) -> Bool {
  node < @nodes.size and @nodes[node].has_dropped_all()
}

// A client is told the node's own answer, unless the node never had the request, or crashed.
pub spec fn Cluster.may_tell(self, node: NodeId, request: Request, outcome: Outcome) -> Bool {
  @has_answered(node, request, outcome)
    or (outcome == request.goal.refusing(:node_down) and @asked(node, request.ticket) is none)
    or (outcome is :uncertain(:node_crashed) and @has_dropped(node, request))
}

// Every node has forgotten the quote.
pub spec fn Cluster.has_erased(self, number: Number) -> Bool {
  @nodes.size > 0 and every node in 0..@nodes.size { @nodes[node].stands_by(:forgot(number)) }
}

// What the nodes stand by, they always will.
pub proof fn reports_stay(after: Cluster, before: Cluster) {
  require is_later(after.nodes, before.nodes)
  claim every node: NodeId {
    every report: Report {
      if before.stands_by(node, report) { after.stands_by(node, report) }
    }
  }

  claim every node: NodeId {
    every request: Request {
      if before.has_dropped(node, request) { after.has_dropped(node, request) }
    }
  }

  claim every number: Number {
    if before.has_erased(number) { after.has_erased(number) }
  }
}

pub fn Cluster.new(node_count: Size) -> Cluster {
  claim every node: NodeId {
    every ticket: Ticket { result.asked(node, ticket) is none }
  }

  Cluster { nodes: List.filled_by(node_count, id => Node(id, node_count)) }
}

pub fn Cluster.is_retired_everywhere(self, number: Number) -> Bool {
  @nodes.all(node => node.acceptor.is_retired(number))
}

pub fn Cluster.envelope(self, id: MessageId) -> Envelope {
  @in_flight.get(id) else panic("a message isn't used after it's discarded")
}

// A message stays in flight until it's discarded, even if it has been delivered.
pub fn Cluster.discard(edit self, id: MessageId) { _ = @in_flight.swap_remove(id) }

pub fn Cluster.step(edit self, step: Step) -> Effects {
  proved require if step is :ask(node, request) { @asked(node, request.ticket) is none }
  claim is_later(@nodes, old @nodes)
  claim every report in result.reports { @stands_by(result.node, report) }
  claim if step is :crash(node) { @has_dropped_all(node) }
  claim every node: NodeId {
    every ticket: Ticket {
      @asked(node, ticket) == (step.request_with(node, ticket) else (old self).asked(node, ticket))
    }
  }

  match step {
    :ask(node, request) => @give(node, :request(request))
    :deliver(id) => {
      envelope = @envelope(id)
      @give(envelope.to, :message(envelope))
    }
    :ring(node, alarm) => @give(node, :alarm(alarm))
    :crash(node) => @give(node, :crash)
    :restart(node) => @give(node, :restart)
  }
}

fn Cluster.give(edit self, node: NodeId, input: Input) -> Effects {
  proved require if input is :message(envelope) { is_genuine(@nodes, envelope.message) }
  proved require if input is :request(request) { @asked(node, request.ticket) is none }
  claim is_later(@nodes, old @nodes)
  claim every report in result.reports { @stands_by(result.node, report) }
  claim if input is :crash { @has_dropped_all(node) }
  claim every each: NodeId {
    every ticket: Ticket {
      @asked(each, ticket)
        == if each == node and input.request_with(ticket) is some(request) {
          request
        } else {
          (old self).asked(each, ticket)
        }
    }
  }

  output = @nodes[node].handle(input)
  proof stays_genuine(@nodes, old @nodes)
  var sent = List<MessageId>()
  for envelope in output.sent {
    @messages_sent += 1
    @in_flight[@messages_sent] = envelope
    sent.push(@messages_sent)
  }

  Effects { node, sent, timers: output.timers, reports: output.reports }
}
