// The nodes, and the messages between them. The caller decides what happens next, so it can deliver
// a message late, many times or never. But it can't forge one.
import ./agenda { Alarm, Request, Timer }
import ./node { Input, Node, Report }
import ./protocol { Envelope, NodeId }

pub type MessageId = Int

pub type Step = ask(NodeId, Request) | deliver(MessageId) | ring(NodeId, Alarm) | restart(NodeId)

// What one node did in a step.
pub data Effects { node: NodeId, sent: List<MessageId>, timers: List<Timer>, reports: List<Report> }

pub type Cluster {
  pub readonly nodes: List<Node>,
  in_flight: Map<MessageId, Envelope> = Map(),
  messages_sent: Int = 0,
}

pub fn Cluster.new(node_count: Size) -> Cluster {
  Cluster { nodes: List.filled_by(node_count, id => Node(id, node_count)) }
}

pub fn Cluster.envelope(self, id: MessageId) -> Envelope {
  @in_flight.get(id) else panic("a message isn't used after it's discarded")
}

// A message stays in flight until it's discarded, even if it has been delivered.
pub fn Cluster.discard(edit self, id: MessageId) { _ = @in_flight.swap_remove(id) }

pub fn Cluster.step(edit self, step: Step) -> Effects {
  match step {
    :ask(node, request) => @give(node, :request(request))
    :deliver(id) => {
      envelope = @envelope(id)
      @give(envelope.to, :message(envelope))
    }
    :ring(node, alarm) => @give(node, :alarm(alarm))
    :restart(node) => @give(node, :restart)
  }
}

fn Cluster.give(edit self, node: NodeId, input: Input) -> Effects {
  output = @nodes[node].handle(input)
  var sent = List<MessageId>()
  for envelope in output.sent {
    @messages_sent += 1
    @in_flight[@messages_sent] = envelope
    sent.push(@messages_sent)
  }

  Effects { node, sent, timers: output.timers, reports: output.reports }
}
