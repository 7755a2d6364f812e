// Runs a cluster on a simulated clock and an unreliable network. A seed repeats a run exactly.
import random
import ./agenda { Alarm }
import ./cluster { Cluster, MessageId, Step, is_later, later_in_turn, reports_stay }
import ./protocol { NodeId }
import ./quote { Number }
import ./request { Goal, Limit, Outcome, Request, Ticket }

pub type Percent = Int where 0 <= it <= 100

// The share of messages between nodes that are lost, and that arrive a second time much later.
pub data Faults { loss: Percent = 0, echo: Percent = 0 }

const max_delay_ms = 10
const max_echo_ms = 5000

// Erasure never ends while a node is out of reach, so the end of a run only waits this long for it.
const max_settling_ms = 60_000

pub type Action =
  | ask(NodeId, Number, Goal, Limit?)
  | wait(u32)  // in milliseconds
  | wait_for_answers
  | crash(NodeId)
  | restart(NodeId)
  | split(List<NodeId>)  // these nodes from the rest, in place of any earlier split
  | heal

pub type Event =
  | asked(NodeId, Request)
  | answered(NodeId, Request, Outcome)
  | erased(Number)
  | crashed(NodeId)
  | restarted(NodeId)
  | split(List<NodeId>)
  | healed

pub data Entry { at_ms: Int, event: Event }

type Happening = arrival(MessageId, is_last: Bool) | alarm(NodeId, Alarm, crashes: Int)

data Scheduled { at_ms: Int, serial: Int, happening: Happening }

fn comes_first(a: Scheduled, b: Scheduled) -> Bool { (a.at_ms, a.serial) < (b.at_ms, b.serial) }

data Host {
  is_up: Bool = true,
  crashes: Int = 0,
  is_split_off: Bool = false,
  unanswered: Map<Ticket, Request> = Map(),
}

pub type Simulation {
  pub readonly cluster: Cluster,
  pub readonly log: List<Entry> = [],
  hosts: List<Host>,
  faults: Faults,
  rng: random.Rng,
  now_ms: Int = 0,
  queue: Heap<Scheduled> = Heap(),
  scheduled_count: Int = 0,
  last_ticket: Ticket = 0,
  // A quote is logged as erased when its last copy goes, and not again if an order is repeated.
  erased: Set<Number> = Set(),
}
  claim every node: NodeId {
    every ticket: Ticket {
      ticket <= @last_ticket or @cluster.asked(node, ticket) is none
    }
  }
  claim every node, host in @hosts {
    every ticket, request in host.unanswered {
      ticket == request.ticket
        and ticket <= @last_ticket
        and @cluster.asked(node, ticket) == request
    }
  }
  // Every answer and erasure in the log is one that the nodes stand by, now and at all later times.
  claim every entry in @log { is_backed(entry.event, @cluster, @last_ticket) }
  // An answer is never taken back, and the nodes only change by their own steps.
  claim every method {
    (old @log).is_prefix_of(@log) and is_later(@cluster.nodes, (old @cluster).nodes)
  }

pub spec fn is_backed(event: Event, cluster: Cluster, last_ticket: Ticket) -> Bool {
  match event {
    :answered(node, request, outcome) =>
      request.ticket <= last_ticket and cluster.may_tell(node, request, outcome)
    :erased(number) => cluster.has_erased(number)
    :asked(_, _) | :crashed(_) | :restarted(_) | :split(_) | :healed => true
  }
}

pub fn Simulation.new(node_count: Size, faults: Faults, seed: Int) -> Simulation {
  hosts = List.filled(node_count, Host {})
  Simulation { cluster: Cluster(node_count), hosts, faults, rng: random.new(seed) }
}

pub fn Simulation.perform(edit self, action: Action) {
  match action {
    :ask(node, number, goal, limit) => @ask(node, number, goal, limit)
    :wait(ms) => {
      end_ms = @now_ms + ms
      @run_until(end_ms)
      @now_ms = end_ms
    }
    :wait_for_answers => @run_until_answered()
    :crash(node) => @crash(node)
    :restart(node) => {
      @crash(node)
      @hosts[node].is_up = true
      @record(:restarted(node))
      spec crashed = @cluster
      @step(:restart(node))
      proof later_in_turn(@cluster.nodes, crashed.nodes, (old @cluster).nodes)
    }
    :split(side) => {
      for node in 0..@hosts.size { @hosts[node].is_split_off = side.has(node) }
      @record(:split(side))
    }
    :heal => {
      for edit host in @hosts { host.is_split_off = false }
      @record(:healed)
    }
  }
}

// Waits for every answer, and then for erasures and late messages.
pub fn Simulation.settle(edit self) {
  @perform(:wait_for_answers)
  @run_until(@now_ms + max_settling_ms)
}

fn Simulation.record(edit self, event: Event) {
  proved require is_backed(event, @cluster, @last_ticket)

  @log.push(Entry { at_ms: @now_ms, event })
}

fn Simulation.ask(edit self, node: NodeId, number: Number, goal: Goal, limit: Limit?) {
  @last_ticket += 1
  request = Request { ticket: @last_ticket, number, goal, limit }
  @record(:asked(node, request))
  if not @hosts[node].is_up {
    return @record(:answered(node, request, goal.refusing(:node_down)))
  }

  @step(:ask(node, request))
}

// A client only sees its connection break, and can't know how far its request got.
fn Simulation.crash(edit self, node: NodeId) {
  if not @hosts[node].is_up { return }
  @hosts[node].is_up = false
  @hosts[node].crashes += 1
  @record(:crashed(node))
  @step(:crash(node))
  broken = replace(edit @hosts[node].unanswered, Map())
  for request in broken.values().sorted_by(request => request.ticket) {
    @record(:answered(node, request, :uncertain(:node_crashed)))
  }
}

fn Simulation.run_until(edit self, end_ms: Int) {
  while @queue.peek() is some(next) and next.at_ms <= end_ms {
    spec before = @cluster
    @run_next()
    proof later_in_turn(@cluster.nodes, before.nodes, (old @cluster).nodes)
  }
}

fn Simulation.run_until_answered(edit self) {
  while @hosts.any(host => not host.unanswered.is_empty()) {
    spec before = @cluster
    @run_next()
    proof later_in_turn(@cluster.nodes, before.nodes, (old @cluster).nodes)
  }
}

fn Simulation.run_next(edit self) {
  next = @queue.pop(comes_first) else panic("a node with a request to answer has a timer set")
  @now_ms = next.at_ms
  match next.happening {
    :arrival(id, is_last) => {
      if @gets_through(id) { @step(:deliver(id)) }
      if is_last { @cluster.discard(id) }
    }
    :alarm(node, alarm, crashes) => if @hosts[node].crashes == crashes { @step(:ring(node, alarm)) }
  }
}

fn Simulation.gets_through(edit self, id: MessageId) -> Bool {
  envelope = @cluster.envelope(id)
  if not @hosts[envelope.to].is_up { return false }
  if envelope.from == envelope.to { return true }
  @hosts[envelope.from].is_split_off == @hosts[envelope.to].is_split_off
    and @rng.below(100) >= @faults.loss
}

fn Simulation.step(edit self, step: Step) {
  proved require if step is :ask(to, request) {
    to < @hosts.size
      and request.ticket <= @last_ticket
      and @cluster.asked(to, request.ticket) is none
      and every entry in @log {
        entry.event is not :answered(_, earlier, _) or earlier.ticket < request.ticket
      }
  }

  claim if step is :crash(node) { @cluster.has_dropped_all(node) }

  effects = @cluster.step(step)
  proof reports_stay(@cluster, old @cluster)
  if step is :ask(to, request) { @hosts[to].unanswered[request.ticket] = request }
  node = effects.node
  for id in effects.sent { @post(id) }
  for timer in effects.timers {
    // An exact timer draws no number, so a limit that isn't reached leaves the run as it was.
    delay_ms = timer.min_ms + if timer.is_exact { 0 } else { @rng.below(timer.min_ms + 1) }
    @schedule(delay_ms, :alarm(node, timer.alarm, @hosts[node].crashes))
  }

  for report in effects.reports {
    match report {
      :answered(ticket, outcome) => {
        request =
          @hosts[node].unanswered.swap_remove(ticket) else panic("a request is answered once")
        @record(:answered(node, request, outcome))
      }
      :forgot(number) => if not @erased.has(number) and @cluster.is_retired_everywhere(number) {
        @erased.add(number)
        @record(:erased(number))
      }
    }
  }
}

fn Simulation.post(edit self, id: MessageId) {
  envelope = @cluster.envelope(id)
  if envelope.from == envelope.to { return @schedule(0, :arrival(id, true)) }
  delay_ms = 1 + @rng.below(max_delay_ms)
  has_echo = @rng.below(100) < @faults.echo
  @schedule(delay_ms, :arrival(id, not has_echo))
  if has_echo {
    @schedule(delay_ms + @rng.below(max_echo_ms), :arrival(id, true))
  }
}

fn Simulation.schedule(edit self, delay_ms: Int, happening: Happening) {
  @scheduled_count += 1
  next = Scheduled { at_ms: @now_ms + delay_ms, serial: @scheduled_count, happening }
  @queue.push(next, comes_first)
}
