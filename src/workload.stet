// Makes up a busy day: branches compete over a few quotes at a time, while nodes and links fail.
import random
import ./protocol { NodeId }
import ./quote { Change, Edit, Money, Number, Panels, Price, Revision, Terms }
import ./receipts { Reference }
import ./request { Goal, Outcome, Request }
import ./simulation { Action, Entry, Faults, Percent, Simulation }

pub type NodeCount = Int where 1 <= it <= 1 << 56  // The most that a Size can be.

// `outages` is the chance that a crash or a split comes before each request. With `resend`, each
// edit has its own reference, and is sent again while it's uncertain.
pub data Workload { nodes: NodeCount, requests: Size, outages: Percent, resend: Bool = false }

const quotes_in_play = 2
const max_pause_ms = 60
const max_resends = 3

// The chance, before each request, that all outages end.
const repair_percent = 20

// The people who make requests. They know only what the answers have told them.
type Clients {
  rng: random.Rng,
  node_count: NodeCount,
  uses_references: Bool,
  in_play: List<Number>,
  last_number: Number,
  created: Set<Number> = Set(),
  shown: Map<(NodeId, Number), Revision> = Map(),
  repairs: List<Action> = [],
  entries_read: Size = 0,
  // How often each edit that has a reference has been sent again, and those that are due to be.
  resends: Map<Reference, Int> = Map(),
  unsettled: List<Request> = [],
}

// Every outage is over when this returns, but the run has yet to settle.
pub fn play(workload: Workload, faults: Faults, seed: Int) -> Simulation {
  var run = Simulation(workload.nodes, faults, seed)
  var clients = Clients {
    rng: random.stream(seed, 1),
    node_count: workload.nodes,
    uses_references: workload.resend,
    in_play: List.filled_by(quotes_in_play, at => at + 1),
    last_number: quotes_in_play,
  }

  for _ in 0..workload.requests {
    clients.catch_up(run.log)
    if clients.chance(repair_percent) { clients.repair(edit run) }
    if clients.chance(workload.outages) { run.perform(clients.outage()) }
    clients.resend(edit run)
    run.perform(clients.request())
    run.perform(:wait(u32(clients.rng.below(max_pause_ms))))
  }

  clients.repair(edit run)
  if workload.resend { clients.finish_resending(edit run) }
  run
}

fn Clients.chance(edit self, percent: Percent) -> Bool { @rng.below(100) < percent }

fn Clients.outage(edit self) -> Action {
  node = @rng.below(@node_count)
  if @chance(50) {
    @repairs.push_unique(:restart(node))
    return :crash(node)
  }

  @repairs.push_unique(:heal)
  var side: List<NodeId> = [node]
  for _ in 1..@node_count / 2 { side.push_unique(@rng.below(@node_count)) }
  :split(side.sorted())
}

fn Clients.repair(edit self, edit run: Simulation) {
  for action in @repairs { run.perform(action) }
  @repairs.clear()
}

fn Clients.resend(edit self, edit run: Simulation) {
  for request in replace(edit @unsettled, []) {
    run.perform(:ask(@rng.below(@node_count), request.number, request.goal, none))
  }
}

// Any sending that's still open may turn out to be uncertain too.
fn Clients.finish_resending(edit self, edit run: Simulation) {
  loop {
    run.perform(:wait_for_answers)
    @catch_up(run.log)
    if @unsettled.is_empty() { return }
    @resend(edit run)
  }
}

fn Clients.request(edit self) -> Action {
  node = @rng.below(@node_count)

  // Now and then someone comes back to an earlier quote, which may be frozen or erased by now.
  if @chance(10) {
    number = @rng.between(1, @last_number)
    return :ask(node, number, if @chance(50) { @creation() } else { @work_on(node, number) }, none)
  }

  number = @in_play[@rng.below(@in_play.size)]
  :ask(node, number, if @created.has(number) { @work_on(node, number) } else { @creation() }, none)
}

fn Clients.creation(edit self) -> Goal {
  @change(:create(Terms { panels: @panels(), price: @price() }))
}

// A customer can only accept a revision that was shown at their branch.
fn Clients.work_on(edit self, node: NodeId, number: Number) -> Goal {
  shown = copy @shown.get((node, number))
  match @rng.below(10) {
    0..=2 => @change(:revise(Change { price: @price() }))
    3..=4 => @change(:revise(Change { panels: @panels() }))
    5 => @change(:revise(Change { panels: @panels(), price: @price(), only_at: shown }))
    6..=7 => if shown is some(revision) { @change(:accept(revision)) } else { :show }
    8 => @change(:withdraw)
    else => :show
  }
}

fn Clients.change(edit self, wanted: Edit) -> Goal {
  if not @uses_references { return :change(wanted, none) }
  reference = Reference.of("e{@resends.size + 1}") else panic("a count has at most 19 digits")
  @resends[reference] = 0
  :change(wanted, reference)
}

fn Clients.panels(edit self) -> Panels { @rng.between(6, 30) }

fn Clients.price(edit self) -> Price { Money.units(@rng.between(500, 2500) * 1000) }

fn Clients.catch_up(edit self, log: [Entry]) {
  for entry in log[@entries_read..] { @learn(entry) }
  @entries_read = log.size
}

fn Clients.learn(edit self, entry: Entry) {
  :answered(node, request, outcome) = entry.event else return
  number = request.number
  if outcome is :uncertain(_)
      and request.goal.reference() is some(reference)
      and @resends[reference] < max_resends {
    @resends[reference] += 1
    @unsettled.push(request)
  }

  if outcome.quote() is some(quote) { @shown[(node, number)] = quote.revision }
  if outcome is :accepted(_, _) | :already_landed(_, _) | :refused(:objection(:exists)) {
    @created.add(number)
  }

  if is_closed(outcome, @created.has(number)) and @in_play.find(number) is some(at) {
    @last_number += 1
    @in_play[at] = @last_number
  }
}

// Whether an answer shows that there's no more work to do on its quote.
fn is_closed(outcome: Outcome, was_created: Bool) -> Bool {
  if outcome.quote() is some(quote) { return quote.status is not :open(_) }
  match outcome.refusal() {
    :objection(:frozen | :withdrawn) | :retired => true
    :objection(:missing) => was_created
    else => false
  }
}
