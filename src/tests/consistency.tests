// Generated runs, with faults, are checked against the model in desk.tests.
import ../quote { Change, Number }
import ../receipts { Reference }
import ../request { Goal, Limit, Refusal, Request }
import ../simulation { Action, Entry, Faults, Simulation }
import ../workload { Workload, play }
import ./desk { fits_one_desk }
import ./samples { FewNodes, terms }

type Weather = calm | lossy | stormy

test "all that clients are told could have happened at one desk" (seed: Int, nodes: FewNodes) {
  set_time_limit(120s)
  check_run(seed, nodes, each(Weather.all))
}

test "so could all that they're told when they send edits again" (seed: Int, nodes: FewNodes) {
  set_time_limit(120s)
  check_run(seed, nodes, each(Weather.all), resend: true)
}

test "a run with many uncertain edits is checked in good time" {
  check_run(34818, each(2..=5), :stormy)
}

fn check_run(seed: Int, nodes: FewNodes, weather: Weather, resend: Bool = false) {
  (faults, outages) = match weather {
    :calm => (Faults {}, 0)
    :lossy => (Faults { loss: 30, echo: 50 }, 0)
    :stormy => (Faults { loss: 15, echo: 30 }, 25)
  }

  var run = play(Workload { nodes, requests: 60, outages, resend }, faults, seed)
  run.settle()
  sendings = run.log.filter_map(entry => request_asked(entry))
  expect resend or sendings.size == 60

  // Reading each quote at every node brings out any edit that's still waiting to land.
  numbers = Set.of(sendings.map(request => request.number)).keys()
  for node in 0..nodes {
    for number in numbers { run.perform(:ask(node, number, :show, none)) }
    run.perform(:wait_for_answers)
  }

  // So does checking each reference.
  named =
    Set.of(sendings.filter_map(request => (request.number, try request.goal.reference()))).keys()
  for at, (number, reference) in named {
    run.perform(:ask(at % nodes, number, :check(reference), none))
    run.perform(:wait_for_answers)
  }

  run.settle()
  for number in numbers { expect fits_one_desk(number, run.log) }
  expect run.log.count(entry => entry.event is :answered(_, _, _))
    == sendings.size + nodes * numbers.size + named.size
  check_refused_stay_out(run.log)

  // A quote that anyone was told is withdrawn is logged as erased, once.
  for entry in run.log {
    :answered(_, request, :accepted(_, quote) | :shown(quote)) = entry.event else continue
    if quote.is_marker() {
      expect run.log.count(each => each.event == :erased(request.number)) == 1
    }
  }

  check_erased_stay_gone(run.log)

  // Every erasure has finished.
  for node in run.cluster.nodes {
    for number in numbers {
      expect not (node.acceptor.vote(number) is some(vote) and vote.quote.is_marker())
    }
  }
}

// No request that's made after a quote is logged as erased finds it, or creates it again.
fn check_erased_stay_gone(log: [Entry]) {
  var erased = Set<Number>(), too_late = Set<Int>()
  for entry in log {
    match entry.event {
      :erased(number) => erased.add(number)
      :asked(_, request) if erased.has(request.number) => too_late.add(request.ticket)
      :answered(_, _, :uncertain(:node_crashed)) => {}
      :answered(_, _, outcome) if outcome.refusal() is :no_majority | :node_down => {}
      :answered(_, request, outcome) if too_late.has(request.ticket) => {
        is_create = request.goal is :change(:create(_), _)
        refusal: Refusal = if is_create { :retired } else { :objection(:missing) }
        expect outcome
          == if request.goal.reference() is none {
            :refused(refusal)
          } else {
            :uncertain(:earlier_sending(refusal))
          }
      }
      else => {}
    }
  }
}

// An edit isn't sent again once it's refused, so no check may find that it landed.
fn check_refused_stay_out(log: [Entry]) {
  var refused = Set<Reference?>()
  for entry in log {
    :answered(_, request, outcome) = entry.event else continue
    if outcome is :refused(_) { refused.add(request.goal.reference()) }
    if outcome is :checked(some(_), _) { expect not refused.has(request.goal.reference()) }
  }
}

fn request_asked(entry: Entry) -> Request? {
  if entry.event is :asked(_, request) { request } else { none }
}

data Sending { node: u8, verb: u8, value: Bool, name: Bool, pause_ms: u8, crashes: Bool }

// `--resend` never has two sendings open at once, or two edits with one reference. Here, all share
// two references.
test "edits and checks that share references fit one desk" (seed: Int, sendings: [Sending; 12]) {
  set_time_limit(120s)
  check_sendings(seed, sendings, [none; 12])
}

// A round takes some 20 ms, so these end in each of its phases, and in the queue.
type ShortLimit = Limit where it <= 60

test "so do those that have limits" (
  seed: Int,
  sendings: [Sending; 12],
  limits: [ShortLimit?; 12],
) {
  set_time_limit(120s)
  check_sendings(seed, sendings, limits)
}

fn check_sendings(seed: Int, sendings: [Sending; 12], limits: [ShortLimit?; 12]) {
  var run = Simulation(3, Faults { loss: each(0, 20), echo: 30 }, seed)
  run.perform(:ask(0, 7, :change(:create(terms), "c"), none))
  run.perform(:wait_for_answers)
  for at, sending in sendings {
    node = Int(sending.node) % 3
    reference: Reference = if sending.name { "a" } else { "b" }
    value = if sending.value { 1 } else { 2 }
    goal: Goal = match sending.verb % 8 {
      0..=2 => :change(:revise(Change { panels: value }), reference)
      3 => :change(:accept(value), reference)
      4 => :change(:withdraw, reference)
      5 => :change(:revise(Change { price: 1 }), none)
      else => :check(reference)
    }

    run.perform(:ask(node, 7, goal, limits[at]))
    run.perform(:wait(sending.pause_ms % 32))
    if sending.crashes { run.perform(:restart(node)) }
  }

  run.settle()

  // Reading at every node brings out any edit that's still waiting to land.
  for node in 0..3 {
    for action in [Action.ask(node, 7, :show, none), :wait_for_answers] { run.perform(action) }
  }

  expect fits_one_desk(7, run.log)
}
