// Puts a run into words.
import ./node { Node }
import ./quote { Number, Quote, Revision, Terms }
import ./request { Doubt, Goal, Outcome, Refusal, Request }
import ./simulation { Entry, Event, Simulation }

// `names` has each node's name.
pub fn transcript(run: Simulation, names: [Text]) -> Text {
  var text = ""
  for entry in run.log {
    time = "{entry.at_ms}".pad_start(6)
    text.add("{time} ms  {describe_event(entry.event, names)}\n")
  }

  "{text}\n{count_edits(run.log)}\n{list_holdings(run.cluster.nodes, names)}"
}

fn describe_event(event: Event, names: [Text]) -> Text {
  match event {
    :asked(node, request) => "#{request.ticket} {names[node]}: {describe_request(request)}"
    :answered(_, request, outcome) => "#{request.ticket} {describe_outcome(outcome)}"
    :erased(number) => "quote {number} is erased"
    :crashed(node) => "{names[node]} crashes"
    :restarted(node) => "{names[node]} restarts"
    :split(side) => "the network splits off {side.map(node => names[node]).join(", ")}"
    :healed => "the network heals"
  }
}

// In the words that a script would use.
fn describe_request(request: Request) -> Text {
  var words = describe_goal(request.number, request.goal)
  if request.goal.reference() is some(reference) { words.add(" ref {reference}") }
  if request.limit is some(limit) { words.add(" within {limit}") }
  words
}

fn describe_goal(number: Number, goal: Goal) -> Text {
  match goal {
    :change(:create(terms), _) => "create {number} panels {terms.panels} price {terms.price}"
    :change(:revise(change), _) => {
      var text = "revise {number}"
      if change.panels is some(panels) { text.add(" panels {panels}") }
      if change.price is some(price) { text.add(" price {price}") }
      if change.only_at is some(revision) { text.add(" revision {revision}") }
      text
    }
    :change(:accept(revision), _) => "accept {number} revision {revision}"
    :change(:withdraw, _) => "withdraw {number}"
    :show => "show {number}"
    :check(_) => "check {number}"
  }
}

fn describe_outcome(outcome: Outcome) -> Text {
  match outcome {
    :accepted(made, quote) => "accepted: {describe_landing(made, quote)}"
    :already_landed(made, quote) => "accepted: already landed as {describe_landing(made, quote)}"
    :shown(quote) => "shown: {describe_quote(quote)}"
    :checked(some(made), quote) => "shown: landed as {describe_landing(made, quote)}"
    :checked(none, quote) => "shown: not landed; the quote is at {describe_quote(quote)}"
    :refused(refusal) => "refused: {describe_refusal(refusal)}"
    :uncertain(doubt) => "uncertain: {describe_doubt(doubt)}"
  }
}

fn describe_landing(made: Revision, quote: Quote) -> Text {
  if made == quote.revision { return describe_quote(quote) }
  "revision {made}, since followed by {describe_quote(quote)}"
}

fn describe_refusal(refusal: Refusal) -> Text {
  match refusal {
    :objection(:missing) => "there's no such quote"
    :objection(:exists) => "the quote already exists"
    :objection(:stale(revision)) => "the quote is at revision {revision}"
    :objection(:frozen) => "the customer has accepted the quote"
    :objection(:withdrawn) => "the quote has been withdrawn"
    :reference_taken => "the reference belongs to another edit"
    :retired => "the number belongs to an erased quote"
    :no_majority => "no majority agreed in time, and the request changed nothing"
    :out_of_time(limit) => "not done within {limit} ms"
    :node_down => "the node is down"
  }
}

fn describe_doubt(doubt: Doubt) -> Text {
  match doubt {
    :no_majority => "the edit was sent out, but no majority confirmed it in time"
    :out_of_time(limit) =>
      "not done within {limit} ms; the edit was sent out, and may have landed or may yet"
    :no_trace => "the edit was sent out, but the quote no longer shows whether it landed"
    :node_crashed => "the node crashed before it answered"
    :earlier_sending(refusal) => "{describe_refusal(refusal)}; an earlier sending may have landed"
  }
}

fn describe_quote(quote: Quote) -> Text {
  status = match quote.status {
    :open(terms) => describe_terms(terms)
    :frozen(terms) => "{describe_terms(terms)}, frozen"
    :withdrawn => "withdrawn"
  }

  "revision {quote.revision}, {status}"
}

fn describe_terms(terms: Terms) -> Text {
  "{terms.panels.with_noun("panel", "panels")} for {terms.price}"
}

fn count_edits(log: [Entry]) -> Text {
  var accepted = 0, refused = 0, uncertain = 0
  for entry in log {
    :answered(_, request, outcome) = entry.event else continue
    if request.goal is not :change(_, _) { continue }
    match outcome {
      :accepted(_, _) | :already_landed(_, _) => accepted += 1
      :refused(_) => refused += 1
      :uncertain(_) => uncertain += 1
      :shown(_) | :checked(_, _) => panic("an edit is accepted, refused or uncertain")
    }
  }

  "Edits: {accepted} accepted, {refused} refused, {uncertain} uncertain"
}

const copies_differ = "Where the nodes differ, a copy may be out of date or may never have landed. "
  + "Use `show` to be sure.\n"

// Each node's own copy, which may be behind the others or hold an edit that never landed.
fn list_holdings(nodes: [Node], names: [Text]) -> Text {
  var holders = Map<(Number, Quote), List<Text>>()
  for id, node in nodes {
    for number in node.acceptor.numbers() {
      vote = node.acceptor.vote(number) else continue
      holders.get_or_insert((number, vote.quote), []).push(names[id])
    }
  }

  if holders.is_empty() { return "No node holds any quote.\n" }
  var text = ""
  for (number, quote) in holders.keys().sorted_by(key => (key.0, -key.1.revision)) {
    text.add("Quote {number} on {holders[(number, quote)].join(", ")}: {describe_quote(quote)}\n")
  }

  if holders.any((_, named) => named.size < nodes.size) { text.add(copies_differ) }
  text
}
