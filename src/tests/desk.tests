// A model of one plain quote on one desk, which consistency.tests checks runs against. It's written
// from the spec's words, and sees only what the clients were told.
import ../quote { Change, Edit, Number, Objection, Quote }
import ../receipts { Reference }
import ../request { Goal, Outcome, Refusal }
import ../simulation { Entry }
import ./samples { open_at, terms }

type Stage = absent | open | frozen | withdrawn

// An edit that landed under a reference, and the revision that it made.
data Memo { reference: Reference, request: Edit, made: Int }

data Desk {
  stage: Stage = :absent,
  revision: Int = 0,
  panels: Int = 0,
  cents: Int = 0,
  memos: List<Memo> = [],
}

fn Desk.memo(self, reference: Reference?) -> Memo? {
  @memos.first_where(memo => memo.reference == reference)
}

fn Desk.objection(self, request: Edit) -> Objection? {
  match @stage {
    :absent => if request is :create(_) { none } else { :missing }
    :frozen => :frozen
    :withdrawn => :withdrawn
    :open => match request {
      :create(_) => :exists
      :accept(shown) | :revise(Change { only_at: some(shown), .. }) if shown != @revision =>
        :stale(@revision)
      else => none
    }
  }
}

fn Desk.edited(self, request: Edit, reference: Reference?) -> Desk {
  var next = Desk { ..self, revision: @revision + 1 }
  match request {
    :create(asked) =>
      (next.stage, next.panels, next.cents) = (:open, asked.panels, asked.price.units)
    :revise(change) => {
      if change.panels is some(panels) { next.panels = panels }
      if change.price is some(price) { next.cents = price.units }
    }
    :accept(_) => next.stage = :frozen
    :withdraw => (next.stage, next.memos) = (:withdrawn, [])
  }

  if reference is some(own) {
    next.memos.push(Memo { reference: own, request, made: next.revision })
  }

  next
}

fn Desk.shows(self, quote: Quote) -> Bool {
  quote.revision == @revision and match quote.status {
    :open(shown) => @stage is :open and (shown.panels, shown.price.units) == (@panels, @cents)
    :frozen(shown) => @stage is :frozen and (shown.panels, shown.price.units) == (@panels, @cents)
    :withdrawn => @stage is :withdrawn
  }
}

// What a client was told, which has to be true at some moment from `from` to `to` in the log. An
// uncertain edit has no `to`, since it may land at any later time or never.
type Fact =
  | landed(Edit, Reference?, revision: Int?)
  | remembered(Memo)
  | taken(Edit, Reference)
  | checked(Reference, made: Int?)
  | saw(Quote)
  | objected(Edit, Reference?, Objection)
  | no_live_quote
  | was_withdrawn

data Told { fact: Fact, from: Int, to: Int? }

fn Desk.after(self, fact: Fact) -> Desk? {
  is_true = match fact {
    :landed(request, reference, revision) => {
      if @memo(reference) is not none or @objection(request) is not none { return none }
      if revision is some(made) and made != @revision + 1 { return none }
      return @edited(request, reference)
    }
    :remembered(memo) => @memos.has(memo)
    :taken(request, reference) => @memo(reference) is some(memo) and memo.request != request
    :checked(reference, made) => @memo(reference)?.made == made
    :saw(quote) => @shows(quote)
    :objected(request, reference, objection) =>
      @memo(reference) is none and @objection(request) == objection
    :no_live_quote => @stage is :absent | :withdrawn
    :was_withdrawn => @stage is :withdrawn
  }

  if is_true { self } else { none }
}

// An edit that's refused for want of a node, a majority or time gives no fact, so it had better not
// land.
fn facts_of(goal: Goal, outcome: Outcome) -> List<Fact> {
  match (goal, outcome) {
    (:change(request, reference), :accepted(made, quote)) => [
      :landed(request, reference, made),
      :saw(quote),
    ]
    (:change(request, some(reference)), :already_landed(made, quote)) => [
      :remembered(Memo { reference, request, made }),
      :saw(quote),
    ]
    (:change(request, some(reference)), :refused(:reference_taken)) => [:taken(request, reference)]
    (:change(request, reference), :refused(:objection(objection)))
      if objection is :exists | :stale(_) | :frozen => [:objected(request, reference, objection)]
    (:show, :shown(quote)) => [:saw(quote)]
    (:check(reference), :checked(made, quote)) if made is not none or not quote.is_marker() => [
      :checked(reference, made),
      :saw(quote),
    ]
    (_, :refused(refusal)) if goal.reference() is none => facts_of_refusal(goal, refusal)
    (_, :uncertain(:earlier_sending(refusal))) if goal.reference() is not none =>
      facts_of_refusal(goal, refusal)
    (:change(request, reference), :uncertain(_)) => [:landed(request, reference, none)]
    (:show | :check(_), :uncertain(:node_crashed)) => []
    else => panic("{goal} can't end as {outcome}")
  }
}

// These are the refusals that can't speak for an earlier sending.
fn facts_of_refusal(goal: Goal, refusal: Refusal) -> List<Fact> {
  match (goal, refusal) {
    (:change(:create(_), _), :retired) => [:was_withdrawn]
    (_, :objection(:missing)) => [:no_live_quote]
    (:change(request, reference), :objection(:withdrawn)) => [
      :objected(request, reference, :withdrawn),
    ]
    (:check(reference), :objection(:withdrawn)) => [:was_withdrawn, :checked(reference, none)]
    (_, :no_majority | :out_of_time(_) | :node_down) => []
    else => panic("{goal} can't be refused as {refusal}")
  }
}

fn told_about(number: Number, log: [Entry]) -> List<Told> {
  var told = List<Told>()
  for at, entry in log {
    if entry.event == :erased(number) { told.push(Told { fact: :was_withdrawn, from: at, to: at }) }
    :answered(node, request, outcome) = entry.event else continue
    if request.number != number { continue }
    from = log.find_where(each => each.event == :asked(node, request)) else panic("it was asked")
    for fact in facts_of(request.goal, outcome) {
      told.push(Told { fact, from, to: if fact is :landed(_, _, none) { none } else { at } })
    }
  }

  told
}

// The revision that the desk has to be at for a fact to be placed, if the fact says.
fn revision_needed(fact: Fact) -> Int? {
  match fact {
    :landed(_, _, made) => (try made) - 1
    :saw(Quote { revision, .. }) | :objected(_, _, :stale(revision)) => revision
    else => none
  }
}

// Searches for an order in which all that's left is true of the desk.
fn has_order(desk: Desk, left: [Told], edit tried: Set<(Desk, List<Told>)>) -> Bool {
  deadline = left.filter_map(each => each.to).min() else return true
  needed = left.filter_map(each => revision_needed(each.fact)).min()
  if needed is some(revision) and revision < desk.revision { return false }
  if tried.has((desk, copy left)) { return false }
  tried.add((desk, copy left))

  // These two refusals name no revision, but may rest on an uncertain one.
  may_have_gap =
    needed is not none or left.any(each => each.fact is :taken(_, _) | :objected(_, _, :frozen))
  for at, told in left {
    if told.from > deadline { continue }

    // Trying every choice of uncertain revisions takes too long, so only fill gaps with them.
    if told.fact is :landed(:revise(_), _, none) and not may_have_gap { continue }
    next = desk.after(told.fact) else continue
    if has_order(next, left[..at] + left[at + 1..], edit tried) { return true }

    // It never hurts to place a fact early if it changes nothing.
    if next == desk { return false }
  }

  false
}

fn is_explained(told: [Told]) -> Bool {
  var tried = Set<(Desk, List<Told>)>()
  has_order(Desk {}, told, edit tried)
}

// Whether all that the log tells clients about this quote could have happened at one desk.
pub fn fits_one_desk(number: Number, log: [Entry]) -> Bool { is_explained(told_about(number, log)) }

test "the model notices a refused edit that landed, a stale read and a revival" {
  created = Told { fact: :landed(:create(terms), none, 1), from: 0, to: 1 }
  withdrawn = Told { fact: :landed(:withdraw, none, 2), from: 2, to: 3 }
  first = Told { fact: :saw(open_at(1)), from: 4, to: 5 }
  expect is_explained([created, first])
  expect is_explained([created, Told { ..withdrawn, to: none }, first])
  expect not is_explained([first])
  expect not is_explained([created, withdrawn, first])
  expect not is_explained([created, withdrawn, Told { ..created, from: 4, to: 5 }])
}

test "the model notices an edit that landed twice, and a reference that was forgotten" {
  resize = Edit.revise(Change { panels: 14 })
  created = Told { fact: :landed(:create(terms), "c", 1), from: 0, to: 1 }
  resized = Told { fact: :landed(resize, "a", 2), from: 2, to: 3 }
  expect is_explained([created, resized, Told { fact: :checked("a", 2), from: 4, to: 5 }])
  wrong = each(
    Fact.landed(resize, "a", 3),
    :checked("a", none),
    :taken(resize, "a"),
    :remembered(Memo { reference: "c", request: resize, made: 1 }),
  )

  expect not is_explained([created, resized, Told { fact: wrong, from: 4, to: 5 }])
}
