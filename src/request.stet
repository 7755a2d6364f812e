// What a client may ask, and what it may be told.
import ./quote { Edit, Number, Objection, Quote, Revision }
import ./receipts { Reference }

// Tells a client's request from all others.
pub type Ticket = Size

// How many milliseconds a client will wait for its answer.
pub type Limit = u32 where it >= 1

pub type Goal = change(Edit, Reference?) | show | check(Reference)

pub data Request { ticket: Ticket, number: Number, goal: Goal, limit: Limit? = none }

pub fn Goal.reference(self) -> Reference? {
  match self {
    :change(_, reference) => reference
    :check(reference) => reference
    :show => none
  }
}

pub type Refusal =
  | objection(Objection)
  | reference_taken
  | retired
  | no_majority
  | out_of_time(Limit)
  | node_down

pub type Doubt =
  | no_majority
  | out_of_time(Limit)
  | no_trace
  | node_crashed
  | earlier_sending(Refusal)  // this sending changed nothing, but another may have landed

pub type Outcome =
  | accepted(Revision, Quote)  // the revision that the edit made, and the quote as it now stands
  | already_landed(Revision, Quote)  // the same, but another sending of the edit made it
  | shown(Quote)
  | checked(Revision?, Quote)  // the revision that was made under the reference, if any was
  | refused(Refusal)
  | uncertain(Doubt)

// The quote that an answer gives, if any.
pub fn Outcome.quote(self) -> Quote? {
  match self {
    :accepted(_, quote) | :already_landed(_, quote) | :shown(quote) | :checked(_, quote) => quote
    :refused(_) | :uncertain(_) => none
  }
}

// Why this very request changed nothing, if the answer says so.
pub fn Outcome.refusal(self) -> Refusal? {
  if self is :refused(refusal) | :uncertain(:earlier_sending(refusal)) { refusal } else { none }
}

// The answer says that this very request made no revision, whatever another sending did.
pub spec fn Outcome.disowns_edit(self) -> Bool {
  @refusal() is not none or self is :already_landed(_, _)
}

// The limit that the answer says was reached, if any.
pub spec fn Outcome.limit_reached(self) -> Limit? {
  if self is :uncertain(:out_of_time(limit)) { return limit }
  if @refusal() is :out_of_time(limit) { limit } else { none }
}

// The answer is that the job ran out of retries, or reached its client's limit.
pub spec fn Outcome.is_timeout(self) -> Bool {
  @refusal() is :no_majority or self is :uncertain(:no_majority) or @limit_reached() is not none
}

// Whether a refusal comes from a quote that would still have an earlier sending's receipt.
fn speaks_for_earlier(refusal: Refusal) -> Bool {
  match refusal {
    :objection(:exists | :stale(_) | :frozen) | :reference_taken => true
    :objection(:missing | :withdrawn) | :retired => false
    :no_majority | :out_of_time(_) | :node_down => false
  }
}

// A request with a reference is only told "refused" if that goes for its earlier sendings too.
pub fn Goal.refusing(self, refusal: Refusal) -> Outcome {
  if @reference() is none or speaks_for_earlier(refusal) { return :refused(refusal) }
  :uncertain(:earlier_sending(refusal))
}

// What to report to a new request about a quote that has been erased.
pub fn Goal.too_late(self) -> Outcome {
  @refusing(if self is :change(:create(_), _) { :retired } else { :objection(:missing) })
}
