// What a quote is, and which edits it allows. Nothing here knows about nodes or rounds.

pub type Number = Int where it >= 1
pub type Revision = Int where it >= 1
pub type Panels = Int where it >= 1
pub type Money = Decimal(2)
pub type Price = Money where it >= 0

pub data Terms { panels: Panels, price: Price }

// A withdrawn quote has no terms. It's the marker that erasure puts on every node.
pub type Status = open(Terms) | frozen(Terms) | withdrawn

pub data Quote { revision: Revision, status: Status }

// What's left out stays as it is. With `only_at`, the change applies to that revision alone.
pub data Change { panels: Panels? = none, price: Price? = none, only_at: Revision? = none }

pub type Edit = create(Terms) | revise(Change) | accept(Revision) | withdraw

pub type Objection = missing | exists | stale(Revision) | frozen | withdrawn

pub type Ruling = allowed(Quote) | denied(Objection)

// Whether `later` could come from `earlier` by any number of edits, including none.
pub spec fn may_become(earlier: Quote, later: Quote) -> Bool {
  if earlier == later { return true }
  :open(terms) = earlier.status else return false
  if later.status is :frozen(agreed) and later.revision == earlier.revision + 1 {
    return agreed == terms
  }

  earlier.revision < later.revision
}

// Whether `now` is just what the edit asks for, if it's made on `current`.
pub spec fn is_result_of(now: Quote, request: Edit, current: Quote?) -> Bool {
  was = current
    else return request is :create(asked) and now.revision == 1 and now.status == :open(asked)

  :open(terms) = was.status else return false
  now.revision == was.revision + 1 and match request {
    :create(_) => false
    :revise(change) => (change.only_at is none or change.only_at == was.revision)
      and now.status is :open(revised)
      and revised.panels == (change.panels else terms.panels)
      and revised.price == (change.price else terms.price)
    :accept(shown) => shown == was.revision and now.status == :frozen(terms)
    :withdraw => now.status is :withdrawn
  }
}

// Whether an objection is true of the quote, and is a reason to refuse this edit.
pub spec fn is_fair(objection: Objection, request: Edit, current: Quote?) -> Bool {
  was = current else return objection is :missing and request is not :create(_)
  match objection {
    :missing => false
    :exists => was.status is :open(_) and request is :create(_)
    :stale(revision) => was.status is :open(_)
      and revision == was.revision
      and request is :accept(named) | :revise(Change { only_at: some(named), .. })
      and named != revision
    :frozen => was.status is :frozen(_)
    :withdrawn => was.status is :withdrawn
  }
}

pub fn Quote.is_marker(self) -> Bool { @status is :withdrawn }

// Decides what an edit makes of the newest value, which is none if there's no such quote.
pub fn apply(current: Quote?, request: Edit) -> Ruling {
  // An edit does just what was asked, or else there's a true reason why it can't.
  claim match result {
    :allowed(now) => is_result_of(now, request, current)
    :denied(objection) => is_fair(objection, request, current)
  }

  // Only `create` makes a quote from nothing.
  claim if current is none { (result is :allowed(_)) == (request is :create(_)) }

  // Every edit makes the next revision, and none changes a frozen or a withdrawn quote.
  claim if current is some(was) and result is :allowed(now) {
    was.status is :open(_) and now.revision == was.revision + 1 and may_become(was, now)
  }

  // An acceptance succeeds against the revision shown and no other, and freezes its terms.
  claim if request is :accept(shown) and current is some(was) and was.status is :open(terms) {
    if shown == was.revision {
      result is :allowed(now) and now.status == :frozen(terms)
    } else {
      result == :denied(:stale(was.revision))
    }
  }

  // No edit brings in a panel count or a price that nobody asked for.
  claim if result is :allowed(Quote { status: :open(terms) | :frozen(terms), .. }) {
    if current is some(Quote { status: :open(had), .. }) {
      (terms.panels == had.panels or (request is :revise(change) and change.panels == terms.panels))
        and (terms.price == had.price
          or (request is :revise(change) and change.price == terms.price))
    } else {
      request == :create(terms)
    }
  }

  // Nothing else freezes a quote, and only a withdrawal makes a marker.
  claim if result is :allowed(now) {
    (now.status is :frozen(_)) == (request is :accept(_))
      and now.is_marker() == (request is :withdraw)
  }

  quote = current else {
    :create(terms) = request else return :denied(:missing)
    return :allowed(Quote { revision: 1, status: :open(terms) })
  }

  match quote.status {
    :open(terms) => apply_to_open(quote.revision, terms, request)
    :frozen(_) => :denied(:frozen)
    :withdrawn => :denied(:withdrawn)
  }
}

fn apply_to_open(revision: Revision, terms: Terms, request: Edit) -> Ruling {
  status: Status = match request {
    :create(_) => return :denied(:exists)
    :revise(change) => {
      if change.only_at is some(expected) and expected != revision {
        return :denied(:stale(revision))
      }

      :open(Terms { panels: change.panels else terms.panels, price: change.price else terms.price })
    }
    :accept(shown) => if shown == revision {
      :frozen(terms)
    } else {
      return :denied(:stale(revision))
    }
    :withdraw => :withdrawn
  }

  :allowed(Quote { revision: revision + 1, status })
}
