// Values that the tests of several modules use. They're about quote 7, unless they say otherwise.
import ../job { Work }
import ../protocol { Answer, Ballot, Promise, Proposal }
import ../quote { Change, Number, Quote, Revision, Terms }
import ../request { Goal, Limit, Request, Ticket }

pub const terms = Terms { panels: 12, price: 9800 }
pub const withdrawn = Quote { revision: 2, status: :withdrawn }

pub fn open_at(revision: Revision) -> Quote { Quote { revision, status: :open(terms) } }

pub const create = Goal.change(:create(terms), none)
pub const resize = Goal.change(:revise(Change { panels: 14 }), none)
pub const reprice = Goal.change(:revise(Change { price: 9500 }), none)
pub const withdraw = Goal.change(:withdraw, none)

pub fn request_for(goal: Goal, ticket: Ticket = 1, limit: Limit? = none) -> Request {
  Request { ticket, number: 7, goal, limit }
}

pub fn work_for(goal: Goal, ticket: Ticket = 1, limit: Limit? = none) -> Work {
  :request(request_for(goal, ticket, limit))
}

pub fn stored(
  ballot: Ballot,
  revision: Revision = 1,
  stamps: [Ballot] = [],
  number: Number = 7,
) -> Proposal {
  Proposal { number, ballot, quote: open_at(revision), stamps: copy stamps }
}

pub fn marker(ballot: Ballot, number: Number = 7) -> Proposal {
  Proposal { number, ballot, quote: withdrawn }
}

pub fn finding(last_vote: Proposal?, is_retired: Bool = false) -> Promise {
  Promise { last_vote, is_retired }
}

pub fn promise(last_vote: Proposal?, is_retired: Bool = false) -> Answer {
  :promised(finding(last_vote, is_retired))
}

pub type FewNodes = Int where 1 <= it <= 5
