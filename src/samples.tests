// Values that the tests of several modules use. They're about quote 7, unless they say otherwise.
import ./job { Work }
import ./request { Goal, Limit, Request, Ticket }

pub fn request_for(goal: Goal, ticket: Ticket = 1, limit: Limit? = none) -> Request {
  Request { ticket, number: 7, goal, limit }
}

pub fn work_for(goal: Goal, ticket: Ticket = 1, limit: Limit? = none) -> Work {
  :request(request_for(goal, ticket, limit))
}
