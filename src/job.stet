// A piece of work on one quote, which a node carries from one round to the next.
import ./protocol { Ballot, NodeId }
import ./quote { Number, Revision }
import ./request { Doubt, Goal, Limit, Outcome, Refusal, Request, Ticket }

// A round in which the edit was applied and sent out. From then on it may land, even if that round
// fails, since another node can find it and carry it forward.
pub data Attempt { ballot: Ballot, revision: Revision }

// A job serves a client's request, or else it's a sweep, which a node begins by itself in order to
// erase a withdrawn quote.
pub type Work = request(Request) | sweep(Number)

pub fn Work.number(self) -> Number {
  match self {
    :request(request) => request.number
    :sweep(number) => number
  }
}

pub data Job { node: NodeId, work: Work, attempts: List<Attempt> = [] }
  where attempts.is_empty() or work is :request(Request { goal: :change(_, _), .. })

pub fn Job.number(self) -> Number { @work.number() }

pub fn Job.ticket(self) -> Ticket? {
  if @work is :request(request) { request.ticket } else { none }
}

// A sweep reads its quote as a show does. If that finds a marker, the round goes on to erase it.
pub fn Job.goal(self) -> Goal {
  if @work is :request(request) { request.goal } else { :show }
}

pub spec fn Job.has_limit(self, limit: Limit) -> Bool {
  @work is :request(request) and request.limit == limit
}

// What a job has run out of: the node's retries, or the time that its client would wait.
pub type Timeout = retries | limit

// What to report when a job runs out of time.
pub fn Job.timed_out(self, cause: Timeout) -> Outcome {
  // It's only a refusal if the edit was never sent out.
  claim if result.refusal() is none { result is :uncertain(_) } else { @attempts.is_empty() }

  (refusal, doubt) = match cause {
    :retries => (Refusal.no_majority, Doubt.no_majority)
    :limit => {
      :request(Request { limit: some(limit), .. }) =
        @work else panic("only a job that has a limit can reach it")
      (Refusal.out_of_time(limit), Doubt.out_of_time(limit))
    }
  }

  if @attempts.is_empty() { @goal().refusing(refusal) } else { :uncertain(doubt) }
}
